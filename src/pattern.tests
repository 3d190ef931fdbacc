import ./samples

// Juggles the rows for a while, taking a new boat whenever an arm has none to throw. Returns how
// many boats that took, or none if two landed together or one wasn't thrown again.
fn boats_by_juggling(rows: Rows, period: Int) -> Int? {
  var due = Set<(Arm, Int)>(), boats = 0
  for beat in 0..40 {
    for arm, row in rows {
      throw = row[beat % period]
      has_caught = due.has((arm, beat))
      if throw.height == 0 {
        if has_caught or throw.to != arm { return none }
        continue
      }

      if not has_caught { boats += 1 }
      if not due.add((throw.to, beat + throw.height)) { return none }
    }
  }

  boats
}

test "every small pattern is judged, and its boats are counted, as juggling it would" {
  (arms, period, heights) = each((1, 1, 9), (1, 4, 7), (2, 2, 5), (3, 1, 5))
  for rows in samples.all_rows(arms, period, heights) {
    boats = some(Pattern(rows, period).boats()) catch _ { none }
    expect boats == boats_by_juggling(rows, period)
  }
}
