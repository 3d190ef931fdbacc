// Why the connecting throws fill each gap just once.
part of route

spec fn has_shape(rows: Rows, arms: [Arm], length: Int) -> Bool {
  (every arm: Arm { rows.has(arm) == arms.has(arm) })
    and every _, row in rows { row.size == length }
}

// The connecting throw on this turn, which is a 0 if there's none.
spec fn toss(rows: Rows, turn: Turn) -> Throw {
  if rows.get(turn.arm) is some(row) and 0 <= turn.beat < row.size {
    row[turn.beat]
  } else {
    Throw { height: 0, to: turn.arm }
  }
}

spec fn is_tossed_to(rows: Rows, turn: Turn, arm: Arm, beat: Int) -> Bool {
  throw = toss(rows, turn)
  throw.height > 0 and throw.to == arm and turn.beat + throw.height == beat
}

spec fn is_last_turn(arms: [Arm], length: Int, early: [Catch], arm: Arm, beat: Int) -> Bool {
  arms.has(arm) and length - early.count(each => each.arm == arm) <= beat < length
}

// Each turn throws to the gap at its index, and no other turn throws.
spec fn are_written(rows: Rows, turns: [Catch], gaps: [Catch]) -> Bool {
  turns.size <= gaps.size
    and (every index, each in turns {
      throw = toss(rows, Turn { arm: each.arm, beat: each.beat })
      throw.to == gaps[index].arm and each.beat + throw.height == gaps[index].beat
    })
    and every turn: Turn {
      toss(rows, turn).height == 0
        or any each in turns { each.arm == turn.arm and each.beat == turn.beat }
    }
}

spec fn tosses_land_apart(rows: Rows) -> Bool {
  every one: Turn {
    every other: Turn {
      throw = toss(rows, one)
      if throw.height > 0 and is_tossed_to(rows, other, throw.to, one.beat + throw.height) {
        one == other
      }
    }
  }
}

spec fn fills_each_once(rows: Rows, gaps: [Catch]) -> Bool {
  tosses_land_apart(rows)
    and (every turn: Turn {
      toss(rows, turn).height == 0
        or any gap in gaps { is_tossed_to(rows, turn, gap.arm, gap.beat) }
    })
    and every gap in gaps {
      any turn: Turn { is_tossed_to(rows, turn, gap.arm, gap.beat) }
    }
}

proof fn written_fills(rows: Rows, turns: [Catch], gaps: [Catch]) {
  require turns.size == gaps.size, are_written(rows, turns, gaps), gaps.all_distinct(gap => gap)
  require every index, turn in turns { turn.beat < gaps[index].beat }
  claim fills_each_once(rows, gaps)
  claim every turn: Turn {
    (toss(rows, turn).height > 0)
      == any each in turns { each.arm == turn.arm and each.beat == turn.beat }
  }
}

proof fn counts_by_arm(arms: [Arm], catches: [Catch]) {
  require arms.all_distinct(arm => arm)
  claim arms.sum(arm => catches.count(each => each.arm == arm))
    == catches.count(each => arms.has(each.arm))

  if arms.last() is some(arm) {
    spec others = arms[..arms.size - 1]
    counts_by_arm(others, catches)
  }
}

proof fn count_splits<T: Exact>(
  xs: [T],
  whole: fn(T) -> Bool,
  one: fn(T) -> Bool,
  other: fn(T) -> Bool,
) {
  require every x in xs { Int(whole(x)) == Int(one(x)) + Int(other(x)) }
  claim xs.count(whole) == xs.count(one) + xs.count(other)
}
