// Why the rows can still repeat after each alteration.
part of arrange

// The rows are alike, except that one throw has been raised or lowered by the period.
proof fn a_period_apart(before: Rows, after: Rows, period: Int, slot: Slot, height: Size) {
  require can_repeat(before, period), before.has(slot.arm), 0 <= slot.beat < period

  spec was = before[slot.arm][slot.beat]

  require height == was.height + period or height == was.height - period,
    height > 0 or was.to == slot.arm
  require every arm: Arm { after.has(arm) == before.has(arm) }
  require every arm, row in after {
    row
      == if arm == slot.arm {
        before[arm].with_item_at(slot.beat, Throw { height, to: was.to })
      } else {
        before[arm]
      }
  }

  claim can_repeat(after, period)

  mod_of_period(slot.beat + min(height, was.height), period)
  prove every arm, row in after {
    every beat, throw in row {
      throw.to == before[arm][beat].to
        and (beat + throw.height) % period == (beat + before[arm][beat].height) % period
    }
  }
}

proof fn mod_of_period(n: Int, period: Int) {
  require n >= 0, period >= 1
  claim (n + period) % period == n % period
}

// Row i is all rests, except perhaps for a 1 to the next arm on beat i.
spec fn is_relay_row(row: [Throw], arms: [Arm], index: Int, has_boat: Bool) -> Bool {
  0 <= index < arms.size and row.size == arms.size and every beat, throw in row {
    throw
      == if has_boat and beat == index {
        Throw { height: 1, to: arms[if index + 1 == arms.size { 0 } else { index + 1 }] }
      } else {
        Throw { height: 0, to: arms[index] }
      }
  }
}

proof fn relay_repeats(rows: Rows, arms: [Arm], has_boat: Bool) {
  require arms.size >= 1,
    arms.all_distinct(arm => arm),
    every arm: Arm { rows.has(arm) == arms.has(arm) }
  require every index, arm in arms { is_relay_row(rows[arm], arms, index, has_boat) }
  claim can_repeat(rows, arms.size)
}
