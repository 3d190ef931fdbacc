// Why the rows can still repeat after an arm joins or leaves.
part of arrange

pub proof fn with_steady_row(before: Rows, after: Rows, period: Int, newcomer: Arm, height: Size) {
  require can_repeat(before, period), not before.has(newcomer)
  require every arm: Arm { arm == newcomer or after.get(arm) == before.get(arm) }
  require after.get(newcomer) is some(row)
    and row.size == period
    and every throw in row { throw == Throw { height, to: newcomer } }
  claim can_repeat(after, period)
}

// The two throws come down in the same slot.
spec fn land_alike(period: Int, beat: Int, throw: Throw, at: Int, other: Throw) -> Bool {
  period >= 1
    and throw.to == other.to
    and (beat + throw.height) % period == (at + other.height) % period
}

spec fn swapped(slot: Slot, one: Slot, other: Slot) -> Slot {
  if slot == one { other } else if slot == other { one } else { slot }
}

// Two throws can trade the places where they land.
proof fn traded(before: Rows, after: Rows, period: Int, one: Slot, other: Slot) {
  require can_repeat(before, period), before.has(one.arm), before.has(other.arm)
  require 0 <= one.beat < period, 0 <= other.beat < period
  require every arm: Arm { after.has(arm) == before.has(arm) }
  require every arm, row in after {
    row.size == period and every beat, throw in row {
      was = swapped(Slot { arm, beat }, one, other)
      (throw.height > 0 or throw.to == arm)
        and land_alike(period, beat, throw, was.beat, before[was.arm][was.beat])
    }
  }

  claim can_repeat(after, period)

  prove every arm, row in after {
    every beat, throw in row { is_sound(after, period, arm, beat, throw) }
  } by {
    spec was = swapped(Slot { arm, beat }, one, other)
    prove is_sound(before, period, was.arm, was.beat, before[was.arm][was.beat])
  }
}

// The slot that a boat is in after this many throws.
spec fn followed(pattern: Pattern, slot: Slot, throws: Int) -> Slot {
  if throws <= 0 { slot } else { pattern.landing(followed(pattern, slot, throws - 1)) }
}

// Of that many throws, all but the first are the leaver's.
spec fn goes_by(pattern: Pattern, slot: Slot, throws: Int, leaver: Arm) -> Bool {
  throws >= 1
    and pattern.has_slot(slot)
    and slot.arm != leaver
    and every count in 1..throws { followed(pattern, slot, count).arm == leaver }
}

proof fn stays_in_slots(pattern: Pattern, slot: Slot, throws: Int) {
  require pattern.has_slot(slot)
  decreases throws
  claim pattern.has_slot(followed(pattern, slot, throws))

  if throws > 0 { stays_in_slots(pattern, slot, throws - 1) }
}

// Traced backward, two such paths that meet are the same all the way.
proof fn paths_never_meet(pattern: Pattern, leaver: Arm, one: Slot, m: Int, other: Slot, n: Int) {
  require goes_by(pattern, one, m, leaver), goes_by(pattern, other, n, leaver)
  decreases m
  claim if followed(pattern, one, m) == followed(pattern, other, n) { one == other and m == n }

  stays_in_slots(pattern, one, m - 1)
  slots_land_apart(pattern, followed(pattern, one, m - 1), followed(pattern, other, n - 1))
  if m > 1 and n > 1 { paths_never_meet(pattern, leaver, one, m - 1, other, n - 1) }
}

// So a boat is in each of the leaver's slots at most once, and then moves on.
proof fn path_is_short(pattern: Pattern, leaver: Arm, slot: Slot, throws: Int) {
  require goes_by(pattern, slot, throws, leaver)
  claim throws <= pattern.period + 1

  spec counts = range_list(1, throws)
  prove every i in 0..counts.size {
    every j in 0..i {
      followed(pattern, slot, counts[i]).beat != followed(pattern, slot, counts[j]).beat
    }
  } by {
    paths_never_meet(pattern, leaver, slot, counts[i], slot, counts[j])
  }

  pigeonhole_in_range(counts, count => followed(pattern, slot, count).beat, 0, pattern.period)
}

spec data Throws { count: Int }

// The throw lands where the slot's boat used to, once the leaver had done with it.
spec fn is_shortcut(pattern: Pattern, leaver: Arm, slot: Slot, throw: Throw) -> Bool {
  opaque
  throw.to != leaver and (throw.height > 0 or throw.to == slot.arm) and any throws: Throws {
    end = followed(pattern, slot, throws.count)
    goes_by(pattern, slot, throws.count, leaver)
      and end.arm == throw.to
      and end.beat == (slot.beat + throw.height) % pattern.period
  }
}

proof fn shortcuts_land_apart(
  pattern: Pattern,
  leaver: Arm,
  one: Slot,
  a: Throw,
  other: Slot,
  b: Throw,
) {
  require is_shortcut(pattern, leaver, one, a), is_shortcut(pattern, leaver, other, b)
  claim pattern.rows.has(a.to) and a.to != leaver and (a.height > 0 or a.to == one.arm)
  claim if a.to == b.to
      and (one.beat + a.height) % pattern.period == (other.beat + b.height) % pattern.period {
    one == other
  }

  prove every m: Throws {
    if goes_by(pattern, one, m.count, leaver) { pattern.has_slot(followed(pattern, one, m.count)) }
  } by {
    stays_in_slots(pattern, one, m.count)
  }

  prove every m: Throws {
    every n: Throws {
      if goes_by(pattern, one, m.count, leaver) and goes_by(pattern, other, n.count, leaver) {
        one == other or followed(pattern, one, m.count) != followed(pattern, other, n.count)
      }
    }
  } by {
    paths_never_meet(pattern, leaver, one, m.count, other, n.count)
  }
}

spec fn are_shortcuts(pattern: Pattern, leaver: Arm, rows: Rows) -> Bool {
  every arm, row in rows {
    row.size == pattern.period
      and every beat, throw in row { is_shortcut(pattern, leaver, Slot { arm, beat }, throw) }
  }
}

proof fn shortcuts_repeat(pattern: Pattern, leaver: Arm, rows: Rows) {
  require are_shortcuts(pattern, leaver, rows),
    every arm: Arm { rows.has(arm) == (pattern.rows.has(arm) and arm != leaver) }
  claim can_repeat(rows, pattern.period)

  prove every from, row in rows {
    every beat, throw in row { is_sound(rows, pattern.period, from, beat, throw) }
  } by {
    spec slot = Slot { arm: from, beat }
    shortcuts_land_apart(pattern, leaver, slot, throw, slot, throw)
    prove every arm, others in rows {
      every at, other in others {
        if other.to == throw.to
            and (at + other.height) % pattern.period == (beat + throw.height) % pattern.period {
          arm == from and at == beat
        }
      }
    } by {
      shortcuts_land_apart(pattern, leaver, slot, throw, Slot { arm, beat: at }, other)
    }
  }
}
