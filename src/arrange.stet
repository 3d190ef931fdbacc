// Alters a pattern when it gains or loses a boat or an arm, keeping as much of it as it can.
//
// Two changes keep a pattern sound: raising or lowering a throw by the period, which adds or
// removes a boat, and having two throws trade the places where they land.
import ./arm { Arm }
import ./pattern { Pattern, Rows, Throw }

// Makes a pattern of rows that were only changed in those ways, shortening `4 4` to `4`.
pub fn finish(take rows: Rows, period: Size) -> Pattern {
  claim every arm: Arm { result.rows.has(arm) == (old rows).has(arm) }

  whole = sound(rows, period)
  shortest = whole.shortest_period(whole.arms())
  if shortest == period { return whole }

  var shorter = copy whole.rows
  for _, edit row in shorter { row.truncate(shortest) }
  sound(shorter, shortest)
}

fn sound(take rows: Rows, period: Size) -> Pattern {
  Pattern(rows, period) catch fault { panic("arranged a pattern with the fault {fault}") }
}

// Raises the lowest throws, or lowers the highest, until the pattern uses this many boats. If its
// throws are too low to spare a boat, it's replaced by a relay.
pub fn with_boats(pattern: Pattern, boats: Size) -> Pattern {
  claim every arm: Arm { result.rows.has(arm) == pattern.rows.has(arm) }

  if boats >= pattern.boats() { return raised(pattern, boats) }
  lowered(pattern, boats) else relay(pattern.arms(), boats)
}

fn raised(pattern: Pattern, boats: Size) -> Pattern {
  all_slots = pattern.slots()
  var rows = copy pattern.rows
  for _ in pattern.boats()..boats {
    lowest = all_slots.min_by(slot => rows[slot.arm][slot.beat].height) else panic("no throws")
    rows[lowest.arm][lowest.beat].height += pattern.period
  }

  finish(rows, pattern.period)
}

fn lowered(pattern: Pattern, boats: Size) -> Pattern? {
  all_slots = pattern.slots()
  var rows = copy pattern.rows
  for _ in boats..pattern.boats() {
    highest = all_slots.max_by(slot => rows[slot.arm][slot.beat].height) else panic("no throws")
    edit throw = rows[highest.arm][highest.beat]
    least = if throw.to == highest.arm { 0 } else { 1 }
    if throw.height - pattern.period < least { return none }
    throw.height -= pattern.period
  }

  finish(rows, pattern.period)
}

// A pattern for any number of boats, in which one of them is handed around all the arms.
fn relay(arms: [Arm], boats: Size) -> Pattern {
  claim every arm: Arm { result.rows.has(arm) == arms.has(arm) }

  var rows = Rows()
  for index, arm in arms {
    invariant every each: Arm { rows.has(each) == arms[..index].has(each) }

    rows[arm] = List.filled(arms.size, Throw { height: 0, to: arm })
    if boats > 0 {
      rows[arm][index] = Throw { height: 1, to: arms[(index + 1) % arms.size] }
    }
  }

  raised(finish(rows, arms.size), boats)
}

// Weaves in a newcomer, who makes throws of one height. The host's highest throw goes to the
// newcomer, who sends a boat on to where that one used to land.
pub fn with_arm(pattern: Pattern, host: Arm, newcomer: Arm, height: Size) -> Pattern {
  require pattern.rows.has(host), not pattern.rows.has(newcomer), height >= 1
  claim every arm: Arm {
    result.rows.has(arm) == (pattern.rows.has(arm) or arm == newcomer)
  }

  period = pattern.period
  var rows = copy pattern.rows
  rows[newcomer] = List.filled(period, Throw { height, to: newcomer })
  beat = rows[host].find_max_by(throw => throw.height) else panic("a row is never empty")
  if rows[host][beat].height == 0 { rows[host][beat].height = period }

  given = rows[host][beat]
  rows[host][beat].to = newcomer
  rows[newcomer][(beat + given.height - height).floor_mod(period)].to = given.to
  finish(rows, period)
}

// Closes the gap that an arm leaves. A throw to it goes to the arm that got the boat next, at the
// nearest height that lands on the same beat of the pattern.
pub fn without_arm(pattern: Pattern, leaver: Arm) -> Pattern {
  require pattern.rows.has(leaver), pattern.rows.size >= 2
  claim every arm: Arm {
    result.rows.has(arm) == (pattern.rows.has(arm) and arm != leaver)
  }

  period = pattern.period
  var rows = copy pattern.rows
  rows.swap_remove(leaver)
  for slot in pattern.slots() {
    if slot.arm == leaver { continue }
    edit throw = rows[slot.arm][slot.beat]
    var detour = 0
    while throw.to == leaver {
      next = pattern.throw_at(leaver, slot.beat + throw.height + detour)
      throw.to = next.to
      detour += next.height
    }

    extra = detour % period
    is_lower_nearer = 2 * extra > period and throw.height + extra > period
    throw.height += if is_lower_nearer { extra - period } else { extra }
  }

  finish(rows, period)
}
