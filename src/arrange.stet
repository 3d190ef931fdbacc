// Alters a pattern when it gains or loses a boat or an arm, keeping as much of it as it can.
//
// Two changes keep a pattern sound: raising or lowering a throw by the period, which adds or
// removes a boat, and having two throws trade the places where they land.
import ./arm { Arm }
import ./pattern { Pattern, Rows, Slot, Throw, can_be_shortened, can_repeat, heights_in }

part proofs/arrange

// Makes a pattern of rows that were only changed in those ways, shortening `4 4` to `4`.
pub fn finish(take rows: Rows, period: Size) -> Pattern {
  claim every arm: Arm { result.rows.has(arm) == (old rows).has(arm) }
  claim result.heights() * period == heights_in(old rows) * result.period

  whole = sound(rows, period)
  shortest = whole.shortest_period(whole.arms())
  if shortest == period { return whole }

  shorter = cut_short(whole.rows, shortest)
  proof can_be_shortened(whole, shorter, shortest)
  sound(shorter, shortest)
}

fn cut_short(rows: Rows, period: Size) -> Rows {
  claim result.keys() == rows.keys()
  claim every arm, row in result { row == rows[arm][..period] }

  arms = rows.keys()
  var shorter = Rows()
  for done, arm in arms {
    invariant shorter.keys() == arms[..done]
    invariant every each, row in shorter {
      rows.has(each) and period <= rows[each].size and row == rows[each][..period]
    }

    shorter[arm] = copy rows[arm][..period]
  }

  shorter
}

fn sound(take rows: Rows, period: Size) -> Pattern {
  Pattern(rows, period) catch fault { panic("arranged a pattern with the fault {fault}") }
}

// Raises the lowest throws, or lowers the highest, until the pattern uses this many boats. If its
// throws are too low to spare a boat, it's replaced by a relay.
pub fn with_boats(pattern: Pattern, boats: Size) -> Pattern {
  claim every arm: Arm { result.rows.has(arm) == pattern.rows.has(arm) }
  claim result.heights() == boats * result.period
  claim before sound(rows, period) { can_repeat(rows, period) }

  if boats >= pattern.boats() { return raised(pattern, boats) }
  lowered(pattern, boats) else relay(pattern.arms(), boats)
}

fn raised(pattern: Pattern, boats: Size) -> Pattern {
  proved require pattern.heights() <= boats * pattern.period
  claim every arm: Arm { result.rows.has(arm) == pattern.rows.has(arm) }
  claim result.heights() == boats * result.period

  all_slots = pattern.slots()
  var rows = copy pattern.rows
  for count in pattern.boats()..boats {
    invariant every arm: Arm { rows.has(arm) == pattern.rows.has(arm) }
    invariant can_repeat(rows, pattern.period) and heights_in(rows) == count * pattern.period

    spec before = rows
    lowest = all_slots.min_by(slot => rows[slot.arm][slot.beat].height) else panic("no throws")
    rows[lowest.arm][lowest.beat].height += pattern.period
    proof a_period_apart(before, rows, pattern.period, lowest, rows[lowest.arm][lowest.beat].height)
  }

  finish(rows, pattern.period)
}

fn lowered(pattern: Pattern, boats: Size) -> Pattern? {
  proved require pattern.heights() >= boats * pattern.period
  claim if result is some(fitted) {
    fitted.heights() == boats * fitted.period
      and every arm: Arm { fitted.rows.has(arm) == pattern.rows.has(arm) }
  }

  all_slots = pattern.slots()
  var rows = copy pattern.rows
  for count in boats..pattern.boats() {
    invariant every arm: Arm { rows.has(arm) == pattern.rows.has(arm) }
    invariant can_repeat(rows, pattern.period)
    invariant heights_in(rows) == pattern.heights() - (count - boats) * pattern.period

    spec before = rows
    highest = all_slots.max_by(slot => rows[slot.arm][slot.beat].height) else panic("no throws")
    edit throw = rows[highest.arm][highest.beat]
    least = if throw.to == highest.arm { 0 } else { 1 }
    if throw.height - pattern.period < least { return none }
    throw.height -= pattern.period
    proof a_period_apart(
      before,
      rows,
      pattern.period,
      highest,
      rows[highest.arm][highest.beat].height,
    )
  }

  finish(rows, pattern.period)
}

// A pattern for any number of boats, in which one of them is handed around all the arms.
fn relay(arms: [Arm], boats: Size) -> Pattern {
  proved require arms.size >= 1, arms.all_distinct(arm => arm)
  claim every arm: Arm { result.rows.has(arm) == arms.has(arm) }
  claim result.heights() == boats * result.period

  var rows = Rows()
  for index, arm in arms {
    invariant every each: Arm { rows.has(each) == arms[..index].has(each) }
    invariant every at in 0..index { is_relay_row(rows[arms[at]], arms, at, boats > 0) }
    invariant heights_in(rows) == if boats > 0 { index } else { 0 }

    var row = List.filled(arms.size, Throw { height: 0, to: arm })
    if boats > 0 {
      row[index] = Throw { height: 1, to: arms[(index + 1) % arms.size] }
    }

    prove row.sum(throw => throw.height) == Int(boats > 0)
    prove is_relay_row(row, arms, index, boats > 0) and not rows.has(arm)
    rows[arm] = row
  }

  proof relay_repeats(rows, arms, boats > 0)
  raised(finish(rows, arms.size), boats)
}

// Weaves in a newcomer, who makes throws of one height. The host's highest throw goes to the
// newcomer, who sends a boat on to where that one used to land.
pub fn with_arm(pattern: Pattern, host: Arm, newcomer: Arm, height: Size) -> Pattern {
  require pattern.rows.has(host), not pattern.rows.has(newcomer), height >= 1
  claim every arm: Arm {
    result.rows.has(arm) == (pattern.rows.has(arm) or arm == newcomer)
  }

  period = pattern.period
  var rows = copy pattern.rows
  rows[newcomer] = List.filled(period, Throw { height, to: newcomer })
  beat = rows[host].find_max_by(throw => throw.height) else panic("a row is never empty")
  if rows[host][beat].height == 0 { rows[host][beat].height = period }

  given = rows[host][beat]
  rows[host][beat].to = newcomer
  rows[newcomer][(beat + given.height - height).floor_mod(period)].to = given.to
  finish(rows, period)
}

// Closes the gap that an arm leaves. A throw to it goes to the arm that got the boat next, at the
// nearest height that lands on the same beat of the pattern.
pub fn without_arm(pattern: Pattern, leaver: Arm) -> Pattern {
  require pattern.rows.has(leaver), pattern.rows.size >= 2
  claim every arm: Arm {
    result.rows.has(arm) == (pattern.rows.has(arm) and arm != leaver)
  }

  period = pattern.period
  var rows = copy pattern.rows
  rows.swap_remove(leaver)
  for slot in pattern.slots() {
    if slot.arm == leaver { continue }
    edit throw = rows[slot.arm][slot.beat]
    var detour = 0
    while throw.to == leaver {
      next = pattern.throw_at(leaver, slot.beat + throw.height + detour)
      throw.to = next.to
      detour += next.height
    }

    extra = detour % period
    is_lower_nearer = 2 * extra > period and throw.height + extra > period
    throw.height += if is_lower_nearer { extra - period } else { extra }
  }

  finish(rows, period)
}
