// Alters a pattern when it gains or loses a boat or an arm, keeping as much of it as it can.
//
// Two changes keep a pattern sound: raising or lowering a throw by the period, which adds or
// removes a boat, and having two throws trade the places where they land.
import ./arm { Arm }
import ./pattern {
  Pattern, Rows, Slot, Throw, can_be_shortened, can_repeat, heights_in, is_sound, mod_of_sum,
  repeats, slots_land_apart, stays_inside,
}

part proofs/arrange, proofs/weave

// Makes a pattern of rows that were only changed in those ways, shortening `4 4` to `4`.
pub fn finish(take rows: Rows, period: Size) -> Pattern {
  proved require can_repeat(rows, period)
  claim every arm: Arm { result.rows.has(arm) == (old rows).has(arm) }
  claim result.heights() * period == heights_in(old rows) * result.period

  whole = Pattern.of_sound(rows, period)
  shortest = whole.shortest_period(whole.arms())
  if shortest == period { return whole }

  shorter = cut_short(whole.rows, shortest)
  proof can_be_shortened(whole, shorter, shortest)
  Pattern.of_sound(shorter, shortest)
}

fn cut_short(rows: Rows, period: Size) -> Rows {
  claim result.keys() == rows.keys()
  claim every arm, row in result { row == rows[arm][..period] }

  arms = rows.keys()
  var shorter = Rows()
  for done, arm in arms {
    invariant shorter.keys() == arms[..done]
    invariant every each, row in shorter {
      rows.has(each) and period <= rows[each].size and row == rows[each][..period]
    }

    shorter[arm] = copy rows[arm][..period]
  }

  shorter
}

// Raises the lowest throws, or lowers the highest, until the pattern uses this many boats. If its
// throws are too low to spare a boat, it's replaced by a relay.
pub fn with_boats(pattern: Pattern, boats: Size) -> Pattern {
  claim every arm: Arm { result.rows.has(arm) == pattern.rows.has(arm) }
  claim result.heights() == boats * result.period

  if boats >= pattern.boats() { return raised(pattern, boats) }
  lowered(pattern, boats) else relay(pattern.arms(), boats)
}

fn raised(pattern: Pattern, boats: Size) -> Pattern {
  proved require pattern.heights() <= boats * pattern.period
  claim every arm: Arm { result.rows.has(arm) == pattern.rows.has(arm) }
  claim result.heights() == boats * result.period

  all_slots = pattern.slots()
  var rows = copy pattern.rows
  for count in pattern.boats()..boats {
    invariant every arm: Arm { rows.has(arm) == pattern.rows.has(arm) }
    invariant can_repeat(rows, pattern.period) and heights_in(rows) == count * pattern.period

    spec before = rows
    lowest = all_slots.min_by(slot => rows[slot.arm][slot.beat].height) else panic("no throws")
    rows[lowest.arm][lowest.beat].height += pattern.period
    proof a_period_apart(before, rows, pattern.period, lowest, rows[lowest.arm][lowest.beat].height)
  }

  finish(rows, pattern.period)
}

fn lowered(pattern: Pattern, boats: Size) -> Pattern? {
  proved require pattern.heights() >= boats * pattern.period
  claim if result is some(fitted) {
    fitted.heights() == boats * fitted.period
      and every arm: Arm { fitted.rows.has(arm) == pattern.rows.has(arm) }
  }

  all_slots = pattern.slots()
  var rows = copy pattern.rows
  for count in boats..pattern.boats() {
    invariant every arm: Arm { rows.has(arm) == pattern.rows.has(arm) }
    invariant can_repeat(rows, pattern.period)
    invariant heights_in(rows) == pattern.heights() - (count - boats) * pattern.period

    spec before = rows
    highest = all_slots.max_by(slot => rows[slot.arm][slot.beat].height) else panic("no throws")
    edit throw = rows[highest.arm][highest.beat]
    least = if throw.to == highest.arm { 0 } else { 1 }
    if throw.height - pattern.period < least { return none }
    throw.height -= pattern.period
    proof a_period_apart(
      before,
      rows,
      pattern.period,
      highest,
      rows[highest.arm][highest.beat].height,
    )
  }

  finish(rows, pattern.period)
}

// A pattern for any number of boats, in which one of them is handed around all the arms.
fn relay(arms: [Arm], boats: Size) -> Pattern {
  proved require arms.size >= 1, arms.all_distinct(arm => arm)
  claim every arm: Arm { result.rows.has(arm) == arms.has(arm) }
  claim result.heights() == boats * result.period

  var rows = Rows()
  for index, arm in arms {
    invariant every each: Arm { rows.has(each) == arms[..index].has(each) }
    invariant every at in 0..index { is_relay_row(rows[arms[at]], arms, at, boats > 0) }
    invariant heights_in(rows) == if boats > 0 { index } else { 0 }

    var row = List.filled(arms.size, Throw { height: 0, to: arm })
    if boats > 0 {
      row[index] = Throw { height: 1, to: arms[(index + 1) % arms.size] }
    }

    prove row.sum(throw => throw.height) == Int(boats > 0)
    prove is_relay_row(row, arms, index, boats > 0) and not rows.has(arm)
    rows[arm] = row
  }

  proof relay_repeats(rows, arms, boats > 0)
  raised(finish(rows, arms.size), boats)
}

// Has a slot's throw trade landings with the one that `other` makes `delay` beats later, unless
// either would then be too low to make, or the first would be over the ceiling.
pub fn trade(edit rows: Rows, period: Size, one: Slot, other: Arm, delay: Size, ceiling: Int) {
  proved require can_repeat(rows, period), rows.has(one.arm), rows.has(other)
  proved require 0 <= one.beat < period, delay < period
  claim can_repeat(rows, period) and heights_in(rows) == heights_in(old rows)
  claim every arm: Arm { rows.has(arm) == (old rows).has(arm) }

  later = (one.beat + delay) % period
  first = rows[one.arm][one.beat]
  second = rows[other][later]
  higher = second.height + delay
  lower = first.height - delay
  if Int(second.to != one.arm) <= higher <= ceiling and lower >= Int(first.to != other) {
    rows[one.arm][one.beat] = Throw { height: higher, to: second.to }
    rows[other][later] = Throw { height: lower, to: first.to }
    proof mod_of_sum(one.beat + delay, second.height, period)
    proof mod_of_sum(one.beat + delay, lower, period)
    proof traded(old rows, rows, period, one, Slot { arm: other, beat: later })
  }
}

// Weaves in a newcomer, who makes throws of one height. The host's highest throw goes to the
// newcomer, who sends a boat on to where that one used to land.
pub fn with_arm(pattern: Pattern, host: Arm, newcomer: Arm, height: Size) -> Pattern {
  require pattern.rows.has(host), not pattern.rows.has(newcomer), height >= 1
  claim every arm: Arm {
    result.rows.has(arm) == (pattern.rows.has(arm) or arm == newcomer)
  }

  period = pattern.period
  var rows = copy pattern.rows
  rows[newcomer] = List.filled(period, Throw { height, to: newcomer })
  proof with_steady_row(pattern.rows, rows, period, newcomer, height)
  beat = rows[host].find_max_by(throw => throw.height) else panic("a row is never empty")
  if rows[host][beat].height == 0 {
    spec resting = rows
    rows[host][beat].height = period
    proof a_period_apart(resting, rows, period, Slot { arm: host, beat }, period)
  }

  spec apart = rows
  given = rows[host][beat]
  onward = (beat + given.height - height).floor_mod(period)
  rows[host][beat].to = newcomer
  rows[newcomer][onward].to = given.to
  proof mod_of_sum(beat + given.height - height, height, period)
  proof traded(apart, rows, period, Slot { arm: host, beat }, Slot { arm: newcomer, beat: onward })
  finish(rows, period)
}

// Closes the gap that an arm leaves.
pub fn without_arm(pattern: Pattern, leaver: Arm) -> Pattern {
  require pattern.rows.has(leaver), pattern.rows.size >= 2
  claim every arm: Arm {
    result.rows.has(arm) == (pattern.rows.has(arm) and arm != leaver)
  }

  arms = pattern.rows.keys()
  var rows = Rows()
  for done, arm in arms {
    invariant every each: Arm {
      rows.has(each) == (arms[..done].has(each) and each != leaver)
    }

    invariant are_shortcuts(pattern, leaver, rows)

    if arm == leaver { continue }
    rows[arm] =
      List.filled_by(pattern.period, beat => shortcut(pattern, leaver, Slot { arm, beat }))
  }

  proof shortcuts_repeat(pattern, leaver, rows)
  finish(rows, pattern.period)
}

// A throw to the leaver goes to the arm that got the boat next, at the nearest height that lands on
// the same beat of the pattern.
fn shortcut(pattern: Pattern, leaver: Arm, slot: Slot) -> Throw {
  require pattern.rows.has(slot.arm), slot.arm != leaver, 0 <= slot.beat < pattern.period
  claim is_shortcut(pattern, leaver, slot, result)
  claim terminates

  period = pattern.period
  first = pattern.throw_at(slot.arm, slot.beat)
  var to = first.to, detour = 0
  spec var throws = 1
  while to == leaver {
    invariant goes_by(pattern, slot, throws, leaver) and throws <= period + 1
    invariant detour >= 0 and (first.height > 0 or (to == slot.arm and detour == 0))
    invariant followed(pattern, slot, throws)
      == Slot { arm: to, beat: (slot.beat + first.height + detour).floor_mod(period) }
    decreases period + 1 - throws

    proof stays_in_slots(pattern, slot, throws)
    proof repeats(pattern, leaver, slot.beat + first.height + detour)
    next = pattern.throw_at(leaver, slot.beat + first.height + detour)
    to = next.to
    detour += next.height
    spec throws += 1
    proof path_is_short(pattern, leaver, slot, throws)
  }

  extra = detour % period
  is_lower_nearer = 2 * extra > period and first.height + extra > period
  throw = Throw { height: first.height + if is_lower_nearer { extra - period } else { extra }, to }
  proof mod_of_sum(detour, slot.beat + first.height, period)
  proof mod_of_period(slot.beat + throw.height, period)
  throw
}
