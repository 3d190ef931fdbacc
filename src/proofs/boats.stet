// Why a pattern's heights, averaged over its period, are the number of boats that it keeps up.
part of pattern

proof fn same_members_sum(a: [Slot], b: [Slot], f: fn(Slot) -> Int) {
  require a.all_distinct(slot => slot), b.all_distinct(slot => slot)
  require every slot in a { b.has(slot) }, every slot in b { a.has(slot) }
  claim a.sum(f) == b.sum(f)

  if a.last() is some(final) and b.find(final) is some(at) {
    same_members_sum(a[..a.size - 1], b.without(at), f)
  }
}

proof fn grid_sum(pattern: Pattern, arms: [Arm]) {
  require every arm in arms { pattern.rows.has(arm) }
  claim grid(arms, pattern.period).sum(slot => pattern.throw_on(slot.arm, slot.beat).height)
    == arms.sum(arm => row_height(pattern.rows, arm))

  if arms.last() is some(arm) {
    spec others = arms[..arms.size - 1]
    spec row = range_list(0, pattern.period).map(beat => Slot { arm, beat })
    grid_sum(pattern, others)
    prove every beat in 0..pattern.period { pattern.throw_on(arm, beat) == pattern.rows[arm][beat] }

    prove row.sum(slot => pattern.throw_on(slot.arm, slot.beat).height)
      == row_height(pattern.rows, arm)
  }
}

spec fn row_height(rows: Rows, arm: Arm) -> Int {
  if rows.get(arm) is some(row) { row.sum(throw => throw.height) } else { 0 }
}

proof fn slots_have_all_heights(pattern: Pattern, slots: [Slot]) {
  require pattern.is_each_slot(slots)
  claim slots.sum(slot => pattern.throw_on(slot.arm, slot.beat).height) == pattern.heights()

  spec arms = pattern.rows.keys()
  grid_is_complete(arms, pattern.period)
  grid_sum(pattern, arms)
  same_members_sum(
    slots,
    grid(arms, pattern.period),
    slot => pattern.throw_on(slot.arm, slot.beat).height,
  )
}

// The beats from `now` until one of a slot's throws lands.
spec fn Pattern.next_landing(self, slot: Slot, now: Int) -> Int {
  (slot.beat + @throw_on(slot.arm, slot.beat).height - now).floor_mod(@period)
}

// The number of a slot's throws that were made before `now`, and land then or later.
spec fn Pattern.boats_up_from(self, slot: Slot, now: Int) -> Int {
  -(@next_landing(slot, now) - @throw_on(slot.arm, slot.beat).height).floor_div(@period)
}

// The beats from `now` until a slot next comes round.
spec fn Pattern.wait_for(self, slot: Slot, now: Int) -> Int { (slot.beat - now).floor_mod(@period) }

// A slot's boats are a period apart, so they span its height, give or take the waits at each end.
proof fn slot_count(pattern: Pattern, slot: Slot, now: Int) {
  spec height = pattern.throw_on(slot.arm, slot.beat).height
  claim pattern.boats_up_from(slot, now) * pattern.period
    == height - pattern.wait_for(pattern.landing(slot), now) + pattern.wait_for(slot, now)

  mod_of_sum(slot.beat + height, -now, pattern.period)
  mod_of_sum(slot.beat + height - now, -height, pattern.period)
}

// The waits cancel out, since the landings are just the slots in another order.
proof fn boats_add_up(pattern: Pattern, slots: [Slot], now: Int) {
  require pattern.is_each_slot(slots)
  claim slots.sum(slot => pattern.boats_up_from(slot, now)) * pattern.period == pattern.heights()

  spec landings = slots.map(slot => pattern.landing(slot))
  every_slot_is_landed_in(pattern, slots)
  same_members_sum(landings, slots, slot => pattern.wait_for(slot, now))
  slots_have_all_heights(pattern, slots)
  slot_counts(pattern, slots, now)
}

proof fn slot_counts(pattern: Pattern, slots: [Slot], now: Int) {
  claim slots.sum(slot => pattern.boats_up_from(slot, now)) * pattern.period
    == slots.sum(slot => pattern.throw_on(slot.arm, slot.beat).height)
      - slots.map(slot => pattern.landing(slot)).sum(slot => pattern.wait_for(slot, now))
      + slots.sum(slot => pattern.wait_for(slot, now))

  if slots.last() is some(slot) {
    slot_count(pattern, slot, now)
    slot_counts(pattern, slots[..slots.size - 1], now)
  }
}

proof fn heights_divide(pattern: Pattern) {
  claim pattern.heights() / pattern.period * pattern.period == pattern.heights()

  grid_is_complete(pattern.rows.keys(), pattern.period)
  boats_add_up(pattern, grid(pattern.rows.keys(), pattern.period), 0)
}

// Whether this catch, counted from `now`, is of a boat that the slot has already thrown.
spec fn Pattern.sends(self, slot: Slot, now: Int, each: Catch) -> Bool {
  opaque
  throw = @throw_on(slot.arm, slot.beat)
  each.arm == throw.to
    and 0 <= each.beat < throw.height
    and each.beat.floor_mod(@period) == @next_landing(slot, now)
}

proof fn in_series(first: Int, end: Int, period: Int, n: Int) {
  require 0 <= first < period, end >= 0
  claim if n.floor_mod(period) == first {
    (0 <= n < end) == (0 <= n.floor_div(period) < -(first - end).floor_div(period))
  }
}

// Such a boat was thrown on one of the slot's turns.
proof fn sent_on(pattern: Pattern, slot: Slot, now: Int, each: Catch) {
  require pattern.has_slot(slot), pattern.sends(slot, now, each)

  spec throw = pattern.throw_on(slot.arm, slot.beat)
  spec beat = now + each.beat - throw.height
  claim beat < now and beat.floor_mod(pattern.period) == slot.beat
  claim pattern.lands(Turn { arm: slot.arm, beat }, each.arm, now + each.beat)
}

proof fn sent_once(pattern: Pattern, one: Slot, other: Slot, now: Int, each: Catch) {
  require pattern.has_slot(one), pattern.has_slot(other)
  claim if pattern.sends(one, now, each) and pattern.sends(other, now, each) { one == other }

  if pattern.sends(one, now, each) and pattern.sends(other, now, each) {
    sent_on(pattern, one, now, each)
    sent_on(pattern, other, now, each)
    spec first = now + each.beat - pattern.throw_on(one.arm, one.beat).height
    spec second = now + each.beat - pattern.throw_on(other.arm, other.beat).height
    land_apart(pattern, one.arm, first, other.arm, second)
  }
}

proof fn sent_by_turn(pattern: Pattern, turn: Turn, now: Int, each: Catch) {
  require turn.beat < now, each.beat >= 0, pattern.lands(turn, each.arm, now + each.beat)
  claim pattern.sends(Slot { arm: turn.arm, beat: turn.beat.floor_mod(pattern.period) }, now, each)

  repeats(pattern, turn.arm, turn.beat)
}

proof fn awaited_is_sent(pattern: Pattern, slots: [Slot], now: Int, each: Catch) {
  require pattern.is_each_slot(slots)
  claim pattern.awaits(now, each) == any slot in slots { pattern.sends(slot, now, each) }

  if slots.first_where(slot => pattern.sends(slot, now, each)) is some(slot) {
    sent_on(pattern, slot, now, each)
  } else if each.beat >= 0 {
    prove every turn: Turn {
      if turn.beat < now and pattern.lands(turn, each.arm, now + each.beat) { false }
    } by {
      sent_by_turn(pattern, turn, now, each)
    }
  }
}
