// Why a pattern's heights, averaged over its period, are the number of boats that it keeps up.
part of pattern

proof fn same_members_sum(a: [Slot], b: [Slot], f: fn(Slot) -> Int) {
  require a.all_distinct(slot => slot), b.all_distinct(slot => slot)
  require every slot in a { b.has(slot) }, every slot in b { a.has(slot) }
  claim a.sum(f) == b.sum(f)

  if a.last() is some(final) and b.find(final) is some(at) {
    distinct_without(b, at, slot => slot)
    sum_without(b, at, f)
    same_members_sum(a[..a.size - 1], b.without(at), f)
  }
}

proof fn grid_sum(pattern: Pattern, arms: [Arm]) {
  require every arm in arms { pattern.rows.has(arm) }
  claim grid(arms, pattern.period).sum(slot => pattern.throw_on(slot.arm, slot.beat).height)
    == arms.sum(arm => row_height(pattern.rows, arm))

  if arms.last() is some(arm) {
    spec others = arms[..arms.size - 1]
    spec row = range_list(0, pattern.period).map(beat => Slot { arm, beat })
    grid_sum(pattern, others)
    prove grid(arms, pattern.period) == grid(others, pattern.period) + row
    prove every beat in 0..pattern.period {
      pattern.throw_on(arm, beat) == pattern.rows[arm][beat]
    } by {
      in_first_period(pattern, arm, beat)
    }

    prove row.map(slot => pattern.throw_on(slot.arm, slot.beat)) == pattern.rows[arm]
    prove row.sum(slot => pattern.throw_on(slot.arm, slot.beat).height)
      == row_height(pattern.rows, arm)
  }
}

spec fn row_height(rows: Rows, arm: Arm) -> Int {
  if rows.get(arm) is some(row) { row.sum(throw => throw.height) } else { 0 }
}

proof fn slots_have_all_heights(pattern: Pattern, slots: [Slot]) {
  require pattern.is_each_slot(slots)
  claim slots.sum(slot => pattern.throw_on(slot.arm, slot.beat).height) == pattern.heights()

  spec arms = pattern.rows.keys()
  grid_is_complete(arms, pattern.period)
  grid_sum(pattern, arms)
  same_members_sum(
    slots,
    grid(arms, pattern.period),
    slot => pattern.throw_on(slot.arm, slot.beat).height,
  )
  prove arms.map(arm => row_height(pattern.rows, arm))
    == pattern.rows.values().map(row => row.sum(throw => throw.height))
}

// The beats from `now` until a slot next comes round.
spec fn Pattern.wait_for(self, slot: Slot, now: Int) -> Int { (slot.beat - now).floor_mod(@period) }

// A slot's boats are a period apart, from its next landing to just short of its next turn's.
proof fn slot_count(pattern: Pattern, slot: Slot, now: Int) {
  spec height = pattern.throw_on(slot.arm, slot.beat).height
  claim pattern.boats_up_from(slot, now) * pattern.period
    == height - pattern.wait_for(pattern.landing(slot), now) + pattern.wait_for(slot, now)

  spec first = pattern.next_landing(slot, now)
  mod_of_sum(slot.beat + height, -now, pattern.period)
  mod_of_sum(slot.beat + height - now, -height, pattern.period)
  prove pattern.wait_for(pattern.landing(slot), now) == first
  prove (first - height).floor_mod(pattern.period) == pattern.wait_for(slot, now)
}

// The waits cancel out, since the landings are just the slots in another order.
pub proof fn boats_add_up(pattern: Pattern, slots: [Slot], now: Int) {
  require pattern.is_each_slot(slots)
  claim slots.sum(slot => pattern.boats_up_from(slot, now)) * pattern.period == pattern.heights()

  spec landings = slots.map(slot => pattern.landing(slot))
  every_slot_is_landed_in(pattern, slots)
  same_members_sum(landings, slots, slot => pattern.wait_for(slot, now))
  slots_have_all_heights(pattern, slots)
  slot_counts(pattern, slots, now)
}

proof fn slot_counts(pattern: Pattern, slots: [Slot], now: Int) {
  claim slots.sum(slot => pattern.boats_up_from(slot, now)) * pattern.period
    == slots.sum(slot => pattern.throw_on(slot.arm, slot.beat).height)
      - slots.map(slot => pattern.landing(slot)).sum(slot => pattern.wait_for(slot, now))
      + slots.sum(slot => pattern.wait_for(slot, now))

  if slots.last() is some(slot) {
    slot_count(pattern, slot, now)
    slot_counts(pattern, slots[..slots.size - 1], now)
  }
}

proof fn heights_divide(pattern: Pattern) {
  claim pattern.heights() / pattern.period * pattern.period == pattern.heights()

  grid_is_complete(pattern.rows.keys(), pattern.period)
  boats_add_up(pattern, grid(pattern.rows.keys(), pattern.period), 0)
}
