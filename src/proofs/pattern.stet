// Why a pattern can be kept up: its throws land in its slots, one in each.
part of pattern

// Each beat of each of these arms' rows.
spec fn grid(arms: [Arm], period: Size) -> List<Slot> {
  arms.flat_map(arm => range_list(0, period).map(beat => Slot { arm, beat }))
}

proof fn grid_is_complete(arms: [Arm], period: Size) {
  require arms.all_distinct(arm => arm)
  claim every slot: Slot {
    grid(arms, period).has(slot) == (arms.has(slot.arm) and 0 <= slot.beat < period)
  }

  claim grid(arms, period).all_distinct(slot => slot)

  if arms.last() is some(arm) {
    spec others = arms[..arms.size - 1]
    spec row = range_list(0, period).map(beat => Slot { arm, beat })
    grid_is_complete(others, period)
    prove grid(arms, period) == grid(others, period) + row
    prove every slot: Slot {
      row.has(slot) == (slot.arm == arm and 0 <= slot.beat < period)
    } by {
      if slot.arm == arm and 0 <= slot.beat < period { prove row[slot.beat] == slot }
    }
  }
}

// The slot that a slot's throw comes down in.
pub spec fn Pattern.landing(self, slot: Slot) -> Slot {
  throw = @throw_on(slot.arm, slot.beat)
  Slot { arm: throw.to, beat: (slot.beat + throw.height).floor_mod(@period) }
}

proof fn mod_is(n: Int, period: Int, repeats: Int, rest: Int) {
  require 0 <= rest < period, n == period * repeats + rest
  claim n.floor_mod(period) == rest
}

pub proof fn mod_of_sum(a: Int, b: Int, period: Int) {
  require period >= 1
  claim (a.floor_mod(period) + b).floor_mod(period) == (a + b).floor_mod(period)
}

// Throws stay among the pattern's arms, and a rest isn't passed.
pub proof fn stays_inside(pattern: Pattern, arm: Arm, beat: Int) {
  require pattern.rows.has(arm)

  spec throw = pattern.throw_on(arm, beat)
  claim pattern.rows.has(throw.to) and (throw.height > 0 or throw.to == arm)
}

pub proof fn slots_land_apart(pattern: Pattern, one: Slot, other: Slot) {
  require pattern.has_slot(one), pattern.has_slot(other)
  claim pattern.has_slot(pattern.landing(one))
  claim if pattern.landing(one) == pattern.landing(other) { one == other }
}

pub proof fn repeats(pattern: Pattern, arm: Arm, beat: Int) {
  require pattern.rows.has(arm)

  spec slot = Slot { arm, beat: beat.floor_mod(pattern.period) }
  spec throw = pattern.throw_on(arm, beat)
  claim pattern.throw_on(arm, slot.beat) == throw
  claim pattern.landing(slot).beat == (beat + throw.height).floor_mod(pattern.period)
}

// This is `never_collides`, for the beats before the first one too.
pub proof fn land_apart(pattern: Pattern, one: Arm, first: Int, other: Arm, second: Int) {
  require pattern.rows.has(one), pattern.rows.has(other)

  spec a = pattern.throw_on(one, first)
  spec b = pattern.throw_on(other, second)
  claim if a.to == b.to and first + a.height == second + b.height {
    one == other and first == second
  }

  repeats(pattern, one, first)
  repeats(pattern, other, second)
}

// There are as many throws as slots, and no two land together, so one lands in every slot.
proof fn every_slot_is_landed_in(pattern: Pattern, slots: [Slot]) {
  require pattern.is_each_slot(slots)
  claim slots.all_distinct(slot => pattern.landing(slot))
  claim every slot in slots { slots.has(pattern.landing(slot)) }
  claim every slot in slots {
    any from in slots { pattern.landing(from) == slot }
  }

  pigeonhole(slots, slot => pattern.landing(slot), slots)
}

// An arm catches a boat on just those beats on which it throws one.
pub proof fn catches_when_it_throws(pattern: Pattern, arm: Arm, beat: Int) {
  require pattern.rows.has(arm)
  claim pattern.is_in_air(beat, arm, beat) == (pattern.throw_on(arm, beat).height > 0)

  spec period = pattern.period
  spec slots = grid(pattern.rows.keys(), period)
  spec slot = Slot { arm, beat: beat.floor_mod(period) }
  if pattern.throw_on(arm, beat).height == 0 {
    stays_inside(pattern, arm, beat)
    prove every turn: Turn {
      if pattern.lands(turn, arm, beat) { turn.beat == beat }
    } by {
      land_apart(pattern, arm, beat, turn.arm, turn.beat)
    }
  } else {
    grid_is_complete(pattern.rows.keys(), period)
    every_slot_is_landed_in(pattern, slots)
    if slots.first_where(from => pattern.landing(from) == slot) is some(from) {
      comes_from(pattern, from, arm, beat)
    }
  }
}

// A slot's throw lands on every beat that's in its landing slot.
proof fn comes_from(pattern: Pattern, from: Slot, arm: Arm, beat: Int) {
  require pattern.has_slot(from)
  require pattern.landing(from) == Slot { arm, beat: beat.floor_mod(pattern.period) }

  spec throw = pattern.throw_on(from.arm, from.beat)
  claim pattern.throw_on(from.arm, beat - throw.height) == throw

  mod_of_sum(beat, -throw.height, pattern.period)
  mod_of_sum(from.beat + throw.height, -throw.height, pattern.period)
}

// A boat that's in the air comes down to one of the pattern's arms, and no throw is endless.
pub proof fn in_air_is_near(pattern: Pattern, now: Int, arm: Arm, beat: Int) {
  claim if pattern.is_in_air(now, arm, beat) { pattern.rows.has(arm) and beat - now < 1 << 56 }
}

pub proof fn is_not_yet_in_air(pattern: Pattern, from: Arm, now: Int) {
  require pattern.rows.has(from)

  spec throw = pattern.throw_on(from, now)
  claim not pattern.is_in_air(now, throw.to, now + throw.height)

  prove every turn: Turn {
    if pattern.lands(turn, throw.to, now + throw.height) { turn.beat == now }
  } by {
    land_apart(pattern, from, now, turn.arm, turn.beat)
  }
}

pub proof fn in_air_next(pattern: Pattern, now: Int, arm: Arm, beat: Int) {
  claim pattern.is_in_air(now + 1, arm, beat)
    == (pattern.is_in_air(now, arm, beat)
      or any from, _ in pattern.rows { pattern.lands(Turn { arm: from, beat: now }, arm, beat) })
}
