// Repeating patterns. Each arm has a row, which gives its throw on each beat of the period.
import ./arm { Arm }

part proofs/pattern, proofs/boats, proofs/shorten

// A height of 0 is a rest, on which the arm neither catches nor throws.
pub data Throw { height: Size, to: Arm }

pub type Rows = Map<Arm, List<Throw>>

// A beat of one arm's row, counting from 0.
pub data Slot { arm: Arm, beat: Int }

// An arm has a boat to throw, this many beats from now.
pub data Catch { beat: Int, arm: Arm }

pub fn Catch.shifted(self, beats: Int) -> Catch { Catch { beat: @beat + beats, arm: @arm } }

pub type Fault =
  | empty
  | uneven_rows
  | outsider(Arm)     // A throw goes to this arm, which has no row.
  | passed_rest(Arm)  // This arm names another as the receiver of a 0.
  // These two throws come down in one place, or one comes down on the other's rest.
  | clash(Slot, Slot)

pub type Pattern { pub readonly rows: Rows, pub readonly period: Size }
  claim can_repeat(@rows, @period)

pub spec fn can_repeat(rows: Rows, period: Int) -> Bool {
  period >= 1 and every from, row in rows {
    row.size == period and every beat, throw in row { is_sound(rows, period, from, beat, throw) }
  }
}

// A rest counts as landing on itself, so that no boat can come down on it.
pub spec fn is_sound(rows: Rows, period: Int, from: Arm, beat: Int, throw: Throw) -> Bool {
  period >= 1
    and rows.has(throw.to)
    and (throw.height > 0 or throw.to == from)
    and every arm, row in rows {
      every at, other in row {
        if other.to == throw.to and (at + other.height) % period == (beat + throw.height) % period {
          arm == from and at == beat
        }
      }
    }
}

pub fn Pattern.new(take rows: Rows, period: Size) -> Pattern fails Fault {
  claim succeeds == can_repeat(old rows, period)
  claim if succeeds { identical(result.rows, old rows) and result.period == period }

  if period == 0 { fail Fault.empty }
  if rows.any((_, row) => row.size != period) { fail Fault.uneven_rows }
  for from, row in rows { check_row(rows, period, from, row) }
  Pattern { rows, period }
}

// Checking compares every pair of throws, so the server proves that its own rows can repeat.
pub fn Pattern.of_sound(take rows: Rows, period: Size) -> Pattern {
  proved require can_repeat(rows, period)

  Pattern { rows, period }
}

fn check_row(rows: Rows, period: Size, from: Arm, row: [Throw]) fails Fault {
  require period >= 1
  claim succeeds == every beat, throw in row { is_sound(rows, period, from, beat, throw) }

  for beat, throw in row { check_throw(rows, period, Slot { arm: from, beat }, throw) }
}

fn check_throw(rows: Rows, period: Size, slot: Slot, throw: Throw) fails Fault {
  require period >= 1
  claim succeeds == is_sound(rows, period, slot.arm, slot.beat, throw)

  if not rows.has(throw.to) { fail Fault.outsider(throw.to) }
  if throw.height == 0 and throw.to != slot.arm { fail Fault.passed_rest(slot.arm) }
  landing = (slot.beat + throw.height) % period
  for arm, row in rows {
    for beat, other in row {
      is_itself = arm == slot.arm and beat == slot.beat
      if other.to == throw.to and (beat + other.height) % period == landing and not is_itself {
        fail Fault.clash(slot, Slot { arm, beat })
      }
    }
  }
}

// In alphabetical order.
pub fn Pattern.arms(self) -> List<Arm> {
  claim result.all_distinct(arm => arm)
  claim every arm: Arm { result.has(arm) == @rows.has(arm) }

  @rows.keys().sorted()
}

// The same throws by other arms. The rows are dealt to them in the order of `@arms()`.
pub fn Pattern.dealt_to(self, arms: [Arm]) -> Pattern {
  proved require arms.size == @rows.size, arms.all_distinct(arm => arm)
  claim is_dealt(self, @arms(), result, arms)

  own = @arms()
  var rows = Rows()
  for index, arm in own {
    invariant rows.keys() == arms[..index]
    invariant every at in 0..index { is_row_dealt(@rows[own[at]], own, rows[arms[at]], arms) }

    rows[arms[index]] = @rows[arm].map(throw => Throw {
      ..throw,
      to: arms[own.find(throw.to) else panic("a pattern passes only among its arms")],
    })
  }

  Pattern(rows, @period) catch fault { panic("new letters can't cause the fault {fault}") }
}

// Throw for throw, each arm in `to` does what the one at its position in `from` did.
pub spec fn is_dealt(before: Pattern, from: [Arm], after: Pattern, to: [Arm]) -> Bool {
  after.period == before.period
    and after.rows.keys() == to
    and from.size == to.size
    and every at, arm in from {
      before.rows.has(arm) and is_row_dealt(before.rows[arm], from, after.rows[to[at]], to)
    }
}

spec fn is_row_dealt(before: [Throw], from: [Arm], after: [Throw], to: [Arm]) -> Bool {
  after.size == before.size and from.size == to.size and every beat, throw in before {
    after[beat].height == throw.height
      and every at, arm in from { (throw.to == arm) == (after[beat].to == to[at]) }
  }
}

// Row by row, in alphabetical order.
pub fn Pattern.slots(self) -> List<Slot> {
  claim @is_each_slot(result)

  arms = @arms()
  slots = arms.flat_map(arm => List.filled_by(@period, beat => Slot { arm, beat }))
  proof grid_is_complete(arms, @period)
  slots
}

// The throw that `arm` makes on `beat`, which may be in any repeat of the pattern.
pub fn Pattern.throw_at(self, arm: Arm, beat: Int) -> Throw {
  claim result == @throw_on(arm, beat)

  @rows[arm][beat.floor_mod(@period)]
}

// The same, for any arm and beat at all, as if the pattern had always been running.
pub spec fn Pattern.throw_on(self, arm: Arm, beat: Int) -> Throw {
  opaque
  if @rows.has(arm) { @rows[arm][beat.floor_mod(@period)] } else { Throw { height: 0, to: arm } }
}

// An arm's turn to throw, in any repeat of the pattern.
pub spec data Turn { arm: Arm, beat: Int }

pub spec fn Pattern.lands(self, turn: Turn, arm: Arm, beat: Int) -> Bool {
  throw = @throw_on(turn.arm, turn.beat)
  @rows.has(turn.arm) and throw.to == arm and turn.beat + throw.height == beat
}

// Whether the boat that `arm` catches on `beat` was thrown before `now`.
pub spec fn Pattern.is_in_air(self, now: Int, arm: Arm, beat: Int) -> Bool {
  opaque
  any turn: Turn { turn.beat < now and @lands(turn, arm, beat) }
}

pub spec fn Pattern.heights(self) -> Int { heights_in(@rows) }

pub spec fn heights_in(rows: Rows) -> Int {
  rows.values().sum(row => row.sum(throw => throw.height))
}

pub spec fn Pattern.has_slot(self, slot: Slot) -> Bool {
  @rows.has(slot.arm) and 0 <= slot.beat < @period
}

pub spec fn Pattern.is_each_slot(self, slots: [Slot]) -> Bool {
  slots.all_distinct(slot => slot) and every slot: Slot { slots.has(slot) == @has_slot(slot) }
}

// The fewest beats after which these arms' rows repeat.
pub fn Pattern.shortest_period(self, arms: [Arm]) -> Size {
  claim 1 <= result <= @period
  claim result == @period or every arm in arms { @repeats_after(arm, result) }

  for period in 1..@period {
    if arms.all(arm => @rows[arm][period..] + @rows[arm][..period] == @rows[arm]) { return period }
  }

  @period
}

fn Pattern.total_height(self) -> Int { @rows.values().sum(row => row.sum(throw => throw.height)) }

// In each period, a boat that's in use spends just that many beats in the air. So the heights add
// up to the period times the number of boats.
pub fn Pattern.boats(self) -> Int {
  claim result * @period == @heights()

  proof heights_divide(self)
  @total_height() / @period
}

// The catches that would be coming at `phase`, if the pattern had always been running.
pub fn Pattern.catches_at(self, phase: Int) -> List<Catch> {
  claim result.all_distinct(each => each)
  claim every each: Catch { result.has(each) == @awaits(phase, each) }

  // So the number of boats that a pattern really keeps up is its average height.
  claim result.size * @period == @heights()

  slots = @slots()
  var catches = List<Catch>()
  for done, slot in slots {
    invariant catches.size == slots[..done].sum(each => @boats_up_from(each, phase))
    invariant every each: Catch {
      catches.has(each) == any from in slots[..done] { @sends(from, phase, each) }
    }

    more = @catches_from(slot, phase)
    prove every each in more { not catches.has(each) } by {
      prove every from in slots[..done] { not @sends(from, phase, each) } by {
        sent_once(self, from, slot, phase, each)
      }
    }

    catches.append(more)
  }

  proof boats_add_up(self, slots, phase)
  prove every each: Catch { catches.has(each) == @awaits(phase, each) } by {
    awaited_is_sent(self, slots, phase, each)
  }

  catches
}

pub spec fn Pattern.awaits(self, phase: Int, each: Catch) -> Bool {
  each.beat >= 0 and @is_in_air(phase, each.arm, phase + each.beat)
}

// One slot's share of those catches, which are a period apart.
fn Pattern.catches_from(self, slot: Slot, phase: Int) -> List<Catch> {
  claim result.size == @boats_up_from(slot, phase) and result.all_distinct(each => each)
  claim every each: Catch { result.has(each) == @sends(slot, phase, each) }

  throw = @throw_at(slot.arm, slot.beat)
  first = (slot.beat + throw.height - phase).floor_mod(@period)
  count = -(first - throw.height).floor_div(@period)
  catches = List.filled_by(count, repeat => Catch { beat: first + repeat * @period, arm: throw.to })
  prove every each: Catch { catches.has(each) == @sends(slot, phase, each) } by {
    spec repeat = each.beat.floor_div(@period)
    in_series(first, throw.height, @period, each.beat)
    if @sends(slot, phase, each) { prove catches[repeat] == each }
  }

  catches
}

// However long a pattern is repeated, no two of its boats come down to one arm on one beat.
pub proof fn never_collides(pattern: Pattern, one: Arm, first: Size, other: Arm, second: Size) {
  require pattern.rows.has(one), pattern.rows.has(other), one != other or first != second

  spec a = pattern.throw_at(one, first)
  spec b = pattern.throw_at(other, second)
  claim a.to != b.to or first + a.height != second + b.height

  lands_alike(first, a.height, pattern.period)
  lands_alike(second, b.height, pattern.period)
}

proof fn lands_alike(beat: Int, height: Int, period: Int) {
  require beat >= 0, height >= 0, period >= 1
  claim (beat % period + height) % period == (beat + height) % period
}
