// Works out the connecting throws that take some arms from wherever their boats are into a pattern.
import ./arm { Arm }
import ./pattern {
  Catch, Pattern, Rows, Throw, Turn, catches_when_it_throws, in_air_is_near, in_air_next,
  is_not_yet_in_air, land_apart, stays_inside,
}
import ./sky {
  Flight, Place, Sky, a_beat_on, boats_at, boats_before, just_threw, leaves_alone, longest_flight,
  counts_are_left_alone, one_a_beat, one_beat_more, one_beat_nearer,
}

part proofs/fill, proofs/find, proofs/beat

// Each arm makes the `length` throws in its row, starting on this beat, where a 0 is a wait. Then
// the pattern carries on from its beat number `phase`.
pub data Route { throws: Rows, length: Size, phase: Size }

// The route's throws go to catches that the pattern awaits at its phase, and no two to the same
// one.
pub spec fn Route.leads_into(self, pattern: Pattern) -> Bool {
  opaque
  (every arm: Arm { @throws.has(arm) == pattern.rows.has(arm) })
    and (every _, row in @throws { row.size == @length })
    and tosses_land_apart(@throws)
    and every turn: Turn {
      throw = toss(@throws, turn)
      beyond = turn.beat + throw.height - @length
      throw.height == 0 or (beyond >= 0 and pattern.is_in_air(@phase, throw.to, @phase + beyond))
    }
}

// Whether the arm's boats are just where they should be, when `age` beats of the route have gone
// by.
pub spec fn Route.is_on_course(
  self,
  pattern: Pattern,
  age: Int,
  places: [Place],
  arm: Arm,
) -> Bool {
  opaque
  early = boats_before(places, arm, @length - age)

  // It has a connecting throw for each boat that comes before the pattern begins, and time for
  // them.
  early + Int(just_threw(places, arm)) <= max(@length - age, 0)
    and (every beat in age..@length {
      (toss(@throws, Turn { arm, beat }).height > 0) == (beat >= @length - early)
    })
    // From then on, it's due one boat for each catch that has been thrown for, and no others.
    and every turn: Turn {
      if turn.arm == arm and turn.beat >= max(age, @length) {
        boats_at(places, arm, turn.beat - age) == Int(@is_thrown_for(pattern, age, arm, turn.beat))
      }
    }
}

// The pattern awaits this catch, and it isn't one that a connecting throw has yet to fill.
spec fn Route.is_thrown_for(self, pattern: Pattern, age: Int, arm: Arm, beat: Int) -> Bool {
  opaque
  pattern.is_in_air(@phase + max(age - @length, 0), arm, @phase + beat - @length)
    and not any turn: Turn { turn.beat >= age and is_tossed_to(@throws, turn, arm, beat) }
}

// Returns a shortest route in which each boat that's held or caught is thrown just once.
//
// A route has to leave the boats as the pattern would have them at some phase. Those that are still
// up by then have to be heading for the right catches already, and the others can be thrown to the
// catches that remain. So the search ends once every boat has had time to come down and be thrown.
pub fn find(sky: Sky, pattern: Pattern) -> Route {
  proved require pattern.heights() == sky.boats_of(pattern.arms()) * pattern.period

  claim result.leads_into(pattern)
  claim every arm, _ in pattern.rows { result.is_on_course(pattern, 0, sky.places, arm) }

  // At worst, the highest boat has to come down, and one arm has to throw them all.
  claim terminates
  claim result.length <= longest_flight(sky.places) + sky.boats_of(pattern.arms()) + 1

  arms = pattern.arms()
  coming = coming_catches(sky, arms)
  wanted = List.filled_by(pattern.period, phase => wanted_at(pattern, phase))
  busy = arms.filter(arm => sky.has_thrown(arm))
  spec limit = longest_flight(sky.places) + coming.size + 1
  var length = 0
  loop {
    invariant 0 <= length <= limit
    decreases limit - length

    early = coming.filter(each => each.beat < length)
    late = late_catches(coming, length)
    proof all_come_down(sky.places, arms, length)
    if has_time(arms, busy, early, length) and phase_for(late, wanted) is some(phase) {
      gaps = gaps_in(wanted[phase], late, length)
      spec filled = gaps
      prove wanted[phase].size == coming.size
      proof count_splits(coming, _ => true, each => each.beat < length, each => each.beat >= length)
      route = Route { throws: fill(arms, length, early, gaps), length, phase }
      prove every each: Catch { wanted[phase].has(each) == pattern.awaits(phase, each) }
      prove are_gaps(filled, route, pattern, late)
      proof gaps_lead_in(route, pattern, late, filled)
      prove every arm in arms { route.is_on_course(pattern, 0, sky.places, arm) } by {
        prove busy.has(arm) == just_threw(sky.places, arm)
        sets_out(route, pattern, sky.places, arms, filled, arm)
      }

      return route
    }

    length += 1
  }
}

// An arm that's busy has already thrown on this beat.
fn has_time(arms: [Arm], busy: [Arm], early: [Catch], length: Size) -> Bool {
  arms.all(arm => early.count(each => each.arm == arm) + Int(busy.has(arm)) <= length)
}

// The first phase that wants all the late catches.
fn phase_for(late: [Catch], wanted: [Set<Catch>]) -> Int? {
  claim if result is some(phase) {
    0 <= phase < wanted.size
      and late.all_distinct(each => each)
      and every each in late { wanted[phase].has(each) }
  }

  claim if late.size == 0 and wanted.size > 0 { result is not none }

  // Two boats in one hand would count as the same catch.
  if Set.of(late).size != late.size { return none }
  try wanted.find_where(catches => late.all(each => catches.has(each)))
}

fn coming_catches(sky: Sky, arms: [Arm]) -> List<Catch> {
  claim result == catches_of(sky.places, arms) and result.size == sky.boats_of(arms)
  claim every each in result { arms.has(each.arm) }

  proof all_are_counted(sky.places, arms)
  sky.places.filter_map(place => match place {
    :held(arm) if arms.has(arm) => Catch { beat: 0, arm }
    :flying(flight) if arms.has(flight.to) => Catch { beat: flight.left, arm: flight.to }
    else => none
  })
}

// The catches that are still to come after `length` beats, counted from then.
fn late_catches(coming: [Catch], length: Size) -> List<Catch> {
  claim result == catches_from(coming, length)
  claim result.size == coming.count(each => each.beat >= length)

  coming.filter(each => each.beat >= length).map(each => each.shifted(-length))
}

fn wanted_at(pattern: Pattern, phase: Int) -> Set<Catch> {
  claim result.size * pattern.period == pattern.heights()
  claim every each: Catch { result.has(each) == pattern.awaits(phase, each) }

  Set.of(pattern.catches_at(phase))
}

// The wanted catches that no late boat is heading for, counted from now.
fn gaps_in(wanted: Set<Catch>, late: [Catch], length: Size) -> List<Catch> {
  proved require late.all_distinct(each => each), every each in late { wanted.has(each) }
  claim result.size == wanted.size - late.size and result.all_distinct(gap => gap)
  claim every gap in result {
    any each in wanted {
      not late.has(each) and gap.arm == each.arm and gap.beat == each.beat + length
    }
  }

  claim every each in wanted {
    late.has(each) or any gap in result { gap.arm == each.arm and gap.beat == each.beat + length }
  }

  wanted.difference(Set.of(late)).map(each => each.shifted(length))
}

// Throws each early boat to a gap.
fn fill(arms: [Arm], length: Size, early: [Catch], take gaps: List<Catch>) -> Rows {
  proved require arms.all_distinct(arm => arm), every each in early { arms.has(each.arm) }
  proved require every arm in arms { early.count(each => each.arm == arm) <= length }
  proved require gaps.size == early.size, gaps.all_distinct(gap => gap)
  proved require every gap in gaps { gap.beat >= length }
  claim has_shape(result, arms, length)
  claim every turn: Turn {
    (toss(result, turn).height > 0) == is_last_turn(arms, length, early, turn.arm, turn.beat)
  }

  claim fills_each_once(result, old gaps)

  var turns = last_turns(arms, length, early)
  pair_up(edit turns, edit gaps)
  rows = written(arms, length, turns, gaps)
  proof written_fills(rows, turns, gaps)
  rows
}

// An arm makes its throws on the route's last beats, which keeps them low. It catches at most one
// boat a beat, so it has each one by then.
fn last_turns(arms: [Arm], length: Size, early: [Catch]) -> List<Catch> {
  proved require arms.all_distinct(arm => arm), every each in early { arms.has(each.arm) }
  claim result.size == early.size and result.all_distinct(turn => turn)
  claim every turn: Catch {
    result.has(turn) == is_last_turn(arms, length, early, turn.arm, turn.beat)
  }

  var turns = List<Catch>()
  for done, arm in arms {
    invariant every turn: Catch {
      turns.has(turn) == is_last_turn(arms[..done], length, early, turn.arm, turn.beat)
    }

    count = early.count(each => each.arm == arm)
    own = List.filled_by(count, index => Catch { beat: length - count + index, arm })
    prove every turn: Catch {
      own.has(turn) == (turn.arm == arm and length - count <= turn.beat < length)
    } by {
      if turn.arm == arm and length - count <= turn.beat < length {
        prove own[turn.beat - length + count] == turn
      }
    }

    turns.append(own)
  }

  proof counts_by_arm(arms, early)
  turns
}

// Reorders both lists, so that each turn is at the index of the gap that it throws to. An arm fills
// its own gaps first, and passes the boats that are left over.
fn pair_up(edit turns: List<Catch>, edit gaps: List<Catch>) {
  claim is_permutation(turns, old turns) and is_permutation(gaps, old gaps)

  gaps.sort_by(gap => (gap.beat, gap.arm))
  var own_turns = List<Catch>(), own_gaps = List<Catch>(), passes = List<Catch>()
  for done, turn in turns {
    invariant is_permutation(own_turns + passes, turns[..done])
    invariant is_permutation(own_gaps + gaps, old gaps)

    if gaps.find_where(gap => gap.arm == turn.arm) is some(own) {
      own_turns.push(turn)
      own_gaps.push(gaps.remove(own))
    } else {
      passes.push(turn)
    }
  }

  passes.sort_by(pass => pass.beat)
  turns = own_turns + passes
  gaps = own_gaps + gaps
}

// A row for each arm, in which each turn throws to its gap.
fn written(arms: [Arm], length: Size, turns: [Catch], gaps: [Catch]) -> Rows {
  proved require turns.size == gaps.size, turns.all_distinct(turn => turn)
  proved require every turn in turns { arms.has(turn.arm) and 0 <= turn.beat < length }
  claim has_shape(result, arms, length) and are_written(result, turns, gaps)

  var rows = Rows()
  for done, arm in arms {
    invariant has_shape(rows, arms[..done], length)
    invariant every _, row in rows {
      every throw in row { throw.height == 0 }
    }

    rows[arm] = List.filled(length, Throw { height: 0, to: arm })
  }

  for index, turn in turns {
    invariant has_shape(rows, arms, length) and are_written(rows, turns[..index], gaps)

    rows[turn.arm][turn.beat] = Throw { height: gaps[index].beat - turn.beat, to: gaps[index].arm }
  }

  rows
}

// The throw that `arm` makes when `beat` beats of the route have gone by.
pub fn Route.throw_at(self, pattern: Pattern, arm: Arm, beat: Size) -> Throw {
  proved require @leads_into(pattern), pattern.rows.has(arm)
  claim result == @throw_on(pattern, arm, beat)
  claim result.height == 0 or pattern.rows.has(result.to)

  proof stays_among(self, pattern, arm, beat)
  if beat < @length { @throws[arm][beat] } else { pattern.throw_at(arm, @phase + beat - @length) }
}

pub spec fn Route.throw_on(self, pattern: Pattern, arm: Arm, beat: Int) -> Throw {
  if beat < @length {
    toss(@throws, Turn { arm, beat })
  } else {
    pattern.throw_on(arm, @phase + beat - @length)
  }
}
