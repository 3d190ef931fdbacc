// Why arms that are on course can make this beat's throws, and are then on course for the next.
part of route

pub spec fn Route.is_thrown_to(
  self,
  pattern: Pattern,
  age: Int,
  from: Arm,
  arm: Arm,
  beats: Int,
) -> Bool {
  throw = @throw_on(pattern, from, age)
  throw.height > 0 and throw.to == arm and throw.height == beats
}

// The arms in `done` have made this beat's throws, and nothing else has happened.
pub spec fn Route.has_made(
  self,
  pattern: Pattern,
  age: Int,
  done: [Arm],
  before: [Place],
  after: [Place],
) -> Bool {
  opaque
  (every turn: Turn {
    thrown =
      Int(turn.beat == 0 and done.has(turn.arm) and @throw_on(pattern, turn.arm, age).height > 0)
    sent = Int(any from in done { @is_thrown_to(pattern, age, from, turn.arm, turn.beat) })
    boats_at(after, turn.arm, turn.beat) == boats_at(before, turn.arm, turn.beat) - thrown + sent
  })
    and (every arm: Arm {
      thrown = Int(age < @length and done.has(arm) and @throw_on(pattern, arm, age).height > 0)
      boats_before(after, arm, @length - age) == boats_before(before, arm, @length - age) - thrown
    })
    and every arm: Arm {
      if just_threw(after, arm) { just_threw(before, arm) or done.has(arm) }
    }
}

proof fn stays_among(route: Route, pattern: Pattern, arm: Arm, beat: Int) {
  require route.leads_into(pattern), pattern.rows.has(arm)

  spec throw = route.throw_on(pattern, arm, beat)
  claim throw.height == 0 or pattern.rows.has(throw.to)
}

// A throw goes to one of the pattern's catches that has no boat yet, and no other throw does.
proof fn fills_a_gap(route: Route, pattern: Pattern, age: Int, from: Arm) {
  spec throw = route.throw_on(pattern, from, age)

  require route.leads_into(pattern), pattern.rows.has(from), throw.height > 0

  claim pattern.rows.has(throw.to) and age + throw.height >= route.length
  claim not route.is_thrown_for(pattern, age, throw.to, age + throw.height)

  if age >= route.length {
    is_not_yet_in_air(pattern, from, route.phase + age - route.length)
  }
}

proof fn throws_land_apart(route: Route, pattern: Pattern, age: Int, one: Arm, other: Arm) {
  spec throw = route.throw_on(pattern, one, age)

  require route.leads_into(pattern), pattern.rows.has(one), pattern.rows.has(other)

  claim if route.is_thrown_to(pattern, age, other, throw.to, throw.height) { one == other }

  // Connecting throws land apart because the route leads into the pattern. The others do by this.
  spec beat = route.phase + age - route.length
  land_apart(pattern, one, beat, other, beat)
}

// The catches that have been thrown for grow by just this beat's throws.
proof fn thrown_for_next(route: Route, pattern: Pattern, age: Int, arm: Arm, beat: Int) {
  require route.leads_into(pattern), beat > age, beat >= route.length
  claim route.is_thrown_for(pattern, age + 1, arm, beat)
    == (route.is_thrown_for(pattern, age, arm, beat)
      or any from, _ in pattern.rows { route.is_thrown_to(pattern, age, from, arm, beat - age) })

  // In the pattern, this beat's throws go up. Before it, they're struck off those still to be made.
  if age >= route.length {
    in_air_next(pattern, route.phase + age - route.length, arm, route.phase + beat - route.length)
  } else if not any from, _ in pattern.rows {
    route.is_thrown_to(pattern, age, from, arm, beat - age)
  } {
    prove every turn: Turn {
      if is_tossed_to(route.throws, turn, arm, beat) { turn.beat != age }
    }
  }
}

// An arm that's on course holds a boat for its throw. In the pattern, it holds no other.
pub proof fn holds_its_boat(route: Route, pattern: Pattern, age: Int, sky: Sky, arm: Arm) {
  spec throws = route.throw_on(pattern, arm, age).height > 0

  require route.leads_into(pattern),
    pattern.rows.has(arm),
    route.is_on_course(pattern, age, sky.places, arm)

  claim if throws {
    boats_at(sky.places, arm, 0) >= 1 and not just_threw(sky.places, arm)
  }

  claim if age >= route.length { boats_at(sky.places, arm, 0) == Int(throws) }

  if age < route.length {
    one_a_beat(sky, arm, route.length - age)
  } else {
    due_as_planned(route, pattern, age, sky.places, Turn { arm, beat: age })
    catches_when_it_throws(pattern, arm, route.phase + age - route.length)
    prove every turn: Turn {
      not (turn.beat >= age and is_tossed_to(route.throws, turn, arm, age))
    }
  }
}

proof fn due_as_planned(route: Route, pattern: Pattern, age: Int, places: [Place], turn: Turn) {
  require route.is_on_course(pattern, age, places, turn.arm), turn.beat >= max(age, route.length)
  claim boats_at(places, turn.arm, turn.beat - age)
    == Int(route.is_thrown_for(pattern, age, turn.arm, turn.beat))
}

proof fn due_as_made(
  route: Route,
  pattern: Pattern,
  age: Int,
  done: [Arm],
  before: [Place],
  after: [Place],
  turn: Turn,
) {
  require route.has_made(pattern, age, done, before, after)
  claim boats_at(after, turn.arm, turn.beat)
    == boats_at(before, turn.arm, turn.beat)
      - Int(
        turn.beat == 0 and done.has(turn.arm) and route.throw_on(pattern, turn.arm, age).height > 0
      )
      + Int(any from in done { route.is_thrown_to(pattern, age, from, turn.arm, turn.beat) })
}

// The sky has none of its three reasons to refuse the next arm's throw.
pub proof fn can_throw(
  route: Route,
  pattern: Pattern,
  age: Int,
  done: [Arm],
  before: Sky,
  places: [Place],
  from: Arm,
) {
  spec throw = route.throw_on(pattern, from, age)

  require route.leads_into(pattern),
    every arm, _ in pattern.rows { route.is_on_course(pattern, age, before.places, arm) }
  require route.has_made(pattern, age, done, before.places, places),
    every arm in done { pattern.rows.has(arm) }
  require pattern.rows.has(from), not done.has(from), throw.height > 0

  claim not just_threw(places, from)
  claim boats_at(places, from, 0) >= 1
  claim boats_at(places, throw.to, throw.height) == 0
  claim every other in done {
    not route.is_thrown_to(pattern, age, other, throw.to, throw.height)
  } by {
    throws_land_apart(route, pattern, age, from, other)
  }

  holds_its_boat(route, pattern, age, before, from)
  fills_a_gap(route, pattern, age, from)

  due_as_planned(route, pattern, age, before.places, Turn {
    arm: throw.to,
    beat: age + throw.height,
  })
}

pub proof fn after_throw(
  route: Route,
  pattern: Pattern,
  age: Int,
  done: [Arm],
  before: [Place],
  places: [Place],
  from: Arm,
  boat: Int,
) {
  spec throw = route.throw_on(pattern, from, age)

  require route.leads_into(pattern), route.has_made(pattern, age, done, before, places)
  require pattern.rows.has(from),
    not done.has(from),
    throw.height > 0,
    places.get(boat) == :held(from)
  require every other in done {
    not route.is_thrown_to(pattern, age, other, throw.to, throw.height)
  }

  spec flight =
    Place.flying(Flight { from, to: throw.to, height: throw.height, left: throw.height })
  spec after = places.with_item_at(boat, flight)
  claim route.has_made(pattern, age, done + [from], before, after)

  prove every arm: Arm { (done + [from]).has(arm) == (done.has(arm) or arm == from) }
}

pub proof fn after_rest(
  route: Route,
  pattern: Pattern,
  age: Int,
  done: [Arm],
  before: [Place],
  places: [Place],
  from: Arm,
) {
  require route.has_made(pattern, age, done, before, places),
    route.throw_on(pattern, from, age).height == 0
  claim route.has_made(pattern, age, done + [from], before, places)
}

proof fn due_next(
  route: Route,
  pattern: Pattern,
  age: Int,
  done: [Arm],
  before: Sky,
  places: [Place],
  turn: Turn,
) {
  spec arm = turn.arm

  require route.leads_into(pattern),
    pattern.rows.has(arm),
    route.is_on_course(pattern, age, before.places, arm)
  require route.has_made(pattern, age, done, before.places, places),
    every one: Arm { done.has(one) == pattern.rows.has(one) }
  require turn.beat >= max(age + 1, route.length)

  // Any boat that the arm still held would be one too many for the pattern's next beat.
  claim boats_at(a_beat_on(places), arm, turn.beat - (age + 1))
    == Int(route.is_thrown_for(pattern, age + 1, arm, turn.beat))

  spec beats = turn.beat - age
  thrown_for_next(route, pattern, age, arm, turn.beat)
  if done.first_where(from => route.is_thrown_to(pattern, age, from, arm, beats)) is some(from) {
    fills_a_gap(route, pattern, age, from)
  }

  prove boats_at(places, arm, beats) == Int(route.is_thrown_for(pattern, age + 1, arm, turn.beat))

  one_beat_nearer(places, arm, beats - 1)
  if beats == 1 {
    holds_its_boat(route, pattern, age, before, arm)
    due_as_made(route, pattern, age, done, before.places, places, Turn { arm, beat: 0 })
    one_beat_more(before.places, arm, 0)
  }
}

pub proof fn stays_on_course(
  route: Route,
  pattern: Pattern,
  age: Int,
  done: [Arm],
  before: Sky,
  places: [Place],
  arm: Arm,
) {
  require route.leads_into(pattern),
    pattern.rows.has(arm),
    route.is_on_course(pattern, age, before.places, arm)
  require route.has_made(pattern, age, done, before.places, places),
    every one: Arm { done.has(one) == pattern.rows.has(one) }
  claim route.is_on_course(pattern, age + 1, a_beat_on(places), arm)

  one_beat_nearer(places, arm, route.length - age - 1)

  prove every turn: Turn {
    if turn.arm == arm and turn.beat >= max(age + 1, route.length) {
      boats_at(a_beat_on(places), arm, turn.beat - (age + 1))
        == Int(route.is_thrown_for(pattern, age + 1, arm, turn.beat))
    }
  } by {
    due_next(route, pattern, age, done, before, places, turn)
  }
}

// An arm stays on course when other arms' boats are moved.
pub proof fn holds_its_course(
  route: Route,
  pattern: Pattern,
  age: Int,
  before: [Place],
  after: [Place],
  arm: Arm,
) {
  require leaves_alone(before, after, arm)
  claim if route.is_on_course(pattern, age, before, arm) {
    route.is_on_course(pattern, age, after, arm)
  }

  // The same boats are coming to it, at the same times.
  prove every turn: Turn {
    boats_at(after, arm, turn.beat - age) == boats_at(before, arm, turn.beat - age)
  } by {
    counts_are_left_alone(before, after, arm, turn.beat - age)
  }
}
