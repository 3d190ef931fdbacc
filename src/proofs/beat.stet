// Why arms that are on course can make this beat's throws, and are then on course for the next.
part of route

pub spec fn Route.is_thrown_to(
  self,
  pattern: Pattern,
  age: Int,
  from: Arm,
  arm: Arm,
  beats: Int,
) -> Bool {
  throw = @throw_on(pattern, from, age)
  throw.height > 0 and throw.to == arm and throw.height == beats
}

// The arms in `done` have made this beat's throws, and nothing else has happened.
pub spec fn Route.has_made(
  self,
  pattern: Pattern,
  age: Int,
  done: [Arm],
  before: [Place],
  after: [Place],
) -> Bool {
  opaque
  (every turn: Turn {
    thrown =
      Int(turn.beat == 0 and done.has(turn.arm) and @throw_on(pattern, turn.arm, age).height > 0)
    sent = Int(any from in done { @is_thrown_to(pattern, age, from, turn.arm, turn.beat) })
    boats_at(after, turn.arm, turn.beat) == boats_at(before, turn.arm, turn.beat) - thrown + sent
  })
    and (every arm: Arm {
      thrown = Int(age < @length and done.has(arm) and @throw_on(pattern, arm, age).height > 0)
      boats_before(after, arm, @length - age) == boats_before(before, arm, @length - age) - thrown
    })
    and every arm: Arm {
      if just_threw(after, arm) { just_threw(before, arm) or done.has(arm) }
    }
}

proof fn stays_among(route: Route, pattern: Pattern, arm: Arm, beat: Int) {
  require route.leads_into(pattern), pattern.rows.has(arm)

  spec throw = route.throw_on(pattern, arm, beat)
  claim throw.height == 0 or pattern.rows.has(throw.to)

  stays_inside(pattern, arm, route.phase + beat - route.length)
  in_air_is_near(pattern, route.phase, throw.to, route.phase + (beat + throw.height - route.length))
}

// A throw goes to one of the pattern's catches that has no boat yet, and no other throw does.
proof fn fills_a_gap(route: Route, pattern: Pattern, age: Int, from: Arm) {
  spec throw = route.throw_on(pattern, from, age)

  require route.leads_into(pattern), pattern.rows.has(from), throw.height > 0

  claim pattern.rows.has(throw.to) and age + throw.height >= route.length
  claim not route.is_thrown_for(pattern, age, throw.to, age + throw.height)

  stays_among(route, pattern, from, age)
  if age < route.length {
    prove is_tossed_to(route.throws, Turn { arm: from, beat: age }, throw.to, age + throw.height)
  } else {
    is_not_yet_in_air(pattern, from, route.phase + age - route.length)
  }
}

proof fn throws_land_apart(route: Route, pattern: Pattern, age: Int, one: Arm, other: Arm) {
  spec throw = route.throw_on(pattern, one, age)

  require route.leads_into(pattern), pattern.rows.has(one), pattern.rows.has(other)

  claim if route.is_thrown_to(pattern, age, other, throw.to, throw.height) { one == other }

  spec beat = route.phase + age - route.length
  land_apart(pattern, one, beat, other, beat)
  if age < route.length and route.is_thrown_to(pattern, age, other, throw.to, throw.height) {
    prove is_tossed_to(route.throws, Turn { arm: other, beat: age }, throw.to, age + throw.height)
    prove Turn { arm: one, beat: age } == Turn { arm: other, beat: age }
  }
}

// The catches that have been thrown for grow by just this beat's throws.
proof fn thrown_for_next(route: Route, pattern: Pattern, age: Int, arm: Arm, beat: Int) {
  require route.leads_into(pattern), beat > age, beat >= route.length
  claim route.is_thrown_for(pattern, age + 1, arm, beat)
    == (route.is_thrown_for(pattern, age, arm, beat)
      or any from, _ in pattern.rows { route.is_thrown_to(pattern, age, from, arm, beat - age) })

  if age >= route.length {
    in_air_next(pattern, route.phase + age - route.length, arm, route.phase + beat - route.length)
    prove every turn: Turn {
      not (turn.beat >= age and is_tossed_to(route.throws, turn, arm, beat))
    }
  } else if pattern.rows.keys()
        .first_where(from => route.is_thrown_to(pattern, age, from, arm, beat - age))
      is some(from) {
    spec now = Turn { arm: from, beat: age }
    prove is_tossed_to(route.throws, now, arm, beat)
    prove every turn: Turn {
      if is_tossed_to(route.throws, turn, arm, beat) { turn == now }
    }

    prove pattern.is_in_air(route.phase, arm, route.phase + beat - route.length)
  } else {
    prove every turn: Turn {
      if is_tossed_to(route.throws, turn, arm, beat) { turn.beat != age }
    } by {
      prove pattern.rows.has(turn.arm)
      prove turn.beat != age or route.is_thrown_to(pattern, age, turn.arm, arm, beat - age)
    }
  }
}

// An arm that's on course holds a boat for its throw. In the pattern, it holds no other.
pub proof fn holds_its_boat(route: Route, pattern: Pattern, age: Int, sky: Sky, arm: Arm) {
  spec throws = route.throw_on(pattern, arm, age).height > 0

  require route.leads_into(pattern),
    pattern.rows.has(arm),
    route.is_on_course(pattern, age, sky.places, arm)

  claim if throws {
    boats_at(sky.places, arm, 0) >= 1 and not just_threw(sky.places, arm)
  }

  claim if age >= route.length { boats_at(sky.places, arm, 0) == Int(throws) }

  if age < route.length {
    one_a_beat(sky, arm, route.length - age)
  } else {
    due_as_planned(route, pattern, age, sky.places, Turn { arm, beat: age })
    catches_when_it_throws(pattern, arm, route.phase + age - route.length)
    prove every turn: Turn {
      not (turn.beat >= age and is_tossed_to(route.throws, turn, arm, age))
    }
  }
}

proof fn due_as_planned(route: Route, pattern: Pattern, age: Int, places: [Place], turn: Turn) {
  require route.is_on_course(pattern, age, places, turn.arm), turn.beat >= max(age, route.length)
  claim boats_at(places, turn.arm, turn.beat - age)
    == Int(route.is_thrown_for(pattern, age, turn.arm, turn.beat))
}

proof fn due_as_made(
  route: Route,
  pattern: Pattern,
  age: Int,
  done: [Arm],
  before: [Place],
  after: [Place],
  turn: Turn,
) {
  require route.has_made(pattern, age, done, before, after)
  claim boats_at(after, turn.arm, turn.beat)
    == boats_at(before, turn.arm, turn.beat)
      - Int(
        turn.beat == 0 and done.has(turn.arm) and route.throw_on(pattern, turn.arm, age).height > 0
      )
      + Int(any from in done { route.is_thrown_to(pattern, age, from, turn.arm, turn.beat) })
}

// The sky has none of its three reasons to refuse the next arm's throw.
pub proof fn can_throw(
  route: Route,
  pattern: Pattern,
  age: Int,
  done: [Arm],
  before: Sky,
  places: [Place],
  from: Arm,
) {
  spec throw = route.throw_on(pattern, from, age)

  require route.leads_into(pattern),
    every arm, _ in pattern.rows { route.is_on_course(pattern, age, before.places, arm) }
  require route.has_made(pattern, age, done, before.places, places),
    every arm in done { pattern.rows.has(arm) }
  require pattern.rows.has(from), not done.has(from), throw.height > 0

  claim not just_threw(places, from)
  claim boats_at(places, from, 0) >= 1
  claim boats_at(places, throw.to, throw.height) == 0
  claim every other in done {
    not route.is_thrown_to(pattern, age, other, throw.to, throw.height)
  } by {
    throws_land_apart(route, pattern, age, from, other)
  }

  holds_its_boat(route, pattern, age, before, from)
  fills_a_gap(route, pattern, age, from)
  prove every other in done {
    not route.is_thrown_to(pattern, age, other, throw.to, throw.height)
  } by {
    throws_land_apart(route, pattern, age, from, other)
  }

  due_as_planned(route, pattern, age, before.places, Turn {
    arm: throw.to,
    beat: age + throw.height,
  })

  due_as_made(route, pattern, age, done, before.places, places, Turn { arm: from, beat: 0 })
  due_as_made(route, pattern, age, done, before.places, places, Turn {
    arm: throw.to,
    beat: throw.height,
  })
}

pub proof fn after_throw(
  route: Route,
  pattern: Pattern,
  age: Int,
  done: [Arm],
  before: [Place],
  places: [Place],
  from: Arm,
  boat: Int,
) {
  spec throw = route.throw_on(pattern, from, age)

  require route.leads_into(pattern), route.has_made(pattern, age, done, before, places)
  require pattern.rows.has(from),
    not done.has(from),
    throw.height > 0,
    places.get(boat) == :held(from)
  require every other in done {
    not route.is_thrown_to(pattern, age, other, throw.to, throw.height)
  }

  spec flight =
    Place.flying(Flight { from, to: throw.to, height: throw.height, left: throw.height })
  spec after = places.with_item_at(boat, flight)
  claim route.has_made(pattern, age, done + [from], before, after)

  fills_a_gap(route, pattern, age, from)
  prove every arm: Arm { (done + [from]).has(arm) == (done.has(arm) or arm == from) }
  prove every turn: Turn {
    (any one in done + [from] { route.is_thrown_to(pattern, age, one, turn.arm, turn.beat) })
      == ((any one in done { route.is_thrown_to(pattern, age, one, turn.arm, turn.beat) })
        or route.is_thrown_to(pattern, age, from, turn.arm, turn.beat))
  }

  prove every turn: Turn {
    boats_at(after, turn.arm, turn.beat)
      == boats_at(places, turn.arm, turn.beat)
        - Int(turn.arm == from and turn.beat == 0)
        + Int(route.is_thrown_to(pattern, age, from, turn.arm, turn.beat))
  } by {
    count_with(places, boat, flight, place => place.is_away(turn.arm, turn.beat))
  }

  prove every arm: Arm {
    boats_before(after, arm, route.length - age)
      == boats_before(places, arm, route.length - age) - Int(arm == from and age < route.length)
  } by {
    count_with(places, boat, flight, place => place.is_nearer(arm, route.length - age))
  }
}

pub proof fn after_rest(
  route: Route,
  pattern: Pattern,
  age: Int,
  done: [Arm],
  before: [Place],
  places: [Place],
  from: Arm,
) {
  require route.has_made(pattern, age, done, before, places),
    route.throw_on(pattern, from, age).height == 0
  claim route.has_made(pattern, age, done + [from], before, places)

  prove every arm: Arm { (done + [from]).has(arm) == (done.has(arm) or arm == from) }
  prove every turn: Turn {
    (any one in done + [from] { route.is_thrown_to(pattern, age, one, turn.arm, turn.beat) })
      == any one in done { route.is_thrown_to(pattern, age, one, turn.arm, turn.beat) }
  }
}

proof fn due_next(
  route: Route,
  pattern: Pattern,
  age: Int,
  done: [Arm],
  before: Sky,
  places: [Place],
  turn: Turn,
) {
  spec arm = turn.arm

  require route.leads_into(pattern),
    pattern.rows.has(arm),
    route.is_on_course(pattern, age, before.places, arm)
  require route.has_made(pattern, age, done, before.places, places),
    every one: Arm { done.has(one) == pattern.rows.has(one) }
  require turn.beat >= max(age + 1, route.length)

  // Any boat that the arm still held would be one too many for the pattern's next beat.
  claim boats_at(a_beat_on(places), arm, turn.beat - (age + 1))
    == Int(route.is_thrown_for(pattern, age + 1, arm, turn.beat))

  spec beats = turn.beat - age
  thrown_for_next(route, pattern, age, arm, turn.beat)
  due_as_planned(route, pattern, age, before.places, turn)
  due_as_made(route, pattern, age, done, before.places, places, Turn { arm, beat: beats })
  if done.first_where(from => route.is_thrown_to(pattern, age, from, arm, beats)) is some(from) {
    fills_a_gap(route, pattern, age, from)
  }

  prove boats_at(places, arm, beats) == Int(route.is_thrown_for(pattern, age + 1, arm, turn.beat))

  one_beat_nearer(places, arm, beats - 1)
  if beats == 1 {
    holds_its_boat(route, pattern, age, before, arm)
    due_as_made(route, pattern, age, done, before.places, places, Turn { arm, beat: 0 })
    one_beat_more(before.places, arm, 0)
    prove boats_at(places, arm, 0) == 0
  }
}

pub proof fn stays_on_course(
  route: Route,
  pattern: Pattern,
  age: Int,
  done: [Arm],
  before: Sky,
  places: [Place],
  arm: Arm,
) {
  require route.leads_into(pattern),
    pattern.rows.has(arm),
    route.is_on_course(pattern, age, before.places, arm)
  require route.has_made(pattern, age, done, before.places, places),
    every one: Arm { done.has(one) == pattern.rows.has(one) }
  claim route.is_on_course(pattern, age + 1, a_beat_on(places), arm)

  spec early = boats_before(before.places, arm, route.length - age)
  one_beat_nearer(places, arm, route.length - age - 1)
  prove not just_threw(a_beat_on(places), arm)
  if age + 1 < route.length {
    prove boats_before(a_beat_on(places), arm, route.length - (age + 1))
      == early - Int(early == route.length - age)
  } else {
    prove boats_before(a_beat_on(places), arm, route.length - (age + 1)) == 0
  }

  prove every turn: Turn {
    if turn.arm == arm and turn.beat >= max(age + 1, route.length) {
      boats_at(a_beat_on(places), arm, turn.beat - (age + 1))
        == Int(route.is_thrown_for(pattern, age + 1, arm, turn.beat))
    }
  } by {
    due_next(route, pattern, age, done, before, places, turn)
  }
}

// An arm stays on course when other arms' boats are moved.
pub proof fn holds_its_course(
  route: Route,
  pattern: Pattern,
  age: Int,
  before: [Place],
  after: [Place],
  arm: Arm,
) {
  require leaves_alone(before, after, arm)
  claim if route.is_on_course(pattern, age, before, arm) {
    route.is_on_course(pattern, age, after, arm)
  }

  counts_are_left_alone(before, after, arm, route.length - age)
  prove just_threw(after, arm) == just_threw(before, arm)
  prove every turn: Turn {
    boats_at(after, arm, turn.beat - age) == boats_at(before, arm, turn.beat - age)
  } by {
    counts_are_left_alone(before, after, arm, turn.beat - age)
  }
}
