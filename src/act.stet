// An act is some arms repeating a pattern together, or on their way into it.
import ./arm { Arm }
import ./notation
import ./pattern { Pattern, Throw }
import ./route { Route }
import ./sky { Place, Sky, a_beat_on, leaves_alone }

pub type Act {
  pub readonly pattern: Pattern,
  route: Route,
  age: Size = 0,  // The number of beats since the pattern was accepted.
  pub proposal: Proposal? = none,
}
  claim @route.leads_into(@pattern)

// A pattern that one of the arms would like to go on to.
pub data Proposal { pattern: Pattern, waiting_for: List<Arm> }

pub data WrongCount { used: Int, committed: Int }

// This is the only way for a pattern to be accepted, whoever thought of it.
pub fn Act.new(pattern: Pattern, sky: Sky) -> Act fails WrongCount {
  // The average height on a beat is exactly the number of boats that the arms hold or are due.
  claim succeeds == uses_its_boats(pattern, sky.places)
  claim if succeeds {
    identical(result.pattern, pattern) and result.suits(sky.places)
  }

  arms = pattern.arms()
  boats = sky.boats_of(arms)
  prove every arm: Arm { arms.has(arm) == pattern.rows.has(arm) }
  proof count_same(
    sky.places,
    place => place.keeper() is some(arm) and arms.has(arm),
    place => is_committed(place, pattern),
  )
  prove boats == committed(pattern, sky.places)
  if pattern.total_height() != boats * pattern.period {
    fail WrongCount { used: pattern.boats(), committed: boats }
  }

  Act { pattern, route: route.find(sky, pattern) }
}

pub spec fn uses_its_boats(pattern: Pattern, places: [Place]) -> Bool {
  pattern.heights() == committed(pattern, places) * pattern.period
}

pub spec fn committed(pattern: Pattern, places: [Place]) -> Int {
  places.count(place => is_committed(place, pattern))
}

pub spec fn is_committed(place: Place, pattern: Pattern) -> Bool {
  match place {
    :afloat => false
    :held(arm) => pattern.rows.has(arm)
    :flying(flight) => pattern.rows.has(flight.to)
  }
}

// Whether the act can carry on from here.
pub spec fn Act.suits(self, places: [Place]) -> Bool { uses_its_boats(@pattern, places) }

pub spec fn Act.is_left_alone(self, before: [Place], after: [Place]) -> Bool {
  every arm, _ in @pattern.rows { leaves_alone(before, after, arm) }
}

// No arm is in two of the acts.
pub spec fn are_apart(acts: [Act]) -> Bool {
  every i, one in acts {
    every j, other in acts {
      i == j or every arm, _ in one.pattern.rows { not other.pattern.rows.has(arm) }
    }
  }
}

pub fn Act.has(self, arm: Arm) -> Bool { @pattern.rows.has(arm) }

pub fn Act.is_connecting(self) -> Bool { @age < @route.length }

// An arm that has thrown by hand waits out that beat of the route, so its throw isn't one of these.
pub fn Act.has_connecting_throw(self, arm: Arm) -> Bool {
  @has(arm) and @is_connecting() and @route.throws[arm][@age].height > 0
}

// Whether the last beat completed the pattern's first full period.
pub fn Act.has_just_gone_round(self) -> Bool { @age == @route.length + @pattern.period }

// Makes this beat's throws.
pub fn perform_all(acts: [Act], edit sky: Sky) {
  proved require are_apart(acts), every act in acts { act.suits(sky.places) }
  claim every act in acts { act.suits(a_beat_on(sky.places)) }

  for act in acts {
    invariant every each in acts { each.suits(sky.places) }

    spec before = sky.places
    act.perform(edit sky)
    proof are_undisturbed(acts, before, sky.places)
  }

  prove every act in acts { act.suits(a_beat_on(sky.places)) } by {
    keeps_its_boats(act.pattern, sky.places)
  }
}

fn Act.perform(self, edit sky: Sky) {
  claim committed(@pattern, sky.places) == committed(@pattern, old sky.places)
  claim every arm: Arm {
    @pattern.rows.has(arm) or leaves_alone(old sky.places, sky.places, arm)
  }

  for arm in @pattern.arms() {
    invariant committed(@pattern, sky.places) == committed(@pattern, old sky.places)
    invariant every other: Arm {
      @pattern.rows.has(other) or leaves_alone(old sky.places, sky.places, other)
    }

    throw = @route.throw_at(@pattern, arm, @age)
    if throw.height == 0 { continue }
    _ = sky.throw(arm, throw.to, throw.height) catch e {
      panic("an act is planned again whenever its boats are disturbed, but got {e}")
    }
  }
}

pub fn Act.next_beat(edit self) { @age += 1 }

// Says how the act gets into its pattern.
pub fn Act.describe_route(self) -> Text {
  if @route.length == 0 { return "No connecting throws are needed." }
  first = @route.throws.filter_map((_, row) => row.find_where(throw => throw.height > 0)).min()
    else return "No connecting throws are needed. The pattern begins after {beats(@route.length)}."
  var rows = copy @route.throws
  for _, edit row in rows { row.remove_range(0, first) }
  wait = if first == 0 { "" } else { ", after {beats(first)}" }
  "Connecting throws{wait}: {notation.rows_text(rows)}"
}

fn beats(count: Int) -> Text { count.with_noun("beat", "beats") }

// An act isn't upset when other arms' boats are moved.
proof fn is_undisturbed(act: Act, before: [Place], after: [Place]) {
  require before.size == after.size, act.is_left_alone(before, after)
  claim committed(act.pattern, after) == committed(act.pattern, before)

  prove after.map(place => is_committed(place, act.pattern))
    == before.map(place => is_committed(place, act.pattern))
}

pub proof fn are_undisturbed(acts: [Act], before: [Place], after: [Place]) {
  require before.size == after.size
  claim every act in acts {
    if act.is_left_alone(before, after) and act.suits(before) { act.suits(after) }
  } by {
    is_undisturbed(act, before, after)
  }
}

proof fn keeps_its_boats(pattern: Pattern, places: [Place]) {
  claim committed(pattern, a_beat_on(places)) == committed(pattern, places)
}
