// An act is some arms repeating a pattern together, or on their way into it.
import ./arm { Arm }
import ./notation
import ./pattern { Pattern, Throw }
import ./route { Route }
import ./sky { Place, Sky, a_beat_on, committed, leaves_alone }

part proofs/act

pub type Act {
  pub readonly pattern: Pattern,
  route: Route,
  age: Size = 0,  // The number of beats since the pattern was accepted.
  pub proposal: Proposal? = none,
}
  claim @route.leads_into(@pattern)

// A pattern that one of the arms would like to go on to.
pub data Proposal { pattern: Pattern, waiting_for: List<Arm> }

// This is the only way for a pattern to be accepted, whoever thought of it.
pub fn Act.new(pattern: Pattern, sky: Sky) -> Act {
  // The average height on a beat is exactly the number of boats that the arms hold or are due.
  proved require uses_its_boats(pattern, sky.places)
  claim identical(result.pattern, pattern) and result.proposal is none and result.suits(sky.places)

  Act { pattern, route: route.find(sky, pattern) }
}

pub spec fn uses_its_boats(pattern: Pattern, places: [Place]) -> Bool {
  pattern.heights() == committed(places, pattern.arms()) * pattern.period
}

// Whether the act can carry on from here.
pub spec fn Act.suits(self, places: [Place]) -> Bool {
  uses_its_boats(@pattern, places) and @is_on_course(@age, places)
}

spec fn Act.is_on_course(self, age: Int, places: [Place]) -> Bool {
  every arm, _ in @pattern.rows { @route.is_on_course(@pattern, age, places, arm) }
}

// Whether the act has made this beat's throws, so that it will suit the next beat.
pub spec fn Act.is_done(self, places: [Place]) -> Bool {
  uses_its_boats(@pattern, places) and @is_on_course(@age + 1, a_beat_on(places))
}

pub spec fn Act.is_left_alone(self, before: [Place], after: [Place]) -> Bool {
  every arm, _ in @pattern.rows { leaves_alone(before, after, arm) }
}

pub spec fn is_in(acts: [Act], arm: Arm) -> Bool {
  any act in acts { act.pattern.rows.has(arm) }
}

pub spec fn are_partners(acts: [Act], one: Arm, other: Arm) -> Bool {
  any act in acts { act.pattern.rows.has(one) and act.pattern.rows.has(other) }
}

// No arm is in two of the acts.
pub spec fn are_apart(acts: [Act]) -> Bool {
  every i, one in acts {
    every j, other in acts {
      i == j or every arm, _ in one.pattern.rows { not other.pattern.rows.has(arm) }
    }
  }
}

pub fn Act.has(self, arm: Arm) -> Bool { @pattern.rows.has(arm) }

pub fn Act.is_connecting(self) -> Bool { @age < @route.length }

// An arm that has thrown by hand waits out that beat of the route, so its throw isn't one of these.
pub fn Act.has_connecting_throw(self, arm: Arm) -> Bool {
  @has(arm) and @is_connecting() and @route.throws[arm][@age].height > 0
}

// Whether the last beat completed the pattern's first full period.
pub fn Act.has_just_gone_round(self) -> Bool { @age == @route.length + @pattern.period }

// Whether that beat or an earlier one did.
pub fn Act.has_gone_round(self) -> Bool { @age >= @route.length + @pattern.period }

// Makes this beat's throws.
pub fn make_all_throws(acts: [Act], edit sky: Sky) {
  proved require are_apart(acts), every act in acts { act.suits(sky.places) }

  // The sky never refuses one of them.
  claim never panics
  claim every act in acts { act.is_done(sky.places) }
  claim every boat, place in old sky.places {
    if place is not :held(_) { sky.places[boat] == place }
  }

  // A pattern's throws stay among its arms.
  claim every boat, place in old sky.places {
    sky.places[boat] == place
      or (sky.places[boat] is :flying(f) and are_partners(acts, f.from, f.to))
  }

  for index, act in acts {
    invariant every at, each in acts {
      if at < index { each.is_done(sky.places) } else { each.suits(sky.places) }
    }

    spec before = sky.places
    act.make_throws(edit sky)
    proof are_undisturbed(acts, before, sky.places)
  }
}

fn Act.make_throws(self, edit sky: Sky) {
  proved require @suits(sky.places)
  claim never panics
  claim @is_done(sky.places)
  claim every boat, place in old sky.places {
    if place is not :held(_) { sky.places[boat] == place }
  }

  claim every arm: Arm {
    @pattern.rows.has(arm) or leaves_alone(old sky.places, sky.places, arm)
  }

  claim every boat, place in old sky.places {
    sky.places[boat] == place or (sky.places[boat] is :flying(f) and @has(f.from) and @has(f.to))
  }

  arms = @pattern.arms()
  for index, arm in arms {
    // This is all that the steps below need to know of the earlier arms' throws.
    invariant @route.has_made(@pattern, @age, arms[..index], old sky.places, sky.places)
    invariant committed(sky.places, arms) == committed(old sky.places, arms)

    spec done = arms[..index]
    spec places = sky.places
    throw = @route.throw_at(@pattern, arm, @age)
    if throw.height == 0 {
      proof route.after_rest(@route, @pattern, @age, done, old sky.places, places, arm)
      continue
    }

    proof route.can_throw(@route, @pattern, @age, done, old sky, places, arm)
    _boat = sky.throw(arm, throw.to, throw.height) catch e {
      panic("an act is planned again whenever its boats are disturbed, but got {e}")
    }

    proof route.after_throw(@route, @pattern, @age, done, old sky.places, places, arm, _boat)
  }

  prove @is_on_course(@age + 1, a_beat_on(sky.places)) by {
    prove every arm, _ in @pattern.rows {
      @route.is_on_course(@pattern, @age + 1, a_beat_on(sky.places), arm)
    } by {
      route.stays_on_course(@route, @pattern, @age, arms, old sky, sky.places, arm)
    }
  }
}

// Moves the boats and the acts on to the next beat.
pub fn advance_all(edit acts: List<Act>, edit sky: Sky) {
  proved require every act in acts { act.is_done(sky.places) }
  claim sky.places == a_beat_on(old sky.places) and acts.size == old acts.size
  claim every index, act in acts {
    identical(act, Act { ..(old acts)[index], age: act.age }) and act.suits(sky.places)
  }

  prove every act in acts { uses_its_boats(act.pattern, a_beat_on(sky.places)) }

  sky.advance()
  for edit act in acts { act.age += 1 }
}

// Once its connecting throws are over, an arm holds one boat on each beat that it throws, and none
// on a rest. So the pattern uses every boat that's committed to it.
pub proof fn has_no_boat_to_spare(act: Act, sky: Sky, arm: Arm) {
  require act.suits(sky.places), act.has(arm), not act.is_connecting()

  spec throw = act.pattern.throw_on(arm, act.route.phase + act.age - act.route.length)
  claim sky.places.count(place => place == :held(arm)) == Int(throw.height > 0)

  route.holds_its_boat(act.route, act.pattern, act.age, sky, arm)
}

// Says how the act gets into its pattern.
pub fn Act.describe_route(self) -> Text {
  if @route.length == 0 { return "No connecting throws are needed." }
  first = @route.throws.filter_map((_, row) => row.find_where(throw => throw.height > 0)).min()
    else return "No connecting throws are needed. The pattern begins after {beats(@route.length)}."
  var rows = copy @route.throws
  for _, edit row in rows { row.remove_range(0, first) }
  wait = if first == 0 { "" } else { ", after {beats(first)}" }
  "Connecting throws{wait}: {notation.rows_text(rows)}"
}

fn beats(count: Int) -> Text { count.with_noun("beat", "beats") }
