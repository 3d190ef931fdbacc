// An act is some arms repeating a pattern together, or on their way into it.
import ./arm { Arm }
import ./notation
import ./pattern { Pattern, Throw }
import ./route { Route }
import ./sky { Place, Sky }

pub type Act {
  pub readonly pattern: Pattern,
  route: Route,
  age: Size = 0,  // The number of beats since the pattern was accepted.
  pub proposal: Proposal? = none,
}

// A pattern that one of the arms would like to go on to.
pub data Proposal { pattern: Pattern, waiting_for: List<Arm> }

pub data WrongCount { used: Int, committed: Int }

// This is the only way for a pattern to be accepted, whoever thought of it.
pub fn Act.new(pattern: Pattern, sky: Sky) -> Act fails WrongCount {
  // The average height on a beat is exactly the number of boats that the arms hold or are due.
  claim succeeds == (pattern.heights() == committed(pattern, sky) * pattern.period)
  claim if succeeds { identical(result.pattern, pattern) }

  arms = pattern.arms()
  boats = sky.boats_of(arms)
  prove every arm: Arm { arms.has(arm) == pattern.rows.has(arm) }
  proof count_same(
    sky.places,
    place => place.keeper() is some(arm) and arms.has(arm),
    place => is_committed(place, pattern),
  )
  prove boats == committed(pattern, sky)
  if pattern.total_height() != boats * pattern.period {
    fail WrongCount { used: pattern.boats(), committed: boats }
  }

  Act { pattern, route: route.find(sky, pattern) }
}

pub spec fn committed(pattern: Pattern, sky: Sky) -> Int {
  sky.places.count(place => is_committed(place, pattern))
}

pub spec fn is_committed(place: Place, pattern: Pattern) -> Bool {
  match place {
    :afloat => false
    :held(arm) => pattern.rows.has(arm)
    :flying(flight) => pattern.rows.has(flight.to)
  }
}

pub fn Act.has(self, arm: Arm) -> Bool { @pattern.rows.has(arm) }

pub fn Act.is_connecting(self) -> Bool { @age < @route.length }

// An arm that has thrown by hand waits out that beat of the route, so its throw isn't one of these.
pub fn Act.has_connecting_throw(self, arm: Arm) -> Bool {
  @has(arm) and @is_connecting() and @route.throws[arm][@age].height > 0
}

// Whether the last beat completed the pattern's first full period.
pub fn Act.has_just_gone_round(self) -> Bool { @age == @route.length + @pattern.period }

// Makes this beat's throws.
pub fn Act.perform(self, edit sky: Sky) {
  for arm in @pattern.arms() {
    throw = @route.throw_at(@pattern, arm, @age)
    if throw.height == 0 { continue }
    _ = sky.throw(arm, throw.to, throw.height) catch e {
      panic("an act is planned again whenever its boats are disturbed, but got {e}")
    }
  }
}

pub fn Act.next_beat(edit self) { @age += 1 }

// Says how the act gets into its pattern.
pub fn Act.describe_route(self) -> Text {
  if @route.length == 0 { return "No connecting throws are needed." }
  first = @route.throws.filter_map((_, row) => row.find_where(throw => throw.height > 0)).min()
    else return "No connecting throws are needed. The pattern begins after {beats(@route.length)}."
  var rows = copy @route.throws
  for _, edit row in rows { row.remove_range(0, first) }
  wait = if first == 0 { "" } else { ", after {beats(first)}" }
  "Connecting throws{wait}: {notation.rows_text(rows)}"
}

fn beats(count: Int) -> Text { count.with_noun("beat", "beats") }
