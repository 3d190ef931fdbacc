// Where every boat is. Only this module moves a boat, so its claims cover the whole program.
//
// On each beat, an arm first catches the boat that's due, if any, and may then throw one.
import ./arm { Arm, arm_count }

part proofs/sky

pub const fleet_size = 234

// Scooping and fetching both stop at an arm's even share of the fleet. An arm can still be thrown
// more, so the water can run out.
pub const even_share = fleet_size / arm_count

// Other claims use the name, so this holds them to the number that players are promised.
claim even_share == 9

pub type Boat = Int where 0 <= it < fleet_size

// `left` is the number of beats until the boat comes down.
pub data Flight { from: Arm, to: Arm, height: Int, left: Int } where 1 <= left <= height

pub type Place = afloat | held(Arm) | flying(Flight)

pub fn Place.is_held_by(self, arm: Arm) -> Bool { self is :held(holder) and holder == arm }

pub fn Place.is_due(self, arm: Arm, beats: Int) -> Bool {
  self is :flying(flight) and flight.to == arm and flight.left == beats
}

pub fn Place.is_just_thrown_by(self, arm: Arm) -> Bool {
  self is :flying(flight) and flight.from == arm and flight.left == flight.height
}

// The arm that holds the boat, or will catch it.
pub fn Place.keeper(self) -> Arm? {
  match self {
    :afloat => none
    :held(arm) => arm
    :flying(flight) => flight.to
  }
}

// Whether the boat is this many beats from the arm. One that the arm holds is 0 beats away.
pub spec fn Place.is_away(self, arm: Arm, beats: Int) -> Bool {
  match self {
    :afloat => false
    :held(holder) => holder == arm and beats == 0
    :flying(flight) => flight.to == arm and flight.left == beats
  }
}

pub spec fn Place.is_nearer(self, arm: Arm, beats: Int) -> Bool {
  match self {
    :afloat => false
    :held(holder) => holder == arm and 0 < beats
    :flying(flight) => flight.to == arm and flight.left < beats
  }
}

// The number of boats that these arms hold or are due to catch.
pub spec fn committed(places: [Place], arms: [Arm]) -> Int {
  places.count(place => match place {
    :afloat => false
    :held(arm) => arms.has(arm)
    :flying(flight) => arms.has(flight.to)
  })
}

pub spec fn boats_at(places: [Place], arm: Arm, beats: Int) -> Int {
  places.count(place => place.is_away(arm, beats))
}

pub spec fn boats_before(places: [Place], arm: Arm, beats: Int) -> Int {
  places.count(place => place.is_nearer(arm, beats))
}

pub spec fn longest_flight(places: [Place]) -> Int {
  claim result >= 0 and every place in places {
    if place is :flying(f) { f.left <= result }
  }

  last = places.last() else return 0
  max(longest_flight(places[..places.size - 1]), if last is :flying(f) { f.left } else { 0 })
}

pub spec fn just_threw(places: [Place], arm: Arm) -> Bool {
  any place in places { place is :flying(f) and f.from == arm and f.left == f.height }
}

pub spec fn Place.involves(self, arm: Arm) -> Bool {
  self == :held(arm) or (self is :flying(flight) and (flight.from == arm or flight.to == arm))
}

// No boat was moved to or from this arm.
pub spec fn leaves_alone(before: [Place], after: [Place], arm: Arm) -> Bool {
  before.size == after.size and every boat, place in before {
    after[boat] == place or not (place.involves(arm) or after[boat].involves(arm))
  }
}

pub type Sky { pub readonly places: List<Place> = List.filled(fleet_size, Place.afloat) }
  // Every boat is in just one place.
  claim @places.size == fleet_size

  // No arm is due to catch two boats on the same beat.
  claim every i, one in @places {
    every j, other in @places {
      if i != j and one is :flying(a) and other is :flying(b) { a.to != b.to or a.left != b.left }
    }
  }

// All the boats start afloat.
pub fn Sky.new() -> Sky { Sky {} }

pub type ThrowError = already_thrown | nothing_held | collision(with_boat: Boat)

pub fn Sky.has_thrown(self, arm: Arm) -> Bool { @places.any(place => place.is_just_thrown_by(arm)) }

pub fn Sky.held_count(self, arm: Arm) -> Int { @places.count(place => place.is_held_by(arm)) }

pub fn Sky.afloat_count(self) -> Int { @places.count(place => place is :afloat) }

// The number of boats that these arms hold or are due to catch.
pub fn Sky.boats_of(self, arms: [Arm]) -> Int {
  claim result == committed(@places, arms)

  @places.count(place => place.keeper() is some(arm) and arms.has(arm))
}

pub fn Sky.due(self, arm: Arm, beats: Int) -> Boat? {
  try @places.find_where(place => place.is_due(arm, beats))
}

// The number of beats until the last of the boats that are due to the arm comes down.
pub fn Sky.last_catch(self, arm: Arm) -> Int? {
  @places.filter_map(place => if place is :flying(f) and f.to == arm { f.left } else { none }).max()
}

// Throws one of the boats that `from` holds, and returns it.
pub fn Sky.throw(edit self, from: Arm, to: Arm, height: Int) -> Boat fails ThrowError {
  require height >= 1

  // A throw is refused for these three reasons alone, and then nothing changes.
  claim fails
    == ((old @places).any(place => place is :flying(f) and f.from == from and f.left == f.height)
      or not (old @places).any(place => place is :held(arm) and arm == from)
      or (old @places).any(place => place is :flying(f) and f.to == to and f.left == height))
  claim if fails { @places == old @places }
  claim if succeeds {
    (old @places)[result] == :held(from)
      and @places
        == (old @places).with_item_at(result, :flying(Flight { from, to, height, left: height }))
  }

  if @has_thrown(from) { fail ThrowError.already_thrown }
  boat = @places.find_where(place => place.is_held_by(from)) else fail ThrowError.nothing_held
  if @due(to, height) is some(other) { fail ThrowError.collision(other) }
  @places[boat] = :flying(Flight { from, to, height, left: height })
  boat
}

// Moves on to the next beat.
pub fn Sky.advance(edit self) {
  // Each flight gets one beat shorter, and ends in the arm that it was thrown to.
  claim every boat, before in old @places {
    match before {
      :flying(f) if f.left == 1 => @places[boat] == :held(f.to)
      :flying(f) => @places[boat] == :flying(Flight { ..f, left: f.left - 1 })
      else => @places[boat] == before
    }
  }

  claim @places == a_beat_on(old @places)

  @places = @places.map(place => place.a_beat_later())
}

pub spec fn a_beat_on(places: [Place]) -> List<Place> {
  places.map(place => match place {
    :flying(f) if f.left == 1 => Place.held(f.to)
    :flying(f) => :flying(Flight { ..f, left: f.left - 1 })
    else => place
  })
}

fn Place.a_beat_later(self) -> Place {
  :flying(flight) = self else return self
  if flight.left == 1 {
    :held(flight.to)
  } else {
    :flying(Flight { ..flight, left: flight.left - 1 })
  }
}

// Lifts a boat out of the water. Returns none if no boat is afloat.
pub fn Sky.scoop(edit self, arm: Arm) -> Boat? {
  claim match result {
    some(boat) =>
      (old @places)[boat] == :afloat and @places == (old @places).with_item_at(boat, :held(arm))
    none => not @places.has(:afloat) and @places == old @places
  }

  boat = try @places.find(:afloat)
  @places[boat] = :held(arm)
  boat
}

// Sets a boat down on the water. Returns none if the arm isn't holding one.
pub fn Sky.set_afloat(edit self, arm: Arm) -> Boat? {
  claim match result {
    some(boat) =>
      (old @places)[boat] == :held(arm) and @places == (old @places).with_item_at(boat, :afloat)
    none => not @places.has(:held(arm)) and @places == old @places
  }

  boat = try @places.find_where(place => place.is_held_by(arm))
  @places[boat] = :afloat
  boat
}
