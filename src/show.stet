// The game: who has which arm, and what they may do with it.
import ./arm { Arm, all_arms }
import ./command { Name }
import ./fleet
import ./sky { Sky }

const starting_boats = 3

// With this quota, there are enough boats for every arm.
const scoop_quota = sky.fleet_size / arm.arm_count

// A move that isn't allowed just now.
pub data Refused { reason: Text }

pub type Show {
  pub readonly sky: Sky = Sky(),
  pub readonly names: Map<Arm, Name> = Map(),
  news: List<Text> = [],
}

pub fn Show.new() -> Show { Show {} }

// Returns the announcements that were made since the last call.
pub fn Show.take_news(edit self) -> List<Text> { replace(edit @news, []) }

// The arms that have a player, in alphabetical order.
pub fn Show.arms(self) -> List<Arm> { @names.keys().sorted() }

pub fn Show.name(self, arm: Arm) -> Text { @names.get(arm) else panic("arm {arm} has no player") }

fn Show.check_played(self, arm: Arm) {
  if not @names.has(arm) { fail Refused { reason: "nobody has arm {arm}" } }
}

fn boats(count: Int) -> Text { count.with_noun("boat", "boats") }

pub fn Show.enter(edit self, name: Name) -> Arm {
  if @names.any((_, other) => other.equals_no_case_ascii(name)) {
    fail Refused { reason: "that name is taken" }
  }

  arm = all_arms.first_where(each => not @names.has(each))
    else fail Refused { reason: "every arm is taken, but you can watch" }
  @names[arm] = name
  for _ in @sky.boats_of([arm])..starting_boats { _ = @sky.scoop(arm) else break }
  @news.push("{name} takes arm {arm}, with {boats(@sky.boats_of([arm]))}.")
  arm
}

pub fn Show.exit(edit self, arm: Arm) {
  @news.push("{@name(arm)} lets go of arm {arm}.")
  @names.swap_remove(arm)
  @empty_idle_arms()
}

// An arm that has no player still catches what's due to it, and sets it down on the water.
fn Show.empty_idle_arms(edit self) {
  for arm in all_arms {
    if @names.has(arm) { continue }
    while @sky.set_afloat(arm) is not none {}
  }
}

pub fn Show.throw(edit self, from: Arm, to: Arm, height: Int) {
  @check_played(to)
  boat = @sky.throw(from, to, height) catch e {
    fail Refused {
      reason: match e {
        :already_thrown => "you've already thrown on this beat"
        :nothing_held => "you aren't holding a boat"
        :collision(other) => "arm {to} is due to catch {fleet.name(other)} on that beat"
      },
    }
  }

  way = if to == from { "straight up" } else { "to {@name(to)}" }
  due = height.with_noun("beat", "beats")
  @news.push("{@name(from)} throws {fleet.name(boat)} {way}, to land in {due}.")
}

pub fn Show.scoop(edit self, arm: Arm) {
  if @sky.boats_of([arm]) >= scoop_quota {
    fail Refused { reason: "an arm with {scoop_quota} boats leaves the rest for the others" }
  }

  boat = @sky.scoop(arm) else fail Refused { reason: "no boat is afloat" }
  @news.push("{@name(arm)} scoops up {fleet.name(boat)}.")
}

pub fn Show.set_afloat(edit self, arm: Arm) {
  boat = @sky.set_afloat(arm) else fail Refused { reason: "you aren't holding a boat" }
  @news.push("{@name(arm)} sets {fleet.name(boat)} afloat.")
}

pub fn Show.next_beat(edit self) {
  @sky.advance()
  @empty_idle_arms()
}

// Describes the arms, and counts the boats.
pub fn Show.summary(self) -> Text {
  var lines = List<Text>()
  for arm in @arms() {
    held = @sky.held_count(arm)
    lines.push("{arm} {@name(arm)}: {held} held, {@sky.boats_of([arm]) - held} due")
  }

  held = @sky.places.count(place => place is :held(_))
  flying = @sky.places.count(place => place is :flying(_))
  afloat = @sky.places.count(place => place is :afloat)
  lines.push("Boats: {held} held, {flying} flying, {afloat} afloat.")
  lines.join("\n")
}
