// The game: who has which arm, and what they may do with it.
import random { Rng }
import shared_state { Visitor }
import ./act {
  Act, Proposal, advance_all, are_apart, are_partners, are_undisturbed, committed, is_in,
  make_all_throws, uses_its_boats,
}
import ./arrange
import ./arm { Arm, all_arms }
import ./audience { Audience }
import ./chart
import ./command { Name }
import ./fetch { boats_among, is_fetched, stops_at_nine }
import ./fleet
import ./invent
import ./message { News, Refused }
import ./notation
import ./pattern { Pattern }
import ./sky { Flight, Place, Sky, just_threw, leaves_alone }

part show/seating, show/by_hand, show/troupes, show/cheers, show/look

// An even share of the boats. An arm can still be thrown more, so the water can run out.
const scoop_quota = sky.fleet_size / arm.arm_count

// A pattern may have to wait for a high boat, so only a partner can bring one that's further off.
const max_outside_height = 12

pub type Show {
  pub readonly sky: Sky = Sky(),
  pub readonly names: Map<Arm, Name> = Map(),
  acts: List<Act> = [],
  pub readonly audience: Audience = Audience(),
  news: List<News> = [],
}
  // No arm is in two patterns, and each arm that's in one has a player.
  claim are_apart(@acts)
  claim every act in @acts {
    every arm, _ in act.pattern.rows { @names.has(arm) }
  }

  // A proposal is for the same arms as the pattern that it would replace.
  claim every act in @acts {
    if act.proposal is some(proposal) {
      every arm: Arm { proposal.pattern.rows.has(arm) == act.pattern.rows.has(arm) }
    }
  }

  // A pattern has exactly its boats for as long as it runs, and they're where its throws need them.
  claim every act in @acts { act.suits(@sky.places) }

  // An arm goes on juggling until its own player stops or leaves.
  claim every pub method except [stop, exit] {
    every arm: Arm { is_in(@acts, arm) or not is_in(old @acts, arm) }
  }

  // Only the beat moves a boat that's in the air.
  claim every method except [next_beat] {
    every boat, place in old @sky.places {
      if place is :flying(_) { @sky.places[boat] == place }
    }
  }

  // Only these moves take a boat from the water. So none is taken as a proposal lapses.
  claim every pub method except [enter, scoop, perform, agree] {
    every boat, place in old @sky.places {
      if place is :afloat { @sky.places[boat] is :afloat }
    }
  }

  // Whatever anyone does, no outsider sends an arm a boat that's more than 12 beats from landing.
  claim every pub method {
    every boat, place in old @sky.places {
      if place is not :flying(_) and @sky.places[boat] is :flying(f) and f.left > 12 {
        f.from == f.to or are_partners(old @acts, f.from, f.to)
      }
    }
  }

  // Nobody becomes a partner except by `join`, which turns away an arm that's due such a boat.
  claim every pub method except [join] { has_no_new_partners(old @acts, @acts) }

spec fn has_no_new_partners(before: [Act], after: [Act]) -> Bool {
  every one: Arm {
    every other: Arm {
      one == other or are_partners(before, one, other) or not are_partners(after, one, other)
    }
  }
}

// Everything but the news is the same.
pub spec fn Show.is_same_game(self, other: Show) -> Bool {
  identical(@sky, other.sky)
    and identical(@names, other.names)
    and identical(@acts, other.acts)
    and identical(@audience, other.audience)
}

pub fn Show.new(take audience: Audience = Audience()) -> Show { Show { audience } }

pub fn Show.visit_tables(edit self, edit visitor: Visitor) { @audience.visit_tables(edit visitor) }

// Returns the announcements that were made since the last call.
pub fn Show.take_news(edit self) -> List<News> { replace(edit @news, []) }

fn Show.announce(edit self, about: [Arm], take text: Text) { @news.push(News { about, text }) }

// The arms that have a player, in alphabetical order.
pub fn Show.arms(self) -> List<Arm> { @names.keys().sorted() }

pub fn Show.name(self, arm: Arm) -> Name { @names.get(arm) else panic("arm {arm} has no player") }

fn Show.check_played(self, arm: Arm) {
  if not @names.has(arm) { fail Refused { reason: "nobody has arm {arm}" } }
}

fn boats(count: Int) -> Text { count.with_noun("boat", "boats") }

fn Show.act_index(self, arm: Arm) -> Int? { @acts.find_where(act => act.has(arm)) }

fn Show.names_in(self, pattern: Pattern) -> Text {
  pattern.arms().map(arm => @name(arm)).join(" & ")
}

// The arms that share a pattern with this one, or else just this one.
pub fn Show.troupe(self, arm: Arm) -> List<Arm> {
  if @act_index(arm) is some(index) { @acts[index].pattern.arms() } else { [arm] }
}

// The pattern that the arm is in, once it has been juggled for a whole period.
pub fn Show.pattern_to_keep(self, arm: Arm) -> Pattern {
  act = @acts[@act_index(arm) else fail Refused { reason: "you aren't in a pattern" }]
  if not act.has_gone_round() {
    fail Refused { reason: "juggle it for a whole period first" }
  }

  act.pattern
}

fn Show.accept(self, pattern: Pattern) -> Act {
  Act(pattern, @sky) catch e { fail wrong_count(e.used, e.committed) }
}

fn wrong_count(used: Int, committed: Int) -> Refused {
  Refused { reason: "that pattern uses {boats(used)}, not the {committed} committed to it" }
}

// Begins the pattern, or puts it to the others if the arm is in a troupe.
pub fn Show.juggle(edit self, arm: Arm, pattern: Pattern) {
  require @names.has(arm)

  claim if fails { identical(self, old self) }

  // What's begun or proposed is the pattern that was asked for, and is never altered to fit.
  claim if succeeds {
    uses_its_boats(pattern, @sky.places) and any act in @acts {
      identical(act.pattern, pattern)
        or (act.proposal is some(proposal) and identical(proposal.pattern, pattern))
    }
  }

  troupe = @troupe(arm)
  if pattern.arms() != troupe {
    rows = troupe.map(each => "{each}").join(" and ")
    fail Refused { reason: "the pattern needs a row for {rows}, and for no arm that hasn't joined" }
  }

  act = @accept(pattern)
  if troupe.size == 1 { @begin(act) } else { @propose(arm, pattern) }
}

fn Show.propose(edit self, arm: Arm, pattern: Pattern) {
  proved require pattern.arms() == @troupe(arm)

  troupe = @troupe(arm)
  index = @act_index(arm) else panic("a troupe has an act")
  @acts[index].proposal = Proposal { pattern, waiting_for: troupe.filter(each => each != arm) }
  @announce(troupe, "{@name(arm)} proposes {notation.text(pattern)} - partners, type `agree`.")
}

// Like `juggle`, but the boats that the arms are short of are fetched as the pattern begins.
pub fn Show.perform(edit self, arm: Arm, pattern: Pattern) {
  require @names.has(arm)

  spec arms = pattern.arms()
  spec missing = pattern.boats() - boats_among((old @sky).places, arms)
  claim succeeds
    == (arms == (old self).troupe(arm)
      and (missing == 0
        or (missing > 0
          and pattern.boats() <= 9 * arms.size
          and (arms.size > 1 or missing <= (old @sky).afloat_count()))))
  claim if fails { identical(self, old self) }

  // A proposal moves no boat.
  claim if succeeds and arms.size > 1 {
    identical(@sky, old @sky) and any act in @acts {
      act.proposal is some(proposal) and identical(proposal.pattern, pattern)
    }
  }

  claim if succeeds and arms.size == 1 { @has_fetched_and_begun(pattern, old @sky.places) }

  troupe = @troupe(arm)
  may_fetch = @may_fetch_for(pattern)
  prove boats_among(@sky.places, arms) == committed(pattern, @sky.places)
  prove uses_its_boats(pattern, @sky.places) == (missing == 0)
  if pattern.arms() != troupe or not may_fetch { return @juggle(arm, pattern) }
  if troupe.size > 1 { return @propose(arm, pattern) }
  @fetch_and_begin(pattern, @boats_to_fetch(pattern))
}

// The pattern is running, and the only boats that moved are those that it was short of.
spec fn Show.has_fetched_and_begun(self, pattern: Pattern, before: [Place]) -> Bool {
  arms = pattern.arms()
  is_fetched(before, @sky.places, arms, pattern.boats() - boats_among(before, arms))
    and stops_at_nine(before, @sky.places, arms)
    and any act in @acts { identical(act.pattern, pattern) and act.proposal is none }
}

// Whether the arms are short of boats for the pattern, and it's within their share of the fleet.
fn Show.may_fetch_for(self, pattern: Pattern) -> Bool {
  arms = pattern.arms()
  @sky.boats_of(arms) < pattern.boats() <= scoop_quota * arms.size
}

// Refuses the pattern unless it can begin now with exactly its boats. The water may have too few.
fn Show.boats_to_fetch(self, pattern: Pattern) -> Int {
  (used, committed) = (pattern.boats(), @sky.boats_of(pattern.arms()))
  if used != committed and not @may_fetch_for(pattern) { fail wrong_count(used, committed) }
  (missing, afloat) = (used - committed, @sky.afloat_count())
  if missing > afloat { fail water_is_short(missing, afloat) }
  missing
}

fn water_is_short(missing: Int, afloat: Int) -> Refused {
  needed = missing.with_noun("more boat", "more boats")
  left: Text = if afloat == 0 { "none" } else { "only {afloat}" }
  Refused { reason: "that pattern needs {needed}, and the water has {left}" }
}

pub fn Show.surprise(edit self, arm: Arm, edit rng: Rng) {
  troupe = @troupe(arm)
  count = @sky.boats_of(troupe)
  pattern = invent.unseen(troupe, count, @audience, edit rng)
    else fail Refused { reason: "the kraken can't think of anything new with {boats(count)}" }
  @juggle(arm, pattern)
}

pub fn Show.agree(edit self, arm: Arm) {
  claim if fails { identical(self, old self) }

  // Boats move only for a standing proposal that was waiting for nobody else, and which then
  // begins.
  claim identical(@sky, old @sky) or any act in old @acts {
    act.has(arm)
      and act.proposal is some(proposal)
      and (every each in proposal.waiting_for { each == arm })
      and @has_fetched_and_begun(proposal.pattern, old @sky.places)
  }

  unasked = Refused { reason: "no proposal is waiting for you" }
  index = @act_index(arm) else fail unasked
  Proposal { pattern, waiting_for } = copy @acts[index].proposal else fail unasked
  if not waiting_for.has(arm) { fail unasked }

  others = waiting_for.filter(each => each != arm)
  missing = if others.is_empty() { @boats_to_fetch(pattern) } else { 0 }
  @acts[index].proposal = Proposal { pattern, waiting_for: others }
  @announce(@troupe(arm), "{@name(arm)} agrees.")
  if others.is_empty() { @fetch_and_begin(pattern, missing) }
}

// The last act has the pattern's arms, and the others are the old ones that have none of them.
spec fn is_begun(pattern: Pattern, before: [Act], after: [Act]) -> Bool {
  after.size > 0
    and (every arm: Arm { after[after.size - 1].has(arm) == pattern.rows.has(arm) })
    and (every act in after[..after.size - 1] {
      any was in before { identical(was, act) }
    })
    and every was in before {
      (any arm, _ in pattern.rows { was.has(arm) }) or any act in after { identical(was, act) }
    }
}

// The act takes the place of any that its arms were in.
fn Show.begin(edit self, take act: Act) {
  proved require act.suits(@sky.places), act.proposal is none
  proved require every arm, _ in act.pattern.rows { @names.has(arm) }
  claim is_begun(old act.pattern, old @acts, @acts) and identical(@acts[@acts.size - 1], old act)

  arms = act.pattern.arms()
  @announce(arms, "New pattern for {@names_in(act.pattern)}: {notation.text(act.pattern)}")
  @announce(arms, act.describe_route())
  @acts.retain(other => not other.pattern.rows.any((arm, _) => act.has(arm)))
  @acts.push(act)
}

// The arms' old act ends before they get any boat, so it isn't altered to fit.
fn Show.fetch_and_begin(edit self, pattern: Pattern, missing: Int) {
  proved require every arm, _ in pattern.rows { @names.has(arm) }
  proved require missing == pattern.boats() - @sky.boats_of(pattern.arms())
  proved require missing == 0 or (@may_fetch_for(pattern) and missing <= @sky.afloat_count())
  claim Act.new never failed
  claim is_begun(pattern, old @acts, @acts) and @has_fetched_and_begun(pattern, old @sky.places)

  arms = pattern.arms()
  _ = take_upset(edit @acts, arms)
  spec before = @sky.places
  shares = fetch.hand_out(edit @sky, arms, missing)
  prove every act in @acts { act.is_left_alone(before, @sky.places) }
  proof are_undisturbed(@acts, before, @sky.places)
  if missing > 0 {
    @announce(arms, "Fetched from the water: {@describe_shares(arms, shares)}.")
  }

  @begin(Act(pattern, @sky) catch _ { panic("the missing boats were fetched") })
}

fn Show.describe_shares(self, arms: [Arm], shares: [Int]) -> Text {
  var parts = List<Text>()
  for index, arm in arms {
    if shares[index] > 0 { parts.push("{boats(shares[index])} for {@name(arm)}") }
  }

  parts.join(", ")
}

// Begins a pattern of the server's own, altered to use the boats that its arms have now.
fn Show.begin_fitted(edit self, pattern: Pattern) {
  proved require every arm, _ in pattern.rows { @names.has(arm) }
  claim Act.new never failed
  claim is_begun(pattern, old @acts, @acts)

  fitted = arrange.with_boats(pattern, @sky.boats_of(pattern.arms()))
  @begin(Act(fitted, @sky) catch _ { panic("a fitted pattern uses the boats that it's given") })
}

// Ends the beat, and returns its row of the chart.
pub fn Show.next_beat(edit self) -> List<chart.Cell> {
  // Each flight gets one beat shorter, and ends in its arm, or on the water if that has no player.
  claim every boat, place in old @sky.places {
    match place {
      :flying(f) if f.left > 1 => @sky.places[boat] == :flying(Flight { ..f, left: f.left - 1 })
      :flying(f) => @sky.places[boat] == if @names.has(f.to) { :held(f.to) } else { :afloat }
      else => true
    }
  }

  make_all_throws(@acts, edit @sky)
  row = chart.cells(@sky, @names, @acts)
  advance_all(edit @acts, edit @sky)
  @empty_idle_arms()
  for act in @acts.filter(act => act.has_just_gone_round()) { @seek_applause(act.pattern) }
  row
}
