// The game: who has which arm, and what they may do with it.
import random { Rng }
import shared_state { Visitor }
import ./act {
  Act, Proposal, advance_all, are_apart, are_partners, are_undisturbed, is_in, make_all_throws,
  uses_its_boats,
}
import ./arrange
import ./arm { Arm, all_arms }
import ./audience { Audience }
import ./chart
import ./command { Name }
import ./fetch { is_fetched, stops_at_even_share }
import ./fleet
import ./invent
import ./message { News, Refused }
import ./notation
import ./pattern { Pattern }
import ./sky { Flight, Place, Sky, committed, even_share, just_threw, leaves_alone }

part show/seating, show/by_hand, show/troupes, show/requests, show/fetching, show/cheers, show/look

// A pattern may have to wait for a high boat, so only a partner can bring one that's further off.
const max_outside_height = 12

pub type Show {
  pub readonly sky: Sky = Sky(),
  pub readonly names: Map<Arm, Name> = Map(),
  acts: List<Act> = [],
  pub readonly audience: Audience = Audience(),
  news: List<News> = [],
}
  // No arm is in two patterns, and each arm that's in one has a player.
  claim are_apart(@acts)
  claim every act in @acts {
    every arm, _ in act.pattern.rows { @names.has(arm) }
  }

  // A proposal is for the same arms as the pattern that it would replace.
  claim every act in @acts {
    if act.proposal is some(proposal) {
      every arm: Arm { proposal.pattern.rows.has(arm) == act.pattern.rows.has(arm) }
    }
  }

  // A pattern has exactly its boats for as long as it runs, and they're where its throws need them.
  claim every act in @acts { act.suits(@sky.places) }

  // An arm goes on juggling until its own player stops or leaves.
  claim every pub method except [stop, exit] {
    every arm: Arm { is_in(@acts, arm) or not is_in(old @acts, arm) }
  }

  // Only the beat moves a boat that's in the air.
  claim every method except [next_beat] {
    every boat, place in old @sky.places {
      if place is :flying(_) { @sky.places[boat] == place }
    }
  }

  // Only these moves take a boat from the water. So none is taken as a proposal lapses.
  claim every pub method except [enter, scoop, perform, agree] {
    every boat, place in old @sky.places {
      if place is :afloat { @sky.places[boat] is :afloat }
    }
  }

  // Whatever anyone does, no outsider sends an arm a boat that's more than 12 beats from landing.
  claim every pub method {
    every boat, place in old @sky.places {
      if place is not :flying(_) and @sky.places[boat] is :flying(f) and f.left > 12 {
        f.from == f.to or are_partners(old @acts, f.from, f.to)
      }
    }
  }

  // Nobody becomes a partner except by `join`, which turns away an arm that's due such a boat.
  claim every pub method except [join] { has_no_new_partners(old @acts, @acts) }

spec fn has_no_new_partners(before: [Act], after: [Act]) -> Bool {
  every one: Arm {
    every other: Arm {
      one == other or are_partners(before, one, other) or not are_partners(after, one, other)
    }
  }
}

// Everything but the news is the same.
pub spec fn Show.is_same_game(self, other: Show) -> Bool {
  identical(@sky, other.sky)
    and identical(@names, other.names)
    and identical(@acts, other.acts)
    and identical(@audience, other.audience)
}

pub fn Show.new(take audience: Audience = Audience()) -> Show { Show { audience } }

pub fn Show.visit_tables(edit self, edit visitor: Visitor) { @audience.visit_tables(edit visitor) }

// Returns the announcements that were made since the last call.
pub fn Show.take_news(edit self) -> List<News> { replace(edit @news, []) }

fn Show.announce(edit self, about: [Arm], take text: Text) { @news.push(News { about, text }) }

// The arms that have a player, in alphabetical order.
pub fn Show.arms(self) -> List<Arm> { @names.keys().sorted() }

pub fn Show.name(self, arm: Arm) -> Name { @names.get(arm) else panic("arm {arm} has no player") }

fn Show.check_played(self, arm: Arm) {
  if not @names.has(arm) { fail Refused { reason: "nobody has arm {arm}" } }
}

fn boats(count: Int) -> Text { count.with_noun("boat", "boats") }

fn Show.act_index(self, arm: Arm) -> Int? { @acts.find_where(act => act.has(arm)) }

fn Show.names_in(self, pattern: Pattern) -> Text {
  pattern.arms().map(arm => @name(arm)).join(" & ")
}

// The arms that share a pattern with this one, or else just this one.
pub fn Show.troupe(self, arm: Arm) -> List<Arm> {
  if @act_index(arm) is some(index) { @acts[index].pattern.arms() } else { [arm] }
}

// The pattern that the arm is in, once it has been juggled for a whole period.
pub fn Show.pattern_to_keep(self, arm: Arm) -> Pattern {
  act = @acts[@act_index(arm) else fail Refused { reason: "you aren't in a pattern" }]
  if not act.has_gone_round() {
    fail Refused { reason: "juggle it for a whole period first" }
  }

  act.pattern
}

// The last act has the pattern's arms, and the others are the old ones that have none of them.
spec fn is_begun(pattern: Pattern, before: [Act], after: [Act]) -> Bool {
  after.size > 0
    and (every arm: Arm { after[after.size - 1].has(arm) == pattern.rows.has(arm) })
    and (every act in after[..after.size - 1] {
      any was in before { identical(was, act) }
    })
    and every was in before {
      (any arm, _ in pattern.rows { was.has(arm) }) or any act in after { identical(was, act) }
    }
}

// The act takes the place of any that its arms were in.
fn Show.begin(edit self, take act: Act) {
  proved require act.suits(@sky.places), act.proposal is none
  proved require every arm, _ in act.pattern.rows { @names.has(arm) }
  claim is_begun(old act.pattern, old @acts, @acts) and identical(@acts[@acts.size - 1], old act)

  arms = act.pattern.arms()
  @announce(arms, "New pattern for {@names_in(act.pattern)}: {notation.text(act.pattern)}")
  @announce(arms, act.describe_route())
  @make_way_for(act.pattern)
  @acts.push(act)
}

// Ends any act that the pattern's arms are in.
fn Show.make_way_for(edit self, pattern: Pattern) {
  @acts.retain(act => not act.pattern.rows.any((arm, _) => pattern.rows.has(arm)))
}

// Begins a pattern of the server's own, altered to use the boats that its arms have now.
fn Show.begin_fitted(edit self, pattern: Pattern) {
  proved require every arm, _ in pattern.rows { @names.has(arm) }
  claim is_begun(pattern, old @acts, @acts)

  fitted = arrange.with_boats(pattern, @sky.boats_of(pattern.arms()))
  @begin(Act(fitted, @sky))
}

// Ends the beat, and returns its row of the chart.
pub fn Show.next_beat(edit self) -> List<chart.Cell> {
  // Each flight gets one beat shorter, and ends in its arm, or on the water if that has no player.
  claim every boat, place in old @sky.places {
    match place {
      :flying(f) if f.left > 1 => @sky.places[boat] == :flying(Flight { ..f, left: f.left - 1 })
      :flying(f) => @sky.places[boat] == if @names.has(f.to) { :held(f.to) } else { :afloat }
      else => true
    }
  }

  make_all_throws(@acts, edit @sky)
  row = chart.cells(@sky, @names, @acts)
  advance_all(edit @acts, edit @sky)
  @empty_idle_arms()
  for act in @acts.filter(act => act.has_just_gone_round()) { @seek_applause(act.pattern) }
  row
}
