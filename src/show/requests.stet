// The patterns that players ask for. A lone arm's begins at once, and a troupe's once all agree.
part of show

// Begins the pattern, or puts it to the others if the arm is in a troupe.
pub fn Show.juggle(edit self, arm: Arm, pattern: Pattern) {
  require @names.has(arm)

  claim if fails { identical(self, old self) }

  // What's begun or proposed is the pattern that was asked for, and is never altered to fit.
  claim if succeeds {
    uses_its_boats(pattern, @sky.places) and @has_begun_or_proposed(pattern)
  }

  @begin_or_propose(arm, pattern, may_fetch: false)
}

// Like `juggle`, but the boats that the arms are short of are fetched as the pattern begins.
pub fn Show.perform(edit self, arm: Arm, pattern: Pattern) {
  require @names.has(arm)

  spec arms = pattern.arms()
  spec missing = pattern.boats() - committed((old @sky).places, arms)
  claim succeeds
    == (arms == (old self).troupe(arm)
      and (missing == 0
        or (missing > 0
          and pattern.boats() <= even_share * arms.size
          and (arms.size > 1 or missing <= (old @sky).afloat_count()))))
  claim if fails { identical(self, old self) }

  // A proposal moves no boat.
  claim if succeeds and arms.size > 1 {
    identical(@sky, old @sky) and any act in @acts {
      act.proposal is some(proposal) and identical(proposal.pattern, pattern)
    }
  }

  claim if succeeds and arms.size == 1 { @has_fetched_and_begun(pattern, old @sky.places) }

  @begin_or_propose(arm, pattern, may_fetch: true)
}

pub fn Show.surprise(edit self, arm: Arm, edit rng: Rng) {
  troupe = @troupe(arm)
  count = @sky.boats_of(troupe)
  pattern = invent.unseen(troupe, count, @audience, edit rng)
    else fail Refused { reason: "the kraken can't think of anything new with {boats(count)}" }
  @juggle(arm, pattern)
}

fn Show.begin_or_propose(edit self, arm: Arm, pattern: Pattern, may_fetch: Bool) {
  proved require @names.has(arm)
  claim every each: Arm { is_in(@acts, each) or not is_in(old @acts, each) }
  claim has_no_new_partners(old @acts, @acts)
  claim may_fetch or identical(@sky, old @sky)
  claim if succeeds { @has_begun_or_proposed(pattern) }

  troupe = @troupe(arm)
  if pattern.arms() != troupe {
    rows = troupe.map(each => "{each}").join(" and ")
    fail Refused { reason: "the pattern needs a row for {rows}, and for no arm that hasn't joined" }
  }

  missing = @missing_boats(pattern, troupe, may_fetch)
  if troupe.size > 1 { return @propose(arm, pattern) }
  @check_water_has(missing)
  @fetch_and_begin(pattern, missing)
}

spec fn Show.has_begun_or_proposed(self, pattern: Pattern) -> Bool {
  any act in @acts {
    identical(act.pattern, pattern)
      or (act.proposal is some(proposal) and identical(proposal.pattern, pattern))
  }
}

fn Show.propose(edit self, arm: Arm, pattern: Pattern) {
  proved require pattern.arms() == @troupe(arm)

  troupe = @troupe(arm)
  index = @act_index(arm) else panic("a troupe has an act")
  @acts[index].proposal = Proposal { pattern, waiting_for: troupe.filter(each => each != arm) }
  @announce(troupe, "{@name(arm)} proposes {notation.text(pattern)} - partners, type `agree`.")
}

pub fn Show.agree(edit self, arm: Arm) {
  claim if fails { identical(self, old self) }

  // Boats move only for a standing proposal that was waiting for nobody else, and which then
  // begins.
  claim identical(@sky, old @sky) or any act in old @acts {
    act.has(arm)
      and act.proposal is some(proposal)
      and (every each in proposal.waiting_for { each == arm })
      and @has_fetched_and_begun(proposal.pattern, old @sky.places)
  }

  unasked = Refused { reason: "no proposal is waiting for you" }
  index = @act_index(arm) else fail unasked
  Proposal { pattern, waiting_for } = copy @acts[index].proposal else fail unasked
  if not waiting_for.has(arm) { fail unasked }

  others = waiting_for.filter(each => each != arm)
  is_last = others.is_empty()

  // A proposal that was made by `juggle` has its boats already, and would lapse if it lost one.
  missing = if is_last { @missing_boats(pattern, pattern.arms(), may_fetch: true) } else { 0 }
  @check_water_has(missing)
  @acts[index].proposal = Proposal { pattern, waiting_for: others }
  @announce(@troupe(arm), "{@name(arm)} agrees.")
  if is_last { @fetch_and_begin(pattern, missing) }
}

// The one judge of whether a pattern uses the right number of boats. Returns how many have to be
// fetched for it, whether or not the water has them.
fn Show.missing_boats(self, pattern: Pattern, arms: [Arm], may_fetch: Bool) -> Int {
  proved require arms == pattern.arms()
  claim may_fetch or succeeds == uses_its_boats(pattern, @sky.places)

  (used, had) = (pattern.boats(), @sky.boats_of(arms))
  if used == had { return 0 }
  if may_fetch and had < used <= even_share * arms.size { return used - had }
  fail Refused { reason: "that pattern uses {boats(used)}, not the {had} committed to it" }
}
