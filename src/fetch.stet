// Shares out the boats that are fetched from the water for a pattern.
import ./arm { Arm }
import ./sky { Place, Sky, committed, even_share, leaves_alone }

part proofs/fetch

// Gives each boat to the arm that then has the fewest, held or due, or to the first on a tie.
// Returns the number that each arm got.
pub fn hand_out(edit sky: Sky, arms: [Arm], count: Int) -> List<Int> {
  proved require arms.all_distinct(arm => arm), 0 <= count <= sky.afloat_count()
  proved require count == 0 or sky.boats_of(arms) + count <= even_share * arms.size
  claim is_fetched(old sky.places, sky.places, arms, count)
  claim are_shares(old sky.places, sky.places, arms, result)
  claim is_fair(sky.places, arms, result)
  claim stops_at_even_share(old sky.places, sky.places, arms)
  claim every other: Arm {
    arms.has(other) or leaves_alone(old sky.places, sky.places, other)
  }

  var shares = List.filled(arms.size, 0)
  for done in 0..count {
    invariant is_fetched(old sky.places, sky.places, arms, done)
    invariant are_shares(old sky.places, sky.places, arms, shares)
    invariant is_fair(sky.places, arms, shares)
    invariant stops_at_even_share(old sky.places, sky.places, arms)

    poorest = find_poorest(sky, arms)
    _ = sky.scoop(arms[poorest]) else panic("the water has too few boats")
    shares[poorest] += 1
  }

  shares
}

fn find_poorest(sky: Sky, arms: [Arm]) -> Int {
  proved require arms.all_distinct(arm => arm)
  claim 0 <= result < arms.size and every at, arm in arms {
    committed(sky.places, [arms[result]]) + Int(at < result) <= committed(sky.places, [arm])
  }

  claim committed(sky.places, arms) >= even_share * arms.size
    or committed(sky.places, [arms[result]]) < even_share

  proof one_is_below_its_share(sky.places, arms)
  arms.find_min_by(arm => sky.boats_of([arm])) else panic("there's no arm to fetch for")
}

// Just this many boats went from the water to these arms, and no other boat moved.
pub spec fn is_fetched(before: [Place], after: [Place], arms: [Arm], count: Int) -> Bool {
  after.size == before.size
    and committed(after, arms) == committed(before, arms) + count
    and every boat, place in before {
      after[boat] == place or (place == :afloat and after[boat] is :held(arm) and arms.has(arm))
    }
}

spec fn are_shares(before: [Place], after: [Place], arms: [Arm], shares: [Int]) -> Bool {
  shares.size == arms.size and every at, arm in arms {
    shares[at] >= 0 and committed(after, [arm]) == committed(before, [arm]) + shares[at]
  }
}

// An arm that got a boat ends up with no more than an earlier arm, or one more than a later one.
spec fn is_fair(after: [Place], arms: [Arm], shares: [Int]) -> Bool {
  shares.size == arms.size and every i, one in arms {
    every j, other in arms {
      shares[i] == 0 or committed(after, [one]) <= committed(after, [other]) + Int(i < j)
    }
  }
}

// No arm has gained a boat and ended up with more than its even share.
pub spec fn stops_at_even_share(before: [Place], after: [Place], arms: [Arm]) -> Bool {
  every arm in arms {
    committed(after, [arm]) <= max(committed(before, [arm]), even_share)
  }
}
