// Fetching from the water the boats that a pattern is short of.
part of show

fn Show.check_water_has(self, missing: Int) {
  if missing == 0 { return }
  afloat = @sky.afloat_count()
  if missing <= afloat { return }
  needed = missing.with_noun("more boat", "more boats")
  left: Text = if afloat == 0 { "none" } else { "only {afloat}" }
  fail Refused { reason: "that pattern needs {needed}, and the water has {left}" }
}

fn Show.fetch_and_begin(edit self, pattern: Pattern, missing: Int) {
  proved require every arm, _ in pattern.rows { @names.has(arm) }
  spec used = committed(old @sky.places, pattern.arms()) + missing
  proved require pattern.heights() == used * pattern.period
  proved require 0 <= missing <= @sky.afloat_count()
  proved require missing == 0 or used <= even_share * pattern.arms().size
  claim is_begun(pattern, old @acts, @acts) and @has_fetched_and_begun(pattern, old @sky.places)

  if missing > 0 {
    // The old act ends first, since an act has exactly its boats for as long as it runs.
    @make_way_for(pattern)
    arms = pattern.arms()
    spec before = @sky.places
    shares = fetch.hand_out(edit @sky, arms, missing)
    prove every act in @acts { act.is_left_alone(before, @sky.places) }
    proof are_undisturbed(@acts, before, @sky.places)
    @announce(arms, "Fetched from the water: {@describe_shares(arms, shares)}.")
  }

  @begin(Act(pattern, @sky))
}

// The pattern is running, and the only boats that moved are those that it was short of.
spec fn Show.has_fetched_and_begun(self, pattern: Pattern, before: [Place]) -> Bool {
  arms = pattern.arms()
  is_fetched(before, @sky.places, arms, pattern.boats() - committed(before, arms))
    and stops_at_even_share(before, @sky.places, arms)
    and any act in @acts { identical(act.pattern, pattern) and act.proposal is none }
}

fn Show.describe_shares(self, arms: [Arm], shares: [Int]) -> Text {
  var parts = List<Text>()
  for index, arm in arms {
    if shares[index] > 0 { parts.push("{boats(shares[index])} for {@name(arm)}") }
  }

  parts.join(", ")
}
