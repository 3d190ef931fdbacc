// Fetching from the water the boats that a pattern is short of.
part of show

// Whether the arms are short of boats for the pattern, and it's within their share of the fleet.
fn Show.may_fetch_for(self, pattern: Pattern) -> Bool {
  arms = pattern.arms()
  @sky.boats_of(arms) < pattern.boats() <= scoop_quota * arms.size
}

// Refuses the pattern unless it can begin now with exactly its boats. The water may have too few.
fn Show.boats_to_fetch(self, pattern: Pattern) -> Int {
  (used, committed) = (pattern.boats(), @sky.boats_of(pattern.arms()))
  if used != committed and not @may_fetch_for(pattern) { fail wrong_count(used, committed) }
  (missing, afloat) = (used - committed, @sky.afloat_count())
  if missing > afloat { fail water_is_short(missing, afloat) }
  missing
}

fn water_is_short(missing: Int, afloat: Int) -> Refused {
  needed = missing.with_noun("more boat", "more boats")
  left: Text = if afloat == 0 { "none" } else { "only {afloat}" }
  Refused { reason: "that pattern needs {needed}, and the water has {left}" }
}

// The arms' old act ends before they get any boat, so it isn't altered to fit.
fn Show.fetch_and_begin(edit self, pattern: Pattern, missing: Int) {
  proved require every arm, _ in pattern.rows { @names.has(arm) }
  proved require missing == pattern.boats() - @sky.boats_of(pattern.arms())
  proved require missing == 0 or (@may_fetch_for(pattern) and missing <= @sky.afloat_count())
  claim Act.new never failed
  claim is_begun(pattern, old @acts, @acts) and @has_fetched_and_begun(pattern, old @sky.places)

  arms = pattern.arms()
  _ = take_upset(edit @acts, arms)
  spec before = @sky.places
  shares = fetch.hand_out(edit @sky, arms, missing)
  prove every act in @acts { act.is_left_alone(before, @sky.places) }
  proof are_undisturbed(@acts, before, @sky.places)
  if missing > 0 {
    @announce(arms, "Fetched from the water: {@describe_shares(arms, shares)}.")
  }

  @begin(Act(pattern, @sky) catch _ { panic("the missing boats were fetched") })
}

// The pattern is running, and the only boats that moved are those that it was short of.
spec fn Show.has_fetched_and_begun(self, pattern: Pattern, before: [Place]) -> Bool {
  arms = pattern.arms()
  is_fetched(before, @sky.places, arms, pattern.boats() - boats_among(before, arms))
    and stops_at_nine(before, @sky.places, arms)
    and any act in @acts { identical(act.pattern, pattern) and act.proposal is none }
}

fn Show.describe_shares(self, arms: [Arm], shares: [Int]) -> Text {
  var parts = List<Text>()
  for index, arm in arms {
    if shares[index] > 0 { parts.push("{boats(shares[index])} for {@name(arm)}") }
  }

  parts.join(", ")
}
