// Why fetching leaves no arm with more than its share of the fleet.
part of fetch

proof fn boats_add_up(places: [Place], arms: [Arm]) {
  require arms.all_distinct(arm => arm)
  claim boats_among(places, arms) >= 9 * arms.size
    or any arm in arms { boats_with(places, arm) < 9 }

  if arms.size > 0 {
    boats_add_up(places, arms[..arms.size - 1])
    one_arm_more(places, arms)
  }
}

proof fn one_arm_more(places: [Place], arms: [Arm]) {
  require arms.size > 0, arms.all_distinct(arm => arm)
  claim boats_among(places, arms)
    == boats_among(places, arms[..arms.size - 1]) + boats_with(places, arms[arms.size - 1])

  if places.size > 0 { one_arm_more(places[..places.size - 1], arms) }
}
