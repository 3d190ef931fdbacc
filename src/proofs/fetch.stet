// Why fetching leaves no arm with more than its share of the fleet.
part of fetch

proof fn one_is_below_its_share(places: [Place], arms: [Arm]) {
  require arms.all_distinct(arm => arm)
  claim committed(places, arms) >= even_share * arms.size
    or any arm in arms { committed(places, [arm]) < even_share }

  if arms.size > 0 {
    one_is_below_its_share(places, arms[..arms.size - 1])
    one_arm_more(places, arms)
  }
}

proof fn one_arm_more(places: [Place], arms: [Arm]) {
  require arms.size > 0, arms.all_distinct(arm => arm)
  claim committed(places, arms)
    == committed(places, arms[..arms.size - 1]) + committed(places, [arms[arms.size - 1]])

  if places.size > 0 { one_arm_more(places[..places.size - 1], arms) }
}
