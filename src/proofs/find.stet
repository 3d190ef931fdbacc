// Why a route that `find` returns suits both the pattern and the boats.
part of route

spec fn catch_of(place: Place, arms: [Arm]) -> Catch? {
  match place {
    :held(arm) if arms.has(arm) => Catch { beat: 0, arm }
    :flying(flight) if arms.has(flight.to) => Catch { beat: flight.left, arm: flight.to }
    else => none
  }
}

spec fn catches_of(places: [Place], arms: [Arm]) -> List<Catch> {
  places.filter_map(place => catch_of(place, arms))
}

spec fn catches_from(coming: [Catch], length: Size) -> List<Catch> {
  coming
    .filter(each => each.beat >= length)
    .map(each => Catch { beat: max(each.beat - length, 0), arm: each.arm })
}

spec fn has_catch(catches: [Catch], arm: Arm, beat: Int) -> Bool {
  any each in catches { each.arm == arm and each.beat == beat }
}

proof fn all_are_counted(places: [Place], arms: [Arm]) {
  claim catches_of(places, arms).size
    == places.count(place => place.keeper() is some(arm) and arms.has(arm))

  if places.size > 0 { all_are_counted(places[..places.size - 1], arms) }
}

proof fn early_are_counted(places: [Place], arms: [Arm], arm: Arm, length: Int) {
  require arms.has(arm)
  claim catches_of(places, arms).filter(each => each.beat < length).count(each => each.arm == arm)
    == boats_before(places, arm, length)

  if places.size > 0 {
    early_are_counted(places[..places.size - 1], arms, arm, length)
  }
}

proof fn each_is_counted(places: [Place], arms: [Arm], arm: Arm, beat: Int) {
  require arms.has(arm)
  claim catches_of(places, arms).count(each => each.arm == arm and each.beat == beat)
    == boats_at(places, arm, beat)

  if places.size > 0 { each_is_counted(places[..places.size - 1], arms, arm, beat) }
}

proof fn shifted_are_counted(coming: [Catch], length: Size, arm: Arm, beat: Int) {
  require beat >= length
  claim catches_from(coming, length).count(each => each.arm == arm and each.beat == beat - length)
    == coming.count(each => each.arm == arm and each.beat == beat)

  if coming.size > 0 {
    shifted_are_counted(coming[..coming.size - 1], length, arm, beat)
  }
}

proof fn late_are_counted(
  places: [Place],
  arms: [Arm],
  late: [Catch],
  length: Size,
  arm: Arm,
  beat: Int,
) {
  require late == catches_from(catches_of(places, arms), length), late.all_distinct(each => each)
  require arms.has(arm), beat >= length
  claim boats_at(places, arm, beat) == Int(has_catch(late, arm, beat - length))

  each_is_counted(places, arms, arm, beat)
  shifted_are_counted(catches_of(places, arms), length, arm, beat)
}

// The catches that the pattern awaits are the late ones and the gaps, which the route fills.
spec fn are_gaps(gaps: [Catch], route: Route, pattern: Pattern, late: [Catch]) -> Bool {
  fills_each_once(route.throws, gaps)
    and (every each in late { pattern.awaits(route.phase, each) })
    and (every gap in gaps {
      beyond = gap.beat - route.length
      beyond >= 0
        and pattern.is_in_air(route.phase, gap.arm, route.phase + beyond)
        and not has_catch(late, gap.arm, beyond)
    })
    and every each: Catch {
      if pattern.awaits(route.phase, each) {
        late.has(each) or has_catch(gaps, each.arm, each.beat + route.length)
      }
    }
}

proof fn gaps_lead_in(route: Route, pattern: Pattern, late: [Catch], gaps: [Catch]) {
  require are_gaps(gaps, route, pattern, late)
  require every arm: Arm { route.throws.has(arm) == pattern.rows.has(arm) }
  require every _, row in route.throws { row.size == route.length }
  claim route.leads_into(pattern)
}

proof fn late_are_thrown_for(
  route: Route,
  pattern: Pattern,
  late: [Catch],
  gaps: [Catch],
  arm: Arm,
  beat: Int,
) {
  require are_gaps(gaps, route, pattern, late), beat >= route.length
  claim route.is_thrown_for(pattern, 0, arm, beat) == has_catch(late, arm, beat - route.length)

  if pattern.is_in_air(route.phase, arm, route.phase + beat - route.length) {
    prove pattern.awaits(route.phase, Catch { beat: beat - route.length, arm })
  }
}

proof fn sets_out(
  route: Route,
  pattern: Pattern,
  places: [Place],
  arms: [Arm],
  gaps: [Catch],
  arm: Arm,
) {
  spec length = route.length
  spec early = catches_of(places, arms).filter(each => each.beat < length)
  spec late = catches_from(catches_of(places, arms), length)

  require arms.has(arm), late.all_distinct(each => each), are_gaps(gaps, route, pattern, late)
  require early.count(each => each.arm == arm) + Int(just_threw(places, arm)) <= length
  require every turn: Turn {
    (toss(route.throws, turn).height > 0) == is_last_turn(arms, length, early, turn.arm, turn.beat)
  }

  claim route.is_on_course(pattern, 0, places, arm)

  early_are_counted(places, arms, arm, length)
  prove every turn: Turn {
    if turn.arm == arm and turn.beat >= length {
      boats_at(places, arm, turn.beat) == Int(route.is_thrown_for(pattern, 0, arm, turn.beat))
    }
  } by {
    late_are_counted(places, arms, late, length, arm, turn.beat)
    late_are_thrown_for(route, pattern, late, gaps, arm, turn.beat)
  }
}

proof fn all_come_down(places: [Place], arms: [Arm], length: Int) {
  spec coming = catches_of(places, arms)
  spec early = coming.filter(each => each.beat < length)
  claim every arm in arms { early.count(each => each.arm == arm) <= coming.size }
  claim if length > longest_flight(places) { coming.count(each => each.beat >= length) == 0 }
}
