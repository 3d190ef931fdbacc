// Why an act isn't upset when other arms' boats are moved.
part of act

proof fn is_undisturbed(act: Act, before: [Place], after: [Place]) {
  require before.size == after.size, act.is_left_alone(before, after)
  claim if act.suits(before) { act.suits(after) }
  claim if act.is_done(before) { act.is_done(after) }

  prove committed(after, act.pattern.arms()) == committed(before, act.pattern.arms())
  prove every arm, _ in act.pattern.rows {
    (not act.route.is_on_course(act.pattern, act.age, before, arm)
        or act.route.is_on_course(act.pattern, act.age, after, arm))
      and (not act.route.is_on_course(act.pattern, act.age + 1, a_beat_on(before), arm)
        or act.route.is_on_course(act.pattern, act.age + 1, a_beat_on(after), arm))
  } by {
    route.holds_its_course(act.route, act.pattern, act.age, before, after, arm)
    route.holds_its_course(
      act.route,
      act.pattern,
      act.age + 1,
      a_beat_on(before),
      a_beat_on(after),
      arm,
    )
  }
}

pub proof fn are_undisturbed(acts: [Act], before: [Place], after: [Place]) {
  require before.size == after.size
  claim every act in acts {
    if act.is_left_alone(before, after) {
      (act.suits(after) or not act.suits(before))
        and (act.is_done(after) or not act.is_done(before))
    }
  } by {
    is_undisturbed(act, before, after)
  }
}
