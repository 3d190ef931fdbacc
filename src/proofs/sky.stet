// How the number of boats that are coming to an arm changes.
part of sky

pub proof fn one_beat_more(places: [Place], arm: Arm, beats: Int) {
  claim boats_before(places, arm, beats + 1)
    == boats_before(places, arm, beats) + boats_at(places, arm, beats)
  claim if beats <= 0 { boats_before(places, arm, beats) == 0 }

  if places.size > 0 { one_beat_more(places[..places.size - 1], arm, beats) }
}

proof fn at_most_one(places: [Place], arm: Arm, beats: Int) {
  require every i in 0..places.size {
    every j in 0..i {
      not (places[i].is_away(arm, beats) and places[j].is_away(arm, beats))
    }
  }

  claim boats_at(places, arm, beats) <= 1

  if places.size > 0 { at_most_one(places[..places.size - 1], arm, beats) }
}

// Apart from the boats that it holds, an arm gets at most one on each beat.
pub proof fn one_a_beat(sky: Sky, arm: Arm, beats: Int) {
  require beats >= 1
  decreases beats
  claim boats_before(sky.places, arm, beats) <= boats_at(sky.places, arm, 0) + beats - 1

  one_beat_more(sky.places, arm, beats - 1)
  if beats > 1 {
    at_most_one(sky.places, arm, beats - 1)
    one_a_beat(sky, arm, beats - 1)
  }
}

pub proof fn one_beat_nearer(places: [Place], arm: Arm, beats: Int) {
  claim if beats >= 0 {
    boats_at(a_beat_on(places), arm, beats)
      == boats_at(places, arm, beats + 1) + if beats == 0 { boats_at(places, arm, 0) } else { 0 }
  }

  claim boats_before(a_beat_on(places), arm, beats)
    == if beats > 0 { boats_before(places, arm, beats + 1) } else { 0 }

  if places.size > 0 { one_beat_nearer(places[..places.size - 1], arm, beats) }
}

pub proof fn counts_are_left_alone(before: [Place], after: [Place], arm: Arm, beats: Int) {
  require leaves_alone(before, after, arm)
  claim boats_at(after, arm, beats) == boats_at(before, arm, beats)
  claim boats_before(after, arm, beats) == boats_before(before, arm, beats)

  if before.size > 0 {
    counts_are_left_alone(before[..before.size - 1], after[..after.size - 1], arm, beats)
  }
}
