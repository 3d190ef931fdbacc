// Makes up patterns, for players who want a new one and don't mind which.
import random { Rng }
import ./arm { Arm }
import ./arrange
import ./audience { Audience }
import ./pattern { Pattern, Rows, Slot, Throw, can_repeat, heights_in }

const attempts = 200
const attempts_per_period = 20

// Looks for a pattern that the audience hasn't seen, trying short ones first.
pub fn unseen(arms: [Arm], boats: Size, audience: Audience, edit rng: Rng) -> Pattern? {
  proved require arms.size >= 1, arms.all_distinct(arm => arm)
  claim if result is some(pattern) {
    pattern.heights() == boats * pattern.period
      and every arm: Arm { pattern.rows.has(arm) == arms.has(arm) }
  }

  if boats == 0 { return none }  // Rests are never new, so every attempt would be wasted.
  for attempt in 0..attempts {
    period = 2 + rng.below(2) + attempt / attempts_per_period
    pattern = shuffled(arms, boats, period, edit rng)
    if audience.is_new(pattern) { return pattern }
  }

  none
}

// Shares the boats out evenly, and then has pairs of throws trade the places where they land.
fn shuffled(arms: [Arm], boats: Size, period: Size, edit rng: Rng) -> Pattern {
  proved require arms.size >= 1, arms.all_distinct(arm => arm), period >= 1
  claim every arm: Arm { result.rows.has(arm) == arms.has(arm) }
  claim result.heights() == boats * result.period

  var rows = shared_out(arms, boats, period)
  ceiling = boats.ceil_div(arms.size) + period
  for _ in 0..4 * arms.size * period {
    invariant can_repeat(rows, period) and heights_in(rows) == boats * period

    one = arms[rng.below(arms.size)]
    other = arms[rng.below(arms.size)]
    slot = Slot { arm: one, beat: rng.below(period) }
    arrange.trade(edit rows, period, slot, other, rng.below(period), ceiling)
  }

  arrange.finish(rows, period)
}

fn shared_out(arms: [Arm], boats: Size, period: Size) -> Rows {
  proved require arms.size >= 1, arms.all_distinct(arm => arm), period >= 1
  claim can_repeat(result, period) and heights_in(result) == boats * period
  claim every arm: Arm { result.has(arm) == arms.has(arm) }

  var rows = Rows(), left = boats
  for index, arm in arms {
    invariant every each: Arm { rows.has(each) == arms[..index].has(each) }
    invariant can_repeat(rows, period) and heights_in(rows) == (boats - left) * period
    invariant left >= 0 and (index < arms.size or left == 0)

    spec before = rows
    height = left.ceil_div(arms.size - index)
    row = List.filled(period, Throw { height, to: arm })
    prove row.sum(throw => throw.height) == height * period
    rows[arm] = row
    proof arrange.with_steady_row(before, rows, period, arm, height)
    left -= height
  }

  rows
}
