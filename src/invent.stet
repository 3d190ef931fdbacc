// Makes up patterns, for players who want a new one and don't mind which.
import random { Rng }
import ./arm { Arm }
import ./arrange
import ./audience { Audience }
import ./pattern { Pattern, Rows, Throw }

const attempts = 200
const attempts_per_period = 20

// Looks for a pattern that the audience hasn't seen, trying short ones first.
pub fn unseen(arms: [Arm], boats: Size, audience: Audience, edit rng: Rng) -> Pattern? {
  require not arms.is_empty()

  if boats == 0 { return none }  // Rests are never new, so every attempt would be wasted.
  for attempt in 0..attempts {
    period = 2 + rng.below(2) + attempt / attempts_per_period
    pattern = shuffled(arms, boats, period, edit rng)
    if audience.is_new(pattern) { return pattern }
  }

  none
}

// Shares the boats out evenly, and then has pairs of throws trade the places where they land.
fn shuffled(arms: [Arm], boats: Size, period: Size, edit rng: Rng) -> Pattern {
  var rows = Rows()
  for index, arm in arms {
    height = boats / arms.size + Int(index < boats % arms.size)
    rows[arm] = List.filled(period, Throw { height, to: arm })
  }

  ceiling = boats.ceil_div(arms.size) + period
  for _ in 0..4 * arms.size * period {
    one = arms[rng.below(arms.size)]
    other = arms[rng.below(arms.size)]
    beat = rng.below(period)
    delay = rng.below(period)
    later = (beat + delay) % period
    first = rows[one][beat]
    second = rows[other][later]
    raised = second.height + delay
    lowered = first.height - delay
    is_possible = raised >= Int(second.to != one) and lowered >= Int(first.to != other)
    if is_possible and raised <= ceiling {
      rows[one][beat] = Throw { height: raised, to: second.to }
      rows[other][later] = Throw { height: lowered, to: first.to }
    }
  }

  arrange.finish(rows, period)
}
