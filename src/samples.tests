// Makes patterns for other modules' tests.
import random { Rng }
import ./arm { Arm }
import ./command { max_height }
import ./pattern { Pattern, Rows, Throw }

// A pattern such as a player might type, which is far more lopsided than the kraken's inventions.
// It begins as rests. Each boat raises some throw by a period, and then throws trade landings.
pub fn draw(arms: [Arm], boats: Size, period: Size, edit rng: Rng) -> Pattern {
  var rows = Rows()
  for arm in arms {
    rows[arm] = List.filled(period, Throw { height: 0, to: arm })
  }

  for _ in 0..boats {
    rows[arms[rng.below(arms.size)]][rng.below(period)].height += period
  }

  for _ in 0..rng.below(4 * arms.size * period) {
    (one, other) = (arms[rng.below(arms.size)], arms[rng.below(arms.size)])
    (beat, delay) = (rng.below(period), rng.below(period))
    (first, second) = (rows[one][beat], rows[other][(beat + delay) % period])
    (raised, lowered) = (second.height + delay, first.height - delay)
    if Int(second.to != one) <= raised <= max_height and lowered >= Int(first.to != other) {
      rows[one][beat] = Throw { height: raised, to: second.to }
      rows[other][(beat + delay) % period] = Throw { height: lowered, to: first.to }
    }
  }

  Pattern(rows, period) catch fault { panic("drew a pattern with the fault {fault}") }
}

// Every way to fill in these rows with heights below `heights`, whether or not it can repeat.
pub fn all_rows(arms: Int, period: Int, heights: Int) -> List<Rows> {
  choices = heights * arms
  List.filled_by(choices.pow(arms * period), number => {
    var rows = Rows(), rest = number
    for index in 0..arms * period {
      throw = Throw { height: rest % heights, to: Arm { index: rest % choices / heights } }
      rows.get_or_insert(Arm { index: index / period }, []).push(throw)
      rest /= choices
    }

    rows
  })
}
