// Makes arms, names, skies and patterns for other modules' tests.
import random { Rng }
import ./arm { Arm, all_arms, arm_count }
import ./command { Name, max_height }
import ./pattern { Pattern, Rows, Throw }
import ./sky { Sky }

pub const a = Arm { index: 0 }
pub const b = Arm { index: 1 }
pub const c = Arm { index: 2 }

// A player's name, or a title.
pub fn name(text: Str) -> Name { Name.of(text) else panic("{text} isn't a name") }

// The first arms hold this many boats each.
pub fn sky_with(held: [Int]) -> Sky {
  var sky = Sky()
  for index, count in held {
    for _ in 0..count { _ = sky.scoop(all_arms[index]) }
  }

  sky
}

// A pattern such as a player might type, which is far more lopsided than the kraken's inventions.
// It begins as rests. Each boat raises some throw by a period, and then throws trade landings.
pub fn draw(arms: [Arm], boats: Size, period: Size, edit rng: Rng) -> Pattern {
  var rows = Rows()
  for arm in arms {
    rows[arm] = List.filled(period, Throw { height: 0, to: arm })
  }

  for _ in 0..boats {
    rows[arms[rng.below(arms.size)]][rng.below(period)].height += period
  }

  for _ in 0..rng.below(4 * arms.size * period) {
    (one, other) = (arms[rng.below(arms.size)], arms[rng.below(arms.size)])
    (beat, delay) = (rng.below(period), rng.below(period))
    (first, second) = (rows[one][beat], rows[other][(beat + delay) % period])
    (raised, lowered) = (second.height + delay, first.height - delay)
    if Int(second.to != one) <= raised <= max_height and lowered >= Int(first.to != other) {
      rows[one][beat] = Throw { height: raised, to: second.to }
      rows[other][(beat + delay) % period] = Throw { height: lowered, to: first.to }
    }
  }

  Pattern(rows, period) catch fault { panic("drew a pattern with the fault {fault}") }
}

// Every way to fill in these rows with heights below `heights`, whether or not it can repeat.
pub fn all_rows(arms: Int, period: Int, heights: Int) -> List<Rows> {
  choices = heights * arms
  List.filled_by(choices.pow(arms * period), number => {
    var rows = Rows(), rest = number
    for index in 0..arms * period {
      throw = Throw { height: rest % heights, to: Arm { index: rest % choices / heights } }
      rows.get_or_insert(Arm { index: index / period }, []).push(throw)
      rest /= choices
    }

    rows
  })
}

pub fn some_arms(count: Int, edit rng: Rng) -> List<Arm> {
  var arms = copy all_arms
  rng.shuffle(edit arms)
  arms.truncate(count)
  arms
}

// The same throws, by other arms, from another beat, and perhaps written out twice.
pub fn disguised(pattern: Pattern, edit rng: Rng) -> Pattern {
  names = some_arms(arm_count, edit rng)
  (start, period) = (rng.below(pattern.period), pattern.period * (1 + rng.below(2)))
  var rows = Rows()
  for arm, row in pattern.rows {
    rows[names[arm.index]] = List.filled_by(period, beat => {
      throw = row[(start + beat) % row.size]
      Throw { ..throw, to: names[throw.to.index] }
    })
  }

  Pattern(rows, period) catch fault { panic("a disguise has the fault {fault}") }
}

// The same heights, but two throws that land on one beat of the period trade receivers.
pub fn crossed(pattern: Pattern, edit rng: Rng) -> Pattern {
  var rows = copy pattern.rows
  arms = pattern.arms()
  (one, beat) = (arms[rng.below(arms.size)], rng.below(pattern.period))
  first = rows[one][beat]
  for other, row in pattern.rows {
    for at, second in row {
      lands_alike = (at + second.height - beat - first.height) % pattern.period == 0
      if lands_alike and first.to != second.to and first.height > 0 and second.height > 0 {
        rows[one][beat].to = second.to
        rows[other][at].to = first.to
        return Pattern(rows, pattern.period) catch fault { panic("a trade has the fault {fault}") }
      }
    }
  }

  pattern
}
