import random
import ./notation
import ./plain_audience { PlainAudience }
import ./samples { crossed, disguised, some_arms }

fn Audience.cheers(edit self, written: Str) -> Bool {
  @watch(notation.parse(written, Arm { index: 0 }))
}

test "a pattern isn't new for having other arms, another start or more repeats" {
  (first, second) = each(
    ("531", "315"),
    ("531", "Z: 153153"),
    ("3", "A: 33 | B: 33"),
    ("51", "A: 51 | B: 15 | C: 00"),
    ("A: 4B 1 4 | B: 4A 4 1", "C: 4 1 4D | D: 1 4 4C"),
    ("A: 3B | B: 2C | C: 1A", "A: 1C | B: 2A | C: 3B"),
  )
  var audience = Audience()
  expect audience.cheers(first)
  expect not audience.cheers(first) and not audience.cheers(second)
}

test "a pattern is new if its heights, their order or its passes differ" {
  var audience = Audience()
  for written in [
    "3",
    "4",
    "441",
    "423",
    "55500",
    "50505",
    "A: 3B | B: 3A",
    "A: 3B 3 | B: 3A 3",
    "A: 3B | B: 2C | C: 1A",
    "A: 3B | B: 1C | C: 2A",
    "A: 3B | B: 3C | C: 3A",
    "A: 3 | B: 5",
  ] {
    expect audience.cheers(written)
  }

  expect audience.seen_count() == 12
  expect not audience.cheers("0")
}

test "when their memory is full, the passengers forget the oldest pattern" {
  var audience = Audience(2)
  for written in ["1", "2", "3"] { expect audience.cheers(written) }
  expect not audience.cheers("2") and not audience.cheers("3")
  expect audience.cheers("1")
}

test "shapes are written as they were when they were saved" {
  pattern = notation.parse("A: 5B 3 | B: 2 2A | C: 51 | D: 00", Arm { index: 0 })
  expect shapes(pattern) == ["2 2>0 2>1 5>0 3>1", "2 1>0 5>0"]
}

test "the passengers recall what they haven't forgotten, and an audience that remembers it goes on alike" {
  var audience = Audience(3)
  for written in ["1", "2", "3", "4", "1"] { expect audience.cheers(written) }
  expect audience.recall(0, 4) == ["1 3>0", "1 4>0"] and audience.recall(4, 9) == ["1 1>0"]

  memories = Memories { shapes: ["1 1>0", "1 2>0"] + audience.recall(0, 5), learned: 5 }
  var restored = Audience.remembering(memories, 3)
  for written in ["1", "3", "2", "4", "3", "1", "4"] {
    expect restored.cheers(written) == audience.cheers(written)
    expect restored.learned == audience.learned
  }
}

fn expect_same_verdict(edit audience: Audience, edit plain: PlainAudience, pattern: Pattern) {
  cheers = plain.watch(pattern.rows)
  expect audience.is_new(pattern) == cheers
  expect audience.watch(pattern) == cheers
  expect audience.seen_count() == plain.seen_count()
}

test "every small pattern is cheered just when a plain comparison finds it new" {
  var audience = Audience(), plain = PlainAudience()
  sizes = [(1, 1, 7), (1, 2, 7), (1, 3, 7), (1, 4, 7), (2, 1, 5), (2, 2, 5), (3, 1, 4), (4, 1, 3)]
  for (arms, period, heights) in sizes {
    for rows in samples.all_rows(arms, period, heights) {
      pattern = Pattern(rows, period) catch _ { continue }
      expect_same_verdict(edit audience, edit plain, pattern)
    }
  }
}

test "drawn patterns are cheered just when a plain comparison finds them new, whatever the memory" (
  seed: u32,
) {
  var rng = random.new(seed)
  memory = [1, 5, 1000][rng.below(3)]
  var audience = Audience(memory), plain = PlainAudience(memory)
  for _ in 0..100 {
    arms = some_arms(1 + rng.below(4), edit rng)
    pattern = samples.draw(arms, rng.below(5), 1 + rng.below(4), edit rng)
    expect_same_verdict(edit audience, edit plain, pattern)
  }
}

test "the passengers know a large pattern in any disguise, and tell it from one with other passes" (
  seed: u32,
) {
  var rng = random.new(seed), audience = Audience(), plain = PlainAudience()
  arms = some_arms(1 + rng.below(arm_count), edit rng)
  pattern = samples.draw(arms, 1 + rng.below(234), 1 + rng.below(notation.max_period), edit rng)
  expect audience.watch(pattern) and plain.watch(pattern.rows)
  expect not audience.watch(disguised(pattern, edit rng))
  expect_same_verdict(edit audience, edit plain, disguised(crossed(pattern, edit rng), edit rng))
}
