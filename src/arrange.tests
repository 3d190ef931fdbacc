import random
import ./arm { all_arms }
import ./notation { parse, text }
import ./samples { a, b, c }

expect text(with_boats(parse("3", a), 4)) == "4"
expect text(with_boats(parse("42", a), 4)) == "4"
expect text(with_boats(parse("531", a), 4)) == "5 3 4"
expect text(with_boats(parse("534", a), 0)) == "0"
expect text(with_boats(parse("A: 1B | B: 1A", a), 1)) == "A: 1B 0 | B: 0 1A"

expect text(with_arm(parse("3", a), a, b, 3)) == "A: 3B | B: 3A"
expect text(with_arm(parse("531", a), a, b, 3)) == "A: 5B 3 1 | B: 3 3 3A"
expect text(with_arm(parse("0", a), a, b, 2)) == "A: 1B | B: 2A"
expect text(without_arm(parse("A: 3B | B: 3C | C: 3A", a), b)) == "A: 3C | C: 3A"

test "when a newcomer leaves, the pattern is as it was" {
  before = parse(each("3", "531", "A: 4B 1 4 | B: 4A 4 1", "A: 1B 0 | B: 0 1A", "7131"), a)
  expect without_arm(with_arm(before, a, c, each(1..10)), c).rows == before.rows
}

type Few = Int where 0 <= it <= 4
type Count = Int where 0 <= it <= 234
type Change = boats(Count) | arm(Few, host: Few, height: Few)

// Each function panics if what it makes can't repeat.
test "any changes leave a sound pattern with the right arms and boats" (changes: List<Change>) {
  var pattern = parse(each("3", "531", "A: 4B 1 4 | B: 4A 4 1", "90501"), a)
  for change in changes {
    var arms = pattern.arms()
    match change {
      :boats(count) => {
        pattern = with_boats(pattern, count)
        expect pattern.boats() == count
      }
      :arm(index, host, height) => {
        moved = all_arms[index]
        if not arms.has(moved) {
          pattern = with_arm(pattern, arms[host % arms.size], moved, height + 1)
          arms.push(moved)
        } else if arms.size > 1 {
          pattern = without_arm(pattern, moved)
          arms.retain(other => other != moved)
        }
      }
    }

    expect pattern.arms() == arms.sorted()
  }
}

test "a pattern of any size has the right arms and boats after each kind of change" (seed: u32) {
  var rng = random.new(seed), arms = copy all_arms
  rng.shuffle(edit arms)
  newcomer = arms.pop() else panic("there are arms")
  arms.truncate(1 + rng.below(arms.size))
  boats = rng.below([4, 235][rng.below(2)])
  before = samples.draw(arms, boats, 1 + rng.below(notation.max_period), edit rng)

  joined = with_arm(before, arms[0], newcomer, 1 + rng.below(234))
  expect joined.arms() == (arms + [newcomer]).sorted()

  leaver = arms[rng.below(arms.size)]
  left = without_arm(joined, leaver)
  expect left.arms() == joined.arms().filter(arm => arm != leaver)

  for pattern in [before, left] {
    count = rng.below([4, 235][rng.below(2)])
    fitted = with_boats(pattern, count)
    expect fitted.arms() == pattern.arms() and fitted.boats() == count
  }
}
