import random
import ./arm { arm_count }
import ./pattern { Rows }
import ./plain_audience
import ./samples { crossed, disguised, some_arms }

fn pattern_of(written: Str) -> Pattern { notation.parse(written, all_arms[0]) }

// Returns the reason for refusing the pattern, or else "kept".
fn Book.try_keep(edit self, title: Str, pattern: Pattern) -> Text {
  @keep(samples.name(title), "ann", pattern) catch e { return e.reason }
  "kept"
}

test "an entry is found in any case, with its arms relettered from A" {
  var book = Book()
  book.keep("Ferry", "bob", pattern_of("X: 2 2D | D: 5X 3"))
  entry = book.find("fERRY")
  expect entry.title == "Ferry" and entry.keeper == "bob"
  expect notation.text(entry.pattern) == "A: 5B 3 | B: 2 2A"
  expect book.find("Wave") fails Refused { reason: "the book has no Wave" }
}

test "a pattern is the same with other arms, more repeats, or another start for each group" {
  (first, second) = each(
    ("531", "Z: 315315"),
    ("0", "000"),
    ("A: 51 | B: 42", "A: 24 | B: 51"),
    ("A: 3 | B: 0", "A: 00 | C: 33"),
    ("A: 5B 3 | B: 2 2A | C: 51", "A: 51 | B: 2C 2 | C: 3 5B"),
  )
  var book = Book()
  expect book.try_keep("Wave", pattern_of(first)) == "kept"
  expect book.try_keep("Ripple", pattern_of(second)) == "that pattern is in the book as Wave"
}

test "old patterns side by side, or beside an arm that rests, are another entry" {
  var book = Book()
  for index, written in [
    "3",
    "5",
    "0",
    "A: 0 | B: 0",
    "A: 3 | B: 0",
    "A: 3 | B: 3",
    "A: 3 | B: 5",
    "A: 3 | B: 3 | C: 5",
    "A: 3 | B: 5 | C: 5",
  ] {
    expect book.try_keep("t{index}", pattern_of(written)) == "kept"
  }
}

test "the book holds 500, and being full is its last reason to refuse" {
  var book = Book()
  for index in 0..500 {
    written = "A: ({index / 25}) | B: ({50 + index % 25})"
    expect book.try_keep("t{index}", pattern_of(written)) == "kept"
  }

  expect book.try_keep("T7", pattern_of("A: 0 | B: (53)")) == "that title is taken"
  expect book.try_keep("new", pattern_of("A: 0 | B: (53)")) == "that pattern is in the book as t3"
  expect book.try_keep("new", pattern_of("3")) == "the book is full"
  _ = book.erase("t7", "ann")
  expect book.try_keep("new", pattern_of("3")) == "kept"
}

test "only the keeper's name erases an entry, which frees its title and its pattern" {
  var book = Book()
  book.keep("Wave", "Bob", pattern_of("531"))
  expect book.erase("wave", each("ann", "bobo")) fails Refused { reason: "only Bob can erase Wave" }
  expect book.erase("wave", "bOB") == "Wave"
  expect book.erase("wave", "bob") fails Refused { reason: "the book has no wave" }
  expect book.try_keep("Wave", pattern_of("531")) == "kept"
}

// Returns the pattern that the troupe would be dealt, or else the reason for refusing.
fn Book.try_deal(self, title: Str, troupe: Str, named: Str) -> Text {
  (arms, order) = (arms_in(troupe), arms_in(named))
  notation.text(@find(title).deal(arms, order) catch e { return e.reason })
}

fn arms_in(letters: Str) -> List<Arm> { letters.bytes.map(letter => all_arms[letter - 'A']) }

test "rows are dealt in alphabetical order, or to each arm as it's named" {
  var book = Book()
  book.keep("Ring", "ann", pattern_of("A: 1B | B: 2C | C: 3A"))
  expect book.try_deal("ring", "DKZ", "") == "D: 1K | K: 2Z | Z: 3D"
  expect book.try_deal("ring", "DKZ", "KZD") == "D: 3K | K: 1Z | Z: 2D"
  expect book.try_deal("ring", "DK", each("", "DK", "DKZ", "DD")) == "Ring is for 3 arms, not 2"
  expect book.try_deal("ring", "DKZ", each("D", "DK", "DKK", "DKA", "DKZD", "DKZA"))
    == "name each arm of your pattern once"
}

test "what's kept comes back throw for throw, whichever arms perform it" (seed: u32) {
  var rng = random.new(seed), book = Book()
  keepers = some_arms(1 + rng.below(arm_count), edit rng).sorted()
  kept = samples.draw(keepers, rng.below(235), 1 + rng.below(notation.max_period), edit rng)
  book.keep("Ferry", "ann", kept)

  named = some_arms(keepers.size, edit rng)
  dealt = book.find("Ferry").deal(named.sorted(), named)
  expect dealt.arms() == named.sorted() and dealt.period == kept.period
  for index, arm in named {
    for beat, throw in dealt.rows[arm] {
      was = kept.rows[keepers[index]][beat]
      expect throw.height == was.height and named.find(throw.to) == keepers.find(was.to)
    }
  }
}

// `plain` has the rows of each entry, whose title is its position.
fn expect_same_verdict(edit book: Book, edit plain: List<Rows>, pattern: Pattern) {
  verdict = book.try_keep("{plain.size}", pattern)
  if plain.find_where(rows => plain_audience.is_same_entry(rows, pattern.rows)) is some(title) {
    expect verdict == "that pattern is in the book as {title}"
  } else {
    expect verdict == "kept"
    plain.push(pattern.rows)
  }
}

test "every small pattern is kept just when a plain comparison finds it new" {
  var book = Book(), plain = List<Rows>()
  for (arms, period, heights) in [
    (1, 1, 5),
    (1, 3, 5),
    (2, 1, 5),
    (2, 2, 4),
    (3, 1, 4),
    (4, 1, 3),
  ] {
    for rows in samples.all_rows(arms, period, heights) {
      expect_same_verdict(edit book, edit plain, Pattern(rows, period) catch _ { continue })
    }
  }
}

test "drawn patterns are kept just when a plain comparison finds them new" (seed: u32) {
  var rng = random.new(seed), book = Book(), plain = List<Rows>()
  for _ in 0..60 {
    arms = some_arms(1 + rng.below(4), edit rng)
    pattern = samples.draw(arms, rng.below(4), 1 + rng.below(4), edit rng)
    expect_same_verdict(edit book, edit plain, pattern)
  }
}

test "the book knows a large pattern in any disguise, and tells it from one with other passes" (
  seed: u32,
) {
  var rng = random.new(seed), book = Book(), plain = List<Rows>()
  arms = some_arms(1 + rng.below(arm_count), edit rng)
  pattern = samples.draw(arms, rng.below(235), 1 + rng.below(notation.max_period), edit rng)
  expect_same_verdict(edit book, edit plain, pattern)
  expect book.try_keep("again", disguised(pattern, edit rng)) == "that pattern is in the book as 0"
  expect_same_verdict(edit book, edit plain, disguised(crossed(pattern, edit rng), edit rng))
}

test "the contents are in order whatever the case, and mark what has just the reader's arms and boats" {
  var book = Book()
  expect book.contents(none) == "The book is empty."
  for (title, written) in [("b", "1"), ("Cc", "A: 1 | B: 0"), ("c", "2"), ("A", "0"), ("9", "20")] {
    expect book.try_keep(title, pattern_of(written)) == "kept"
  }

  expect book.contents(Cast { arms: 1, boats: 1 }).lines() == [
    "9: 1 arm, 1 boat, kept by ann (fits)",
    "A: 1 arm, 0 boats, kept by ann",
    "b: 1 arm, 1 boat, kept by ann (fits)",
    "c: 1 arm, 2 boats, kept by ann",
    "Cc: 2 arms, 1 boat, kept by ann",
  ]
}
