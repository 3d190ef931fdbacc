import ./notation

fn Audience.cheers(edit self, written: Str) -> Bool {
  @watch(notation.parse(written, Arm { index: 0 }))
}

test "a pattern isn't new for having other arms, another start or more repeats" {
  (first, second) = each(
    ("531", "315"),
    ("531", "Z: 153153"),
    ("3", "A: 33 | B: 33"),
    ("51", "A: 51 | B: 15 | C: 00"),
    ("A: 4B 1 4 | B: 4A 4 1", "C: 4 1 4D | D: 1 4 4C"),
    ("A: 3B | B: 2C | C: 1A", "A: 1C | B: 2A | C: 3B"),
  )
  var audience = Audience()
  expect audience.cheers(first)
  expect not audience.cheers(first) and not audience.cheers(second)
}

test "a pattern is new if its heights, their order or its passes differ" {
  var audience = Audience()
  for written in [
    "3",
    "4",
    "441",
    "423",
    "55500",
    "50505",
    "A: 3B | B: 3A",
    "A: 3B 3 | B: 3A 3",
    "A: 3B | B: 2C | C: 1A",
    "A: 3B | B: 1C | C: 2A",
    "A: 3B | B: 3C | C: 3A",
    "A: 3 | B: 5",
  ] {
    expect audience.cheers(written)
  }

  expect audience.seen_count() == 12
  expect not audience.cheers("0")
}

test "when their memory is full, they forget the oldest pattern" {
  var audience = Audience(2)
  for written in ["1", "2", "3"] { expect audience.cheers(written) }
  expect not audience.cheers("2") and not audience.cheers("3")
  expect audience.cheers("1")
}
