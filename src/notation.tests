import ./samples { a }

fn advice(written: Str) -> Text {
  _ = parse(written, a) catch e { return e.advice }
  "accepted"
}

test "a pattern is written back in one way, and its boats are counted" {
  (written, tidy, boats) = each(
    ("531", "5 3 1", 3),
    (" 4a 4 1A ", "4 4 1", 3),
    ("(12)0", "(12) 0", 6),
    ("(99)", "(99)", 99),
    ("b: 3a 3 | 3b3", "A: 3B 3 | B: 3A 3", 6),
    ("A:1B0|B:01A", "A: 1B 0 | B: 0 1A", 1),
  )
  pattern = parse(written, a)
  expect text(pattern) == tidy and pattern.boats() == boats
  expect parse(tidy, a).rows == pattern.rows
}

expect advice("543") == "two boats would land together: see A's 5 on beat 1 and A's 4 on beat 2"
expect advice("30") == "a boat would come down on a rest: see A's 3 on beat 1 and A's 0 on beat 2"
expect advice("3B | B: 3").starts_with("two boats would land together")
expect advice("3B") == "a boat goes to arm B, which has no row"
expect advice("0B | B: 0A") == "a 0 is a rest, so arm A can't pass it"
expect advice("3 | B: 3 3") == "every row needs the same number of throws"
expect advice("3 | 3") == "arm A has two rows"
expect advice("").starts_with("a pattern needs a throw")
expect advice("bob: 3").starts_with("label a row")

expect advice(each("B", "3BB", "(3", "()", "(-1)", "é", "(99999999999999999999)"))
  .starts_with("write each throw")

expect advice("(100)") == "the highest throw is 99"
expect advice("3".repeat(32)) == "accepted"
expect advice("3".repeat(33)) == "a row has at most 32 throws"

test "no text crashes the reader" (written: Text) { _ = advice(written) }
