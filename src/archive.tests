import random
import ./arm { all_arms }
import ./notation
import ./samples

test "a book reads back throw for throw" (seed: u32) {
  var rng = random.new(seed), book = Book()
  for index in 0..rng.below(6) {
    arms = samples.some_arms(1 + rng.below(all_arms.size), edit rng)
    pattern = samples.draw(arms, rng.below(235), 1 + rng.below(notation.max_period), edit rng)
    book.keep(Name.of("T{index}") else panic("a bad title"), "Ann", pattern) catch _ {}
  }

  expect decode_book(encode_book(book)) == book
}

fn small_book() -> Book {
  var book = Book()
  book.keep("Ferry", "bob", notation.parse("A: 5B 3 | B: 2 2A", all_arms[0]))
  book
}

test "a book that's cut short, added to or changed in any bit is refused" {
  file = encode_book(small_book())
  expect decode_book(concat([file, "\n"])) is none
  for at in 0..file.size {
    expect decode_book(file[..at]) is none
    for bit in 0..8 {
      var changed = copy file
      changed[at] ^= u8(1 << bit)
      expect decode_book(changed) is none
    }
  }
}

test "so is one that breaks the book's rules" {
  rows = small_book().find("Ferry").pattern.rows
  (title, period) = each(("FERRY", 2), ("Wave", 2), ("Wave", 3))
  entries: List<SavedEntry> = [
    SavedEntry { title: "Ferry", keeper: "bob", rows, period: 2 },
    SavedEntry { title: Name.of(title) else panic("a bad title"), keeper: "bob", rows, period },
  ]
  expect decode_book(with_checksum(bytes.encode(SavedBook { entries }))) is none
}
