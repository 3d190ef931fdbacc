import io
import random
import system { FakeDisk }
import ./arm { all_arms }
import ./notation
import ./pattern { Throw }
import ./samples

test "a book reads back throw for throw" (seed: u32) {
  var rng = random.new(seed), book = Book()
  for index in 0..rng.below(6) {
    arms = samples.some_arms(1 + rng.below(all_arms.size), edit rng)
    pattern = samples.draw(arms, rng.below(235), 1 + rng.below(notation.max_period), edit rng)
    book.keep(samples.name("T{index}"), "Ann", pattern) catch _ {}
  }

  expect decode_book(encode_book(book)) == book
}

fn small_book() -> Book {
  var book = Book()
  book.keep("Ferry", "bob", notation.parse("A: 5B 3 | B: 2 2A", all_arms[0]))
  book
}

test "a book that's cut short, added to or changed in any bit is refused" {
  file = encode_book(small_book())
  expect decode_book(concat([file, "\n"])) is none
  for at in 0..file.size {
    expect decode_book(file[..at]) is none
    for bit in 0..8 {
      var changed = copy file
      changed[at] ^= u8(1 << bit)
      expect decode_book(changed) is none
    }
  }
}

test "a saved book that breaks the book's rules is refused" {
  rows = small_book().find("Ferry").pattern.rows
  (title, period) = each(("FERRY", 2), ("Wave", 2), ("Wave", 3))
  entries: List<SavedEntry> = [
    SavedEntry { title: "Ferry", keeper: "bob", rows, period: 2 },
    SavedEntry { title: samples.name(title), keeper: "bob", rows, period },
  ]
  expect decode_book(with_checksum(bytes.encode(SavedBook { entries }))) is none
}

// An arm that throws only this height, which is a shape of its own.
fn steady(height: Size) -> Pattern {
  Pattern(Map.of_pairs([(all_arms[0], [Throw { height, to: all_arms[0] }])]), 1) catch fault {
    panic("a steady row has the fault {fault}")
  }
}

test "a full memory outlasts restarts in order, and its files don't pile up"
    with Fs, Disk, FileInfo, FileControl = FakeDisk.new() {
  set_time_limit(120s)
  folder = data_folder.open("data")
  var passengers = Audience(), total = 0
  for more in [1, 999, 1, 98_999, 1, 1500, 102_000] {
    var saved = passengers.learned
    for height in total + 1..=total + more { expect passengers.watch(steady(height)) }
    total += more
    while next_page(passengers, saved) is some(page) {
      save_page(folder, page)
      saved = page.end
    }

    before = passengers.recall(0, total)
    passengers = Audience.remembering(load_memories(folder))
    expect passengers.recall(0, total) == before and passengers.seen_count() == min(total, 100_000)
  }

  expect passengers.is_new(steady(total - 100_000))
    and not passengers.is_new(steady(total - 99_999))
  expect io.list_names("data").size == 101
}
