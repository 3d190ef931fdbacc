// The harbor's book of patterns.
import ./arm { all_arms }
import ./audience
import ./command { Name }
import ./pattern { Pattern }
import ./show { Refused }

pub const max_entries = 500

pub type Entry {
  pub readonly title: Name,
  pub readonly keeper: Name,
  pub readonly pattern: Pattern,  // Its arms are lettered from A.
  shapes: List<Text>,
}

fn Entry.new(title: Name, keeper: Name, pattern: Pattern) -> Entry {
  Entry {
    title,
    keeper,
    pattern: pattern.dealt_to(all_arms[..pattern.rows.size]),
    shapes: audience.shapes(pattern).sorted(),
  }
}

// Unlike the passengers, the book counts a shape that comes twice, and an arm that only rests.
fn Entry.has_same_pattern(self, other: Entry) -> Bool {
  @pattern.rows.size == other.pattern.rows.size and @shapes == other.shapes
}

// The entries are found by their titles in lower case. Copies of a book share them.
pub type Book { entries: Map<Text, Frozen<Entry>> = Map() }

pub fn Book.new() -> Book { Book {} }

pub fn Book.find(self, title: Str) -> Frozen<Entry> {
  @entries.get(title.lower_ascii()) else fail Refused { reason: "the book has no {title}" }
}

pub fn Book.keep(edit self, title: Name, keeper: Name, pattern: Pattern) {
  if @entries.has(title.lower_ascii()) { fail Refused { reason: "that title is taken" } }
  entry = Entry(title, keeper, pattern)
  for _, other in @entries {
    if other.has_same_pattern(entry) {
      fail Refused { reason: "that pattern is in the book as {other.title}" }
    }
  }

  if @entries.size >= max_entries { fail Refused { reason: "the book is full" } }
  @entries[title.lower_ascii()] = Frozen.of(entry)
}
