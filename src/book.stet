// The harbor's book of patterns.
import ./arm { Arm, all_arms }
import ./audience
import ./command { Name }
import ./message { News, Refused }
import ./notation
import ./pattern { Pattern, is_dealt }

pub const max_entries = 500

pub type Entry {
  pub readonly title: Name,
  pub readonly keeper: Name,
  pub readonly pattern: Pattern,  // Its arms are lettered from A.
  cast: Cast,
  shapes: List<Text>,
}
  claim @cast.arms == @pattern.rows.size

// What a pattern takes, or what a troupe has.
pub data Cast { arms: Int, boats: Int }

fn Entry.new(title: Name, keeper: Name, pattern: Pattern) -> Entry {
  claim result.is_of(title, keeper, pattern, pattern.arms())

  Entry {
    title,
    keeper,
    pattern: pattern.dealt_to(all_arms[..pattern.rows.size]),
    cast: Cast { arms: pattern.rows.size, boats: pattern.boats() },
    shapes: audience.shapes(pattern).sorted(),
  }
}

spec fn Entry.is_of(self, title: Name, keeper: Name, pattern: Pattern, arms: [Arm]) -> Bool {
  @title == title
    and @keeper == keeper
    and arms.size <= all_arms.size
    and is_dealt(pattern, arms, @pattern, all_arms[..arms.size])
}

// Unlike the passengers, the book counts a shape that comes twice, and an arm that only rests.
fn Entry.has_same_pattern(self, other: Entry) -> Bool {
  @cast.arms == other.cast.arms and @shapes == other.shapes
}

// `reader` is none for a guest who has no arm.
fn Entry.heading(self, reader: Cast?) -> Text {
  cast = "{@cast.arms.with_noun("arm", "arms")}, {@cast.boats.with_noun("boat", "boats")}"
  "{@title}: {cast}, kept by {@keeper}{if reader == @cast { " (fits)" } else { "" }}"
}

pub fn Entry.page(self, reader: Cast?) -> Text { "{@heading(reader)}\n{notation.text(@pattern)}" }

// Deals the rows to the troupe's arms, in the order that they're named, or as they come if none is.
pub fn Entry.deal(self, troupe: [Arm], named: [Arm]) -> Pattern {
  proved require troupe.all_distinct(arm => arm)
  claim if succeeds {
    is_dealt(@pattern, @pattern.arms(), result, if named.is_empty() { troupe } else { named })
  }

  if troupe.size != @cast.arms {
    fail Refused {
      reason: "{@title} is for {@cast.arms.with_noun("arm", "arms")}, not {troupe.size}",
    }
  }

  if named.is_empty() { return @pattern.dealt_to(troupe) }
  if named.sorted() != troupe {
    fail Refused { reason: "name each arm of your pattern once" }
  }

  @pattern.dealt_to(named)
}

// The entries are found by their titles in lower case. Copies of a book share them.
pub type Book { pub readonly entries: Map<Text, Frozen<Entry>> = Map() }
  claim @entries.size <= 500
  claim every key, entry in @entries { key == entry.title.lower_ascii() }

  // No title or pattern is there twice.
  claim every key, one in @entries {
    every other_key, other in @entries {
      key == other_key
        or (one.title.lower_ascii() != other.title.lower_ascii()
          and not one.has_same_pattern(other))
    }
  }

  // An entry stays just as it is until it's erased.
  claim every method except [erase, revise] {
    every key, entry in old @entries { @entries.has(key) and identical(@entries[key], entry) }
  }

pub fn Book.new() -> Book { Book {} }

pub fn Book.find(self, title: Str) -> Frozen<Entry> {
  @entries.get(title.lower_ascii()) else fail Refused { reason: "the book has no {title}" }
}

pub fn Book.contents(self, reader: Cast?) -> Text {
  if @entries.is_empty() { return "The book is empty." }
  @entries.keys().sorted().map(key => @entries[key].heading(reader)).join("\n")
}

pub fn Book.keep(edit self, title: Name, keeper: Name, pattern: Pattern) {
  claim if fails { identical(self, old self) }
  claim if succeeds {
    @entries.size == old @entries.size + 1
      and @entries.get(title.lower_ascii()) is some(entry)
      and entry.is_of(title, keeper, pattern, pattern.arms())
  }

  if @entries.has(title.lower_ascii()) { fail Refused { reason: "that title is taken" } }
  entry = Entry(title, keeper, pattern)
  for _, other in @entries {
    if other.has_same_pattern(entry) {
      fail Refused { reason: "that pattern is in the book as {other.title}" }
    }
  }

  if @entries.size >= max_entries { fail Refused { reason: "the book is full" } }
  @entries[title.lower_ascii()] = Frozen.of(entry)
}

// Returns the title as it was kept.
pub fn Book.erase(edit self, title: Str, player: Name) -> Name {
  claim succeeds
    == ((old @entries).get(title.lower_ascii()) is some(entry)
      and entry.keeper.equals_no_case_ascii(player))
  claim if succeeds { not @entries.has(title.lower_ascii()) }
  claim every key, entry in old @entries {
    (succeeds and key == title.lower_ascii())
      or (@entries.has(key) and identical(@entries[key], entry))
  }

  entry = @find(title)
  if not entry.keeper.equals_no_case_ascii(player) {
    fail Refused { reason: "only {entry.keeper} can erase {entry.title}" }
  }

  @entries.swap_remove(title.lower_ascii())
  entry.title
}

// A change that a player has asked for, and the arms that its news will be about.
pub data Revision { player: Name, about: List<Arm>, change: Change }
pub type Change = keep(title: Name, pattern: Pattern) | erase(title: Name)

pub fn Book.revise(edit self, revision: Revision) -> News {
  // Nobody loses an entry unless a player with their name asks to erase that one.
  claim every key, entry in old @entries {
    (@entries.has(key) and identical(@entries[key], entry))
      or (revision.change is :erase(title)
        and title.lower_ascii() == entry.title.lower_ascii()
        and entry.keeper.equals_no_case_ascii(revision.player))
  }

  Revision { player, about, change } = revision
  text = match change {
    :keep(title, pattern) => {
      @keep(title, player, pattern)
      "{player} keeps {title}: {notation.text(pattern)}"
    }
    :erase(title) => "{player} erases {@erase(title, player)}."
  }

  News { about, text }
}
