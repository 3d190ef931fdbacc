// Rules 5 and 10 of NOTES.md, by brute force. This shares no code with the real audience or book.
import ./arm { Arm }
import ./pattern { Rows, Throw }

pub type PlainAudience { seen: List<Rows> = [], memory: Int }

pub fn PlainAudience.new(memory: Int = 100_000) -> PlainAudience { PlainAudience { memory } }

// Returns true if they cheer.
pub fn PlainAudience.watch(edit self, rows: Rows) -> Bool {
  var cheers = false
  for group in groups(rows) {
    if @seen.any(earlier => is_same(earlier, group)) { continue }
    cheers = true
    @seen.push(group)
    if @seen.size > @memory { @seen.remove(0) }
  }

  cheers
}

pub fn PlainAudience.seen_count(self) -> Int { @seen.size }

// Whether the book should take these for one pattern. They have as many arms, and each group of one
// is matched by a group of the other.
pub fn is_same_entry(one: Rows, other: Rows) -> Bool {
  var unmatched = groups(other)
  for group in groups(one) {
    unmatched.remove(unmatched.find_where(each => is_same(group, each)) else return false)
  }

  unmatched.is_empty() and one.size == other.size
}

// Splits the rows into patterns that stand side by side, leaving out arms that never throw.
fn groups(rows: Rows) -> List<Rows> {
  var leaders = Map.of(rows.keys(), arm => (arm, arm))
  for from, row in rows {
    for throw in row {
      (one, other) = (leaders[from], leaders[throw.to])
      for _, edit leader in leaders {
        if leader == one or leader == other {
          leader = if one < other { one } else { other }
        }
      }
    }
  }

  var found = List<Rows>()
  for leader in rows.keys().sorted() {
    var group = copy rows
    group.retain((arm, _) => leaders[arm] == leader)
    if group.any((_, row) => row.any(throw => throw.height > 0)) { found.push(group) }
  }

  found
}

// Two patterns are the same if some delay and some renaming of the arms make every throw agree,
// for as long as they're both repeated.
fn is_same(one: Rows, other: Rows) -> Bool {
  if one.size != other.size { return false }
  for delay in 0..other.values()[0].size {
    if can_rename(one, other, delay, Map()) { return true }
  }

  false
}

// Tries each name for the next arm that has none, unless the names so far already disagree.
fn can_rename(one: Rows, other: Rows, delay: Int, names: Map<Arm, Arm>) -> Bool {
  for arm, name in names {
    if not agrees(one[arm], other[name], delay, names) { return false }
  }

  next = one.keys().first_where(arm => not names.has(arm)) else return true
  other.keys().any(name => {
    var more = copy names
    more[next] = name
    not names.values().has(name) and can_rename(one, other, delay, more)
  })
}

fn agrees(one: [Throw], other: [Throw], delay: Int, names: Map<Arm, Arm>) -> Bool {
  for beat in 0..one.size * other.size {
    (a, b) = (one[beat % one.size], other[(beat + delay) % other.size])
    if a.height != b.height or (names.get(a.to) is some(to) and to != b.to) { return false }
  }

  true
}
