import ./notation
import ./samples { a, b, sky_with }

// Follows the route, and then the pattern for two periods and twelve more beats. The sky refuses
// any throw that can't be made. Returns the connecting throws.
fn go_to(edit sky: Sky, written: Str) -> Text {
  pattern = notation.parse(written, a)
  route = find(sky, pattern)
  for beat in 0..route.length + 2 * pattern.period + 12 {
    for arm in pattern.arms() {
      throw = route.throw_at(pattern, arm, beat)
      if throw.height > 0 { _ = sky.throw(arm, throw.to, throw.height) }
      if beat >= route.length { expect sky.held_count(arm) == 0 }
    }

    sky.advance()
  }

  notation.rows_text(route.throws)
}

test "the routes are the ones that jugglers know" {
  var sky = sky_with([3])
  expect go_to(edit sky, "3") == "3 3 3"
  expect go_to(edit sky, "531") == ""
  expect go_to(edit sky, "3") == ""
  expect go_to(edit sky, "51") == "4"
  expect go_to(edit sky, "3") == "2"
}

test "boats are passed to an arm that needs them" {
  var sky = sky_with([4])
  expect go_to(edit sky, "A: 1 | B: 3") == "A: 4 3B 3B 3B | B: 0 0 0 0"
}

test "a route waits for a boat that's high up, and then throws low" {
  var sky = sky_with([2])
  _ = sky.throw(a, a, 99)
  expect go_to(edit sky, "2") == "{"0 ".repeat(97)}1"
}

type Small = Int where 0 <= it <= 12
type Toss { is_from_a: Bool, is_to_a: Bool, height: Small, then_wait: Bool }

test "any scramble of four boats leads into a pattern" (tosses: List<Toss>, held_by_a: u8) {
  var sky = sky_with([held_by_a % 5, 4 - held_by_a % 5])
  for toss in tosses {
    from = if toss.is_from_a { a } else { b }
    _ = sky.throw(from, if toss.is_to_a { a } else { b }, toss.height + 1) catch _ {}
    if toss.then_wait { sky.advance() }
  }

  for written in ["A: 3B 1 | B: 3A 1", "A: 71 | B: 00", "A: 3B | B: 1A", "A: 501 | B: 330"] {
    var tried = copy sky
    _ = go_to(edit tried, written)
  }
}

// A juggler's state is the beats on which boats are due, in order. Returns the one after a throw.
fn state_after(state: [Int], height: Int) -> List<Int>? {
  if state.has(0) != (height > 0) or state.has(height) { return none }
  (state + [height]).filter(beat => beat > 0).map(beat => beat - 1).sorted()
}

// Tries every throw on every beat.
fn fewest_throws(from: [Int], goals: [List<Int>]) -> Int {
  var states = Set<List<Int>>(), count = 0
  states.add(copy from)
  while not goals.any(goal => states.has(goal)) {
    var next = Set<List<Int>>()
    for state in states {
      for height in 0..=9 {
        if state_after(state, height) is some(after) { next.add(after) }
      }
    }

    states = next
    count += 1
  }

  count
}

// The state before each beat of a row whose throws are under 10.
fn states_of(row: [Throw]) -> List<List<Int>> {
  List.filled_by(row.size, now => {
    due = List.filled_by(9, ago => row[(now - ago - 1).floor_mod(row.size)].height - ago - 1)
    due.filter(beat => beat >= 0).sorted()
  })
}

test "between any two small patterns for one arm, no route is shorter" {
  patterns = samples.all_rows(1, each(3, 4), 8)
    .filter_map(rows => some(Pattern(rows, rows[a].size)) catch _ { none })
    .filter(pattern => pattern.boats() == 3)
  for from in patterns {
    var sky = sky_with([3])
    _ = go_to(edit sky, notation.text(from))
    state = coming_catches(sky, [a]).map(each => each.beat).sorted()
    for to in patterns {
      expect find(sky, to).length == fewest_throws(state, states_of(to.rows[a]))
    }
  }
}
