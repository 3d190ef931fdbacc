import ./notation

const a = Arm { index: 0 }
const b = Arm { index: 1 }

fn sky_with(holders: [Arm]) -> Sky {
  var sky = Sky()
  for arm in holders { _ = sky.scoop(arm) }
  sky
}

// Follows the route, and then the pattern for two periods and twelve more beats. The sky refuses
// any throw that can't be made. Returns the connecting throws.
fn go_to(edit sky: Sky, written: Str) -> Text {
  pattern = notation.parse(written, a)
  route = find(sky, pattern)
  for beat in 0..route.length + 2 * pattern.period + 12 {
    for arm in pattern.arms() {
      throw = route.throw_at(pattern, arm, beat)
      if throw.height > 0 { _ = sky.throw(arm, throw.to, throw.height) }
      if beat >= route.length { expect sky.held_count(arm) == 0 }
    }

    sky.advance()
  }

  notation.rows_text(route.throws)
}

test "the routes are the ones that jugglers know" {
  var sky = sky_with([a, a, a])
  expect go_to(edit sky, "3") == "3 3 3"
  expect go_to(edit sky, "531") == ""
  expect go_to(edit sky, "3") == ""
  expect go_to(edit sky, "51") == "4"
  expect go_to(edit sky, "3") == "2"
}

test "boats are passed to an arm that needs them" {
  var sky = sky_with([a, a, a, a])
  expect go_to(edit sky, "A: 1 | B: 3") == "A: 4 3B 3B 3B | B: 0 0 0 0"
}

test "a route waits for a boat that's high up, and then throws low" {
  var sky = sky_with([a, a])
  _ = sky.throw(a, a, 99)
  expect go_to(edit sky, "2") == "{"0 ".repeat(97)}1"
}

type Small = Int where 0 <= it <= 12
type Toss { is_from_a: Bool, is_to_a: Bool, height: Small, then_wait: Bool }

test "any scramble of four boats leads into a pattern" (tosses: List<Toss>, held_by_a: u8) {
  var sky = sky_with(List.filled_by(4, i => if i < held_by_a % 5 { a } else { b }))
  for toss in tosses {
    from = if toss.is_from_a { a } else { b }
    _ = sky.throw(from, if toss.is_to_a { a } else { b }, toss.height + 1) catch _ {}
    if toss.then_wait { sky.advance() }
  }

  for written in ["A: 3B 1 | B: 3A 1", "A: 71 | B: 00", "A: 3B | B: 1A", "A: 501 | B: 330"] {
    var tried = copy sky
    _ = go_to(edit tried, written)
  }
}
