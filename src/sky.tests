import ./samples { a, b, sky_with }

test "a boat comes down to its receiver after as many beats as its height" {
  height = each(1, 2, 99)
  var sky = sky_with([1])
  boat = sky.throw(a, b, height)
  for _ in 0..height {
    expect sky.places[boat] is :flying(_)
    sky.advance()
  }

  expect sky.places[boat] == :held(b)
  expect sky.boats_of([a]) == 0 and sky.boats_of([a, b]) == 1
}

test "a throw that would land with another boat is refused" {
  var sky = sky_with([2, 1])
  first = sky.throw(a, a, 4)
  expect sky.throw(b, a, 4) fails :collision(_)
  sky.advance()
  expect sky.due(a, 3) == first
  expect sky.throw(a, a, 3) fails :collision(_)
  _ = sky.throw(a, b, 3)
  _ = sky.throw(b, a, 4)
}

test "an arm throws once a beat, and only what it holds" {
  var sky = sky_with([2])
  expect sky.throw(b, a, 3) fails :nothing_held
  _ = sky.throw(a, a, 3)
  expect sky.throw(a, a, 5) fails :already_thrown
  sky.advance()
  _ = sky.throw(a, a, 5)
}

test "the harbor can be emptied, and filled again" {
  var sky = sky_with([fleet_size])
  expect sky.scoop(b) is none
  expect sky.set_afloat(b) is none
  boat = sky.set_afloat(a)
  expect sky.scoop(b) == boat
  expect sky.held_count(a) == fleet_size - 1
}
