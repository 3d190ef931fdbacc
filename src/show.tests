const a = Arm { index: 0 }
const b = Arm { index: 1 }

fn show_with(names: [Str]) -> Show {
  var show = Show {}
  for name in names { _ = show.enter(Name.of(name) else panic("a bad name")) }
  _ = show.take_news()
  show
}

fn Show.play_beats(edit self, count: Int) {
  for _ in 0..count { @next_beat() }
}

test "a player who goes leaves their boats afloat, even those that are still to come down" {
  var show = show_with(["ann", "bob"])
  show.throw(a, b, 2)
  show.throw(b, a, 2)
  show.exit(b)
  expect show.summary() == "A ann: 2 held, 1 due\nBoats: 2 held, 2 flying, 230 afloat."
  expect show.throw(a, b, 3) fails Refused { reason: "nobody has arm B" }
  show.play_beats(2)
  expect show.summary() == "A ann: 3 held, 0 due\nBoats: 3 held, 0 flying, 231 afloat."
}

test "a newcomer's boats include those that are already due to the arm" {
  var show = show_with(["ann"])
  show.throw(a, a, 5)
  show.exit(a)
  expect show.enter("bob") == a
  expect show.summary().starts_with("A bob: 2 held, 1 due\n")
}

test "an arm scoops up to its quota, and sets down only what it holds" {
  var show = show_with(["ann"])
  for _ in 3..9 { show.scoop(a) }
  expect show.scoop(a) fails Refused { .. }
  for _ in 0..9 { show.set_afloat(a) }
  expect show.set_afloat(a) fails Refused { reason: "you aren't holding a boat" }
}
