const a = Arm { index: 0 }
const b = Arm { index: 1 }
const c = Arm { index: 2 }

fn show_with(names: [Str]) -> Show {
  var show = Show {}
  for name in names { _ = show.enter(Name.of(name) else panic("a bad name")) }
  _ = show.take_news()
  show
}

fn Show.play_beats(edit self, count: Int) {
  for _ in 0..count { _ = @next_beat() }
}

test "a player who goes leaves their boats afloat, even those that are still to come down" {
  var show = show_with(["ann", "bob"])
  show.throw(a, b, 2)
  show.throw(b, a, 2)
  show.exit(b)
  expect show.summary() == "A ann: 2 held, 1 due\nBoats: 2 held, 2 flying, 230 afloat."
  expect show.throw(a, b, 3) fails Refused { reason: "nobody has arm B" }
  show.play_beats(2)
  expect show.summary() == "A ann: 3 held, 0 due\nBoats: 3 held, 0 flying, 231 afloat."
}

test "a newcomer's boats include those that are already due to the arm" {
  var show = show_with(["ann"])
  show.throw(a, a, 5)
  show.exit(a)
  expect show.enter("bob") == a
  expect show.summary().starts_with("A bob: 2 held, 1 due\n")
}

test "an arm scoops up to its quota, and sets down only what it holds" {
  var show = show_with(["ann"])
  for _ in 3..9 { show.scoop(a) }
  expect show.scoop(a) fails Refused { .. }
  for _ in 0..9 { show.set_afloat(a) }
  expect show.set_afloat(a) fails Refused { reason: "you aren't holding a boat" }
}

fn Show.juggle_text(edit self, arm: Arm, written: Str) {
  @juggle(arm, notation.parse(written, arm))
}

// What the first arm on the chart does on each of the next beats.
fn Show.watch(edit self, count: Int) -> Text {
  List.filled_by(count, _ => copy @next_beat()[0].text[..6].trim()).join(", ")
}

test "a pattern is accepted only with exactly the arm's boats" {
  var show = show_with(["ann", "bob"])
  expect show.juggle_text(a, "4") fails Refused {
    reason: "that pattern uses 4 boats, not the 3 committed to it",
  }

  expect show.juggle_text(a, "31") fails Refused { .. }
  expect show.juggle_text(a, "B: 3") fails Refused { .. }

  // A boat that's on its way counts.
  show.throw(b, a, 7)
  expect show.juggle_text(a, "3") fails Refused { .. }
  show.juggle_text(a, "4")
}

test "an arm connects from one pattern to the next, and repeats it until it stops" {
  var show = show_with(["ann"])
  show.juggle_text(a, "3")
  expect show.watch(5) == "a 3*, b 3*, c 3*, a 3, b 3"
  _ = show.take_news()
  show.juggle_text(a, "51")
  expect show.take_news() == ["New pattern for ann: 5 1", "Connecting throws: 4"]
  expect show.watch(5) == "c 4*, a 5, b 1, b 5, c 1"
  show.stop(a)
  expect show.watch(5) == "(1), (2), (2), (3), (3)"
  expect show.stop(a) fails Refused { .. }
}

test "a pattern takes in a boat that's thrown to it or scooped, and gives one up" {
  var show = show_with(["ann", "bob"])
  show.juggle_text(a, "3")
  show.play_beats(4)
  show.throw(b, a, 5)
  show.play_beats(9)
  expect show.summary().contains("ann, juggling 4\n")
  show.scoop(a)
  show.play_beats(9)
  expect show.summary().contains("ann, juggling 5\n")
  show.set_afloat(a)
  show.play_beats(9)
  show.throw(a, b, 1)
  show.play_beats(9)
  expect show.summary().contains("ann, juggling 3\n")
}

fn troupe_of_three() -> Show {
  var show = show_with(["ann", "bob", "cy"])
  show.juggle_text(a, "3")
  show.join(b, a)
  show.join(c, b)
  show.play_beats(5)
  show
}

test "players join a pattern, and it carries on when they leave" {
  var show = troupe_of_three()
  expect show.summary().contains("ann & bob & cy, juggling A: 3B | B: 3C | C: 3A\n")
  expect show.join(a, c) fails Refused { reason: "you're in that pattern already" }
  expect show.join(a, a) fails Refused { reason: "that's your own arm" }

  show.exit(a)
  show.play_beats(5)
  expect show.summary().contains("bob & cy, juggling B: 3C | C: 3B\n")
  expect show.summary().ends_with("2 held, 4 flying, 228 afloat.")

  show.stop(b)
  expect show.join(c, b) fails Refused { reason: "bob isn't in a pattern" }
  expect show.summary().contains("cy, juggling 3\n")
}

test "a troupe's pattern changes once all its players agree" {
  var show = troupe_of_three()
  expect show.agree(b) fails Refused { .. }
  expect show.juggle_text(a, "3") fails Refused { .. }
  expect show.juggle_text(a, "A: 3 | B: 3 | C: 4") fails Refused { .. }

  show.juggle_text(a, "A: 1 | B: 4C | C: 4B")
  expect show.agree(a) fails Refused { .. }
  show.agree(b)
  expect show.agree(b) fails Refused { .. }
  show.play_beats(9)
  expect show.summary().contains("C: 3A\n  waiting for cy to agree to A: 1 | B: 4C | C: 4B\n")

  show.agree(c)
  show.play_beats(9)
  expect show.summary().contains("juggling A: 1 | B: 4C | C: 4B\nBoats")
}

test "a proposal lapses when the troupe changes" {
  var show = troupe_of_three()
  show.juggle_text(a, "A: 1 | B: 4C | C: 4B")
  show.agree(b)
  show.stop(b)
  expect show.agree(c) fails Refused { .. }
}

fn Show.count_cheers(edit self, beats: Int) -> Int {
  @play_beats(beats)
  @take_news().count(line => line.contains("The passengers cheer"))
}

test "a new pattern gets one cheer, when it has been juggled right through" {
  var show = show_with(["ann", "bob"])
  show.juggle_text(a, "531")
  expect show.count_cheers(5) == 0  // There are three connecting throws first.
  expect show.count_cheers(1) == 1
  expect show.count_cheers(20) == 0

  show.juggle_text(b, "153")
  expect show.count_cheers(20) == 0

  // A pattern that's abandoned partway is still new afterward.
  show.juggle_text(a, "441")
  expect show.count_cheers(2) == 0
  show.juggle_text(a, "531")
  expect show.count_cheers(20) == 0
  show.juggle_text(a, "441")
  show.juggle_text(b, "441")
  expect show.count_cheers(20) == 1
}
