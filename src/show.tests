import ./samples { a, b, c }
import ./spectator { Spectator }

fn show_with(names: [Str]) -> Show {
  var show = Show {}
  for name in names { _ = show.enter(samples.name(name)) }
  _ = show.take_news()
  show
}

fn Show.play_beats(edit self, count: Int) {
  for _ in 0..count { _ = @next_beat() }
}

fn Show.take_lines(edit self) -> List<Text> { @take_news().map(news => news.text) }

// Returns the news, or else the reason for refusing, which has to leave everything as it was.
fn Show.outcome_of(edit self, move: fn(edit Show) fails Refused) -> List<Text> {
  _ = @take_news()
  before = @summary()
  move(edit self) catch e {
    expect @summary() == before and @take_news().is_empty()
    return [e.reason]
  }

  @take_lines()
}

fn Show.try_throw(edit self, from: Arm, to: Arm, height: Int) -> List<Text> {
  @outcome_of(show => show.throw(from, to, height))
}

fn Show.try_join(edit self, arm: Arm, host: Arm) -> List<Text> {
  @outcome_of(show => show.join(arm, host))
}

fn Show.try_perform(edit self, arm: Arm, written: Str) -> List<Text> {
  pattern = notation.parse(written, arm) catch _ { panic("a bad pattern") }
  @outcome_of(show => show.perform(arm, pattern))
}

fn Show.try_agree(edit self, arm: Arm) -> List<Text> { @outcome_of(show => show.agree(arm)) }

test "a player who goes leaves their boats afloat, even those that are still to come down" {
  var show = show_with(["ann", "bob"])
  show.throw(a, b, 2)
  show.throw(b, a, 2)
  show.exit(b)
  expect show.summary() == "A ann: 2 held, 1 due\nBoats: 2 held, 2 flying, 230 afloat."
  expect show.throw(a, b, 3) fails Refused { reason: "nobody has arm B" }
  show.play_beats(2)
  expect show.summary() == "A ann: 3 held, 0 due\nBoats: 3 held, 0 flying, 231 afloat."
}

test "a newcomer's boats include those that are already due to the arm" {
  var show = show_with(["ann"])
  show.throw(a, a, 5)
  show.exit(a)
  expect show.enter("bob") == a
  expect show.summary().starts_with("A bob: 2 held, 1 due\n")
}

test "a newcomer passes over an arm until its last boat is 12 beats away" {
  var show = show_with(["ann"])
  for height in [99, 2] {
    show.throw(a, a, height)
    show.play_beats(1)
  }

  show.exit(a)
  (beats, arm) = each((0, b), (84, b), (85, a), (97, a))
  show.play_beats(beats)
  expect show.enter("bob") == arm
}

test "if every free arm is due a high boat, a newcomer gets the one that's clear soonest" {
  var show = Show {}
  for arm in all_arms { _ = show.enter(samples.name("p{arm}")) }
  for index, height in [50, 20, 99, 20, 13, 12, 1] {
    show.throw(all_arms[index], all_arms[index], height)
    show.exit(all_arms[index])
  }

  given = List.filled_by(7, index => "{show.enter(samples.name("q{index}"))}")
  expect given.join("") == "FGEBDAC"
}

test "a newcomer gets only the boats that the others have left afloat" {
  var show = show_with(["ann", "bob"])
  for _ in 0..227 {
    show.throw(b, a, 1)
    show.scoop(b)
    show.play_beats(1)
  }

  for name in ["cy", "di"] { _ = show.enter(samples.name(name)) }
  expect show.summary().contains("C cy: 1 held, 0 due\nD di: 0 held, 0 due\n")
}

test "an arm scoops up to its even share, and sets down only what it holds" {
  var show = show_with(["ann"])
  for _ in 3..9 { show.scoop(a) }
  expect show.scoop(a) fails Refused { .. }
  for _ in 0..9 { show.set_afloat(a) }
  expect show.set_afloat(a) fails Refused { reason: "you aren't holding a boat" }
}

fn Show.juggle_text(edit self, arm: Arm, written: Str) {
  @juggle(arm, notation.parse(written, arm))
}

// What the first arm on the chart does on each of the next beats.
fn Show.watch(edit self, count: Int) -> Text {
  List.filled_by(count, _ => copy @next_beat()[0].text[..6].trim()).join(", ")
}

test "a pattern is accepted only with exactly the arm's boats" {
  var show = show_with(["ann", "bob"])
  expect show.juggle_text(a, "4") fails Refused {
    reason: "that pattern uses 4 boats, not the 3 committed to it",
  }

  expect show.juggle_text(a, "31") fails Refused { .. }
  expect show.juggle_text(a, "B: 3") fails Refused { .. }

  // A boat that's on its way counts.
  show.throw(b, a, 7)
  expect show.juggle_text(a, "3") fails Refused { .. }
  show.juggle_text(a, "4")
}

test "an arm connects from one pattern to the next, and repeats it until it stops" {
  var show = show_with(["ann"])
  show.juggle_text(a, "3")
  expect show.watch(5) == "a 3*, b 3*, c 3*, a 3, b 3"
  _ = show.take_news()
  show.juggle_text(a, "51")
  expect show.take_lines() == ["New pattern for ann: 5 1", "Connecting throws: 4"]
  expect show.watch(5) == "c 4*, a 5, b 1, b 5, c 1"
  show.stop(a)
  expect show.watch(5) == "(1), (2), (2), (3), (3)"
  expect show.stop(a) fails Refused { .. }
}

test "a pattern may be entered partway through its row" {
  var show = show_with(["ann"])
  show.juggle_text(a, "3")
  show.play_beats(6)
  show.juggle_text(a, "15")
  expect show.watch(3) == "a 4*, b 5, c 1"
}

test "a throw by hand isn't marked as a connecting throw" {
  var show = show_with(["ann"])
  show.juggle_text(a, "3")
  show.play_beats(6)
  _ = show.take_news()
  show.throw(a, a, 7)
  expect show.take_lines().last() == "Connecting throws, after 3 beats: 2 2"
  expect show.watch(6) == "a 7, (1), (2), b 2*, c 2*, b 3"
}

test "a pattern that the boats already suit begins at once" {
  var show = show_with(["ann"])
  show.juggle_text(a, "3")
  show.play_beats(6)
  show.juggle_text(a, "441")
  expect show.take_lines().last() == "No connecting throws are needed."
  expect show.watch(3) == "a 4, b 4, c 1"
}

test "a wait is announced even if no connecting throws follow it" {
  var show = show_with(["ann"])
  for _ in 0..2 { show.set_afloat(a) }
  show.throw(a, a, 99)
  show.juggle_text(a, "1")
  expect show.take_lines().last()
    == "No connecting throws are needed. The pattern begins after 99 beats."
  expect show.watch(101) == "c 99{", ".repeat(99)}c 1, c 1"
}

test "a pattern takes in a boat that's thrown to it or scooped, and gives one up" {
  var show = show_with(["ann", "bob"])
  show.juggle_text(a, "3")
  show.play_beats(4)
  show.throw(b, a, 5)
  show.play_beats(9)
  expect show.summary().contains("ann, juggling 4\n")
  show.scoop(a)
  show.play_beats(9)
  expect show.summary().contains("ann, juggling 5\n")
  show.set_afloat(a)
  show.play_beats(9)
  show.throw(a, b, 1)
  show.play_beats(9)
  expect show.summary().contains("ann, juggling 3\n")
}

fn troupe_of_three() -> Show {
  var show = show_with(["ann", "bob", "cy"])
  show.juggle_text(a, "3")
  show.join(b, a)
  show.join(c, b)
  show.play_beats(5)
  show
}

test "players join a pattern, and it carries on when they leave" {
  var show = troupe_of_three()
  expect show.summary().contains("ann & bob & cy, juggling A: 3B | B: 3C | C: 3A\n")
  expect show.join(a, c) fails Refused { reason: "you're in that pattern already" }
  expect show.join(a, a) fails Refused { reason: "that's your own arm" }

  show.exit(a)
  show.play_beats(5)
  expect show.summary().contains("bob & cy, juggling B: 3C | C: 3B\n")
  expect show.summary().ends_with("2 held, 4 flying, 228 afloat.")

  show.stop(b)
  expect show.join(c, b) fails Refused { reason: "bob isn't in a pattern" }
  expect show.summary().contains("cy, juggling 3\n")
}

test "a troupe's pattern changes once all its players agree" {
  var show = troupe_of_three()
  expect show.agree(b) fails Refused { .. }
  expect show.juggle_text(a, "3") fails Refused { .. }
  expect show.juggle_text(a, "A: 3 | B: 3 | C: 4") fails Refused { .. }

  show.juggle_text(a, "A: 1 | B: 4C | C: 4B")
  expect show.agree(a) fails Refused { .. }
  show.agree(b)
  expect show.agree(b) fails Refused { .. }
  show.play_beats(9)
  expect show.summary().contains("C: 3A\n  waiting for cy to agree to A: 1 | B: 4C | C: 4B\n")

  show.agree(c)
  show.play_beats(9)
  expect show.summary().contains("juggling A: 1 | B: 4C | C: 4B\nBoats")
}

test "a proposal lapses when the troupe changes" {
  var show = troupe_of_three()
  show.juggle_text(a, "A: 1 | B: 4C | C: 4B")
  show.agree(b)
  show.stop(b)
  expect show.agree(c) fails Refused { .. }
}

const too_high = "only a partner can be thrown higher than 12"

test "a throw higher than 12 can't go to an outsider, whether or not either is juggling" {
  var show = show_with(["ann", "bob"])
  if each(false, true) { show.juggle_text(a, "3") }
  if each(false, true) { show.juggle_text(b, "3") }
  expect show.try_throw(b, a, each(13, 99)) == [too_high]
  show.throw(b, a, 12)
  show.throw(a, a, 99)
}

test "a partner can be thrown any height, until either of the two stops" {
  var show = troupe_of_three()
  show.throw(a, c, 99)
  show.stop(each(b, c))
  expect show.try_throw(b, c, 13) == [too_high]
}

test "a throw's height is judged after its receiver, and before the sky's reasons" {
  var show = show_with(["ann", "bob"])
  expect show.try_throw(b, c, 13) == ["nobody has arm C"]

  show.throw(a, a, 13)
  expect show.try_throw(a, b, 13) == [too_high]  // She has already thrown.
  expect show.try_throw(b, a, 13) == [too_high]  // It would collide.
  for _ in 0..3 { show.set_afloat(b) }
  expect show.try_throw(b, a, 14) == [too_high]  // He holds no boat.
}

test "a throw that's too high leaves the boats, the pattern and its proposal alone" {
  var show = troupe_of_three()
  di = show.enter("di")
  show.juggle_text(a, "A: 1 | B: 4C | C: 4B")
  (from, to) = each((di, a), (a, di))
  expect show.try_throw(from, to, 13) == [too_high]
}

fn too_far_off(beats: Int) -> Text {
  "a boat is due to you in {beats} beats, and the most for joining is 12"
}

test "an arm can join once its latest boat is 12 beats away" {
  var show = show_with(["ann", "bob"])
  show.juggle_text(a, "3")
  for height in [15, 22, 14] {
    show.throw(b, b, height)
    show.play_beats(1)
  }

  for beats in reverse 13..21 {
    expect show.try_join(b, a) == [too_far_off(beats)]
    show.play_beats(1)
  }

  show.join(b, a)
}

test "the host's boats don't stop a join, and nor do those that the joiner threw to others" {
  var show = troupe_of_three()
  show.throw(b, a, 99)
  show.stop(b)
  show.join(b, a)
}

test "a high boat is the last reason to refuse a join" {
  var show = troupe_of_three()
  di = show.enter("di")
  show.throw(a, b, 99)
  expect show.try_join(b, all_arms[25]) == ["nobody has arm Z"]
  expect show.try_join(b, b) == ["that's your own arm"]
  expect show.try_join(b, di) == ["di isn't in a pattern"]
  expect show.try_join(b, a) == ["you're in that pattern already"]
}

test "a join that's refused leaves both patterns and their proposals alone" {
  var show = troupe_of_three()
  di = show.enter("di")
  show.throw(a, b, 30)
  show.throw(di, di, 30)
  show.juggle_text(di, "3")
  show.juggle_text(a, "A: 1 | B: 4C | C: 4B")
  (arm, host) = each((b, di), (di, b))
  expect show.try_join(arm, host) == [too_far_off(30)]
}

test "a pattern's own throws may be higher than 12, and count against a join" {
  var show = show_with(["ann", "bob"])
  show.juggle_text(a, "(15)0000")
  show.juggle_text(b, "3")
  while show.watch(1) != "a 15" {}
  expect show.try_join(a, b) == [too_far_off(14)]
  show.join(b, a)
}

fn Show.count_cheers(edit self, beats: Int) -> Int {
  @play_beats(beats)
  @take_lines().count(line => line.contains("The passengers cheer"))
}

test "a new pattern gets one cheer, when it has been juggled right through" {
  var show = show_with(["ann", "bob"])
  show.juggle_text(a, "531")
  expect show.count_cheers(5) == 0  // There are three connecting throws first.
  expect show.count_cheers(1) == 1
  expect show.count_cheers(20) == 0

  show.juggle_text(b, "153")
  expect show.count_cheers(20) == 0

  // A pattern that's abandoned partway is still new afterward.
  show.juggle_text(a, "441")
  expect show.count_cheers(2) == 0
  show.juggle_text(a, "531")
  expect show.count_cheers(20) == 0
  show.juggle_text(a, "441")
  show.juggle_text(b, "441")
  expect show.count_cheers(20) == 1
}

test "a pattern that's announced again has to go round again for its cheer" {
  var show = show_with(["ann"])
  for _ in 0..9 {
    show.juggle_text(a, "531")
    expect show.count_cheers(2) == 0
  }

  expect show.count_cheers(1) == 1
}

// Returns the pattern that the arm would keep, or else the reason for refusing.
fn Show.try_keep(self, arm: Arm) -> Text {
  notation.text(@pattern_to_keep(arm) catch e { return e.reason })
}

const too_soon = "juggle it for a whole period first"

test "a pattern can be kept from the beat of its cheer, until it's announced again" {
  var show = show_with(["ann"])
  expect show.try_keep(a) == "you aren't in a pattern"
  show.juggle_text(a, "531")
  while show.count_cheers(1) == 0 { expect show.try_keep(a) == too_soon }
  for _ in 0..5 {
    expect show.try_keep(a) == "5 3 1"
    show.play_beats(1)
  }

  show.juggle_text(a, "531")
  expect show.try_keep(a) == too_soon
}

test "what's kept is the running pattern, and not a proposal" {
  var show = troupe_of_three()
  show.juggle_text(a, "A: 1 | B: 4C | C: 4B")
  expect show.try_keep(each(a, c)) == "A: 3B | B: 3C | C: 3A"
}

test "a lone arm's missing boats are fetched at once, and no other pattern is announced" {
  var show = show_with(["ann"])
  if each(false, true) { show.juggle_text(a, "3") }
  show.play_beats(each(0, 5))
  (written, fetched, afloat) = each(("4", "1 boat", 230), ("9", "6 boats", 225))
  news = show.try_perform(a, written)
  expect news[..2]
    == ["Fetched from the water: {fetched} for ann.", "New pattern for ann: {written}"]
  expect news.size == 3 and show.sky.afloat_count() == afloat
  show.play_beats(12)
  expect show.summary().contains("ann, juggling {written}\n")
}

test "nothing is fetched for too few boats, or for more than nine, which may still fit" {
  var show = show_with(["ann", "bob"])
  expect show.try_perform(a, "2") == ["that pattern uses 2 boats, not the 3 committed to it"]
  for _ in 3..9 { show.scoop(a) }
  expect show.try_perform(a, "(10)") == ["that pattern uses 10 boats, not the 9 committed to it"]
  show.throw(b, a, 12)
  expect show.try_perform(a, "(10)")[0] == "New pattern for ann: (10)"
}

// A newcomer is thrown boats until just this many are afloat. Returns their arm.
fn Show.drain_to(edit self, afloat: Int) -> Arm {
  (hoarder, helper) = (@enter("hoarder"), @enter("helper"))
  while @sky.afloat_count() > afloat {
    @throw(helper, hoarder, 1)
    @scoop(helper)
    @play_beats(1)
  }

  hoarder
}

test "if the water has too few boats, none is fetched and the old pattern goes on" {
  var show = show_with(["ann"])
  show.juggle_text(a, "3")
  _ = show.drain_to(2)
  expect show.try_perform(a, "6") == ["that pattern needs 3 more boats, and the water has only 2"]
  expect show.try_perform(a, "5")[0] == "Fetched from the water: 2 boats for ann."
  expect show.try_perform(a, "6") == ["that pattern needs 1 more boat, and the water has none"]
  expect show.try_perform(a, "64")[0] == "New pattern for ann: 6 4"
}

const eleven = "A: 3 | B: 4C | C: 4B"

test "a troupe's missing boats are fetched at the last agreement, and not before" {
  var show = troupe_of_three()
  expect show.try_perform(c, eleven) == ["cy proposes {eleven} - partners, type `agree`."]
  expect show.try_agree(b) == ["bob agrees."]
  show.play_beats(10)
  expect show.sky.afloat_count() == 225

  news = show.try_agree(a)
  expect news.size == 4
    and news[..3] == [
      "ann agrees.",
      "Fetched from the water: 1 boat for ann, 1 boat for bob.",
      "New pattern for ann & bob & cy: {eleven}",
    ]

  show.play_beats(12)
  expect show.summary().contains("juggling {eleven}\nBoats") and show.sky.afloat_count() == 223
}

test "fetching goes by the arms' letters, and its news is about even an arm that got none" {
  var show = show_with(["zed", "max", "abe"])
  show.scoop(a)
  show.juggle_text(c, "3")
  for arm in [b, a] { show.join(arm, c) }
  show.juggle_text(a, "A: 4 | B: 3 | C: 3")
  for arm in [b, c] { show.agree(arm) }
  show.play_beats(12)

  _ = show.try_perform(a, "C: 6 | B: 3 | A: 3")
  _ = show.try_agree(c)
  show.agree(b)
  expect show.news[1]
    == News { about: [a, b, c], text: "Fetched from the water: 1 boat for max, 1 boat for abe." }
}

test "a troupe may be fetched up to nine boats for each arm, however the rows share them" {
  var show = troupe_of_three()
  expect show.try_perform(a, "A: (28) | B: 0 | C: 0")
    == ["that pattern uses 28 boats, not the 9 committed to it"]
  _ = show.try_perform(a, "A: (27) | B: 0 | C: 0")
  show.agree(b)
  expect show.try_agree(c)[1]
    == "Fetched from the water: 6 boats for ann, 6 boats for bob, 6 boats for cy."
}

test "nothing is fetched for a proposal that has lapsed or was replaced" {
  var show = troupe_of_three(), rng = random.new(1)
  di = show.enter("di")
  _ = show.try_perform(a, eleven)
  show.agree(b)
  match each(0..9) {
    0 => show.juggle_text(a, "A: 3 | B: 3 | C: 3")
    1 => show.surprise(a, edit rng)
    2 => _ = show.try_perform(a, "A: 1 | B: 4C | C: 4B")
    3 => show.stop(b)
    4 => show.exit(b)
    5 => show.join(di, a)
    6 => show.scoop(a)
    7 => show.set_afloat(a)
    else => show.throw(a, b, 12)
  }

  afloat = show.sky.afloat_count()
  for arm in show.arms() {
    expect not show.try_agree(arm).any(line => line.starts_with("Fetched") or line.contains(eleven))
  }

  expect show.sky.afloat_count() == afloat
}

test "a last agreement is refused while the water is short, and the proposal goes on waiting" {
  var show = troupe_of_three()
  is_short_at_first = each(false, true)
  if not is_short_at_first { _ = show.try_perform(a, eleven) }
  hoarder = show.drain_to(1)
  if is_short_at_first { _ = show.try_perform(a, eleven) }

  expect show.try_agree(b) == ["bob agrees."]
  expect show.try_agree(c) == ["that pattern needs 2 more boats, and the water has only 1"]
  show.set_afloat(hoarder)
  expect show.try_agree(c)[2] == "New pattern for ann & bob & cy: {eleven}"
  expect show.sky.afloat_count() == 0
}

// The letters of the arms that each line of news is about.
fn Show.take_subjects(edit self) -> List<Text> {
  @take_news().map(news => all_arms.filter(arm => news.about.has(arm)).map(arm => "{arm}").join(""))
}

test "a move is about the partners from just before it, and a pattern is about its own arms" {
  var show = troupe_of_three()
  _ = show.take_news()
  (d, e) = (show.enter("di"), show.enter("ed"))
  expect show.take_subjects() == ["D", "E"]
  show.juggle_text(d, "3")
  expect show.take_subjects() == ["D", "D"]
  show.join(c, d)
  expect show.take_subjects() == ["ABCD", "AB", "AB", "CD", "CD"]
  show.scoop(a)
  show.set_afloat(d)
  expect show.take_subjects() == ["AB", "AB", "AB", "CD", "CD", "CD"]
  show.throw(a, d, 12)
  expect show.take_subjects() == ["ABCD", "AB", "AB", "CD", "CD"]
  show.throw(e, e, 1)
  expect show.take_subjects() == ["E"]
  show.stop(c)
  expect show.take_subjects() == ["CD", "D", "D"]
  show.stop(d)
  expect show.take_subjects() == ["D"]

  show.juggle_text(a, "A: 5 | B: 1")
  expect show.take_subjects() == ["AB"]
  show.agree(b)
  expect show.take_subjects() == ["AB", "AB", "AB"]
  show.play_beats(20)
  expect show.take_subjects() == ["AB", "AB"]  // the cheer
  show.exit(a)
  expect show.take_subjects() == ["AB", "B", "B"]
}

type Who = Int where 0 <= it < 4
type Height = Int where 1 <= it <= 12

type Step =
  | come_or_go(Who)
  | throw(Who, to: Who, height: Height)
  | scoop(Who)
  | float(Who)
  | surprise(Who, is_agreed: Bool)
  | perform(Who, is_agreed: Bool)
  | join(Who, host: Who)
  | agree(Who)
  | stop(Who)
  | wait(Height)

fn Show.played(self, who: Int) -> Arm {
  @arms().get(who) else fail Refused { reason: "there's no such player" }
}

fn Show.take_step(edit self, step: Step, edit spectator: Spectator, edit rng: Rng) {
  match step {
    :come_or_go(who) => {
      if @arms().get(who) is some(arm) { return @exit(arm) }
      _ = @enter(samples.name("p{rng.below(99)}"))
    }
    :throw(who, to, height) => @throw(@played(who), @played(to), height)
    :scoop(who) => @scoop(@played(who))
    :float(who) => @set_afloat(@played(who))
    :surprise(who, is_agreed) => {
      arm = @played(who)
      @surprise(arm, edit rng)
      if is_agreed {
        for partner in @troupe(arm).filter(other => other != arm) { @agree(partner) }
      }
    }
    :perform(who, is_agreed) => {
      arm = @played(who)
      pattern = @draw_entry(arm, 1 + rng.below(4), edit rng)
      if is_agreed { @perform_checked(arm, pattern) } else { @perform(arm, pattern) }
    }
    :join(who, host) => @join(@played(who), @played(host))
    :agree(who) => @agree(@played(who))
    :stop(who) => @stop(@played(who))
    :wait(beats) => {
      for _ in 0..beats { @play_checked_beat(edit spectator) }
    }
  }
}

// A pattern for the arm's troupe, with up to ten boats for each of them.
fn Show.draw_entry(self, arm: Arm, period: Int, edit rng: Rng) -> Pattern {
  troupe = @troupe(arm)
  samples.draw(troupe, rng.below(10 * troupe.size + 1), period, edit rng)
}

// What some arms have once they're topped up to a total, a level at a time.
fn leveled(take counts: List<Int>, total: Int) -> List<Int> {
  for level in 0..total {
    for index in 0..counts.size {
      if counts[index] == level and counts.sum() < total { counts[index] += 1 }
    }
  }

  counts
}

// Has the whole troupe agree to the pattern, and expects just its missing boats to be fetched.
fn Show.perform_checked(edit self, arm: Arm, pattern: Pattern) {
  (troupe, used) = (@troupe(arm), pattern.boats())
  had = troupe.map(each => @sky.boats_of([each]))
  afloat = @sky.places.count(place => place == :afloat)
  missing = used - had.sum()
  is_allowed = missing == 0 or (0 < missing <= afloat and used <= 9 * troupe.size)

  before = copy @sky.places
  {
    @perform(arm, pattern)
    for partner in troupe.filter(each => each != arm) {
      expect @sky.places == before
      @agree(partner)
    }
  } catch e {
    expect not is_allowed and @sky.places == before

    // The water is blamed just when more boats in it would have been enough.
    expect e.reason.contains("the water") == (missing > 0 and used <= 9 * troupe.size)
    return
  }

  expect is_allowed and @sky.afloat_count() == afloat - missing
  expect troupe.map(each => @sky.boats_of([each])) == leveled(had, used)
  expect @acts.any(act => act.pattern == pattern)
}

type Few = Int where 0 <= it <= 8

test "with few boats afloat, an entry is fetched or else refused for the right reason" (
  afloat: Few,
  seed: u32,
) {
  var show = troupe_of_three(), rng = random.new(seed)
  alone = show.enter("di")
  _ = show.drain_to(afloat)
  for arm in [alone, a, alone, b] {
    show.perform_checked(arm, show.draw_entry(arm, 1 + rng.below(4), edit rng))
  }
}

// An arm that has got into its pattern never has a boat to spare. The beat itself panics
// if the sky refuses one of the acts' throws.
fn Show.play_checked_beat(edit self, edit spectator: Spectator) {
  for act in @acts.filter(act => not act.is_connecting()) {
    for arm in act.pattern.arms() { expect @sky.held_count(arm) <= 1 }
  }

  for line in @take_lines() { spectator.hear(line) }
  spectator.watch(@next_beat())
  @check_acts()
}

fn Show.check_acts(self) {
  for arm in all_arms {
    expect @acts.count(act => act.has(arm)) <= Int(@names.has(arm))
  }

  for act in @acts {
    expect @sky.boats_of(act.pattern.arms()) == act.pattern.boats()
  }

  for place in @sky.places {
    if place is :held(arm) { expect @names.has(arm) }
  }
}

// Takes the steps, and then checks that every act gets into its pattern and keeps it up.
fn play_out(steps: [Step], edit rng: Rng) {
  var show = Show {}, spectator = Spectator()
  for name in ["ann", "bob", "cy"] { _ = show.enter(samples.name(name)) }
  show.juggle_text(a, "3")
  for step in [Step.join(1, 0), :join(2, 1), :wait(5)] + steps {
    show.take_step(step, edit spectator, edit rng) catch _ {}
    show.check_acts()
  }

  for _ in 0..60 { show.play_checked_beat(edit spectator) }
  expect not show.acts.any(act => act.is_connecting())
}

test "whatever the players do, each pattern has its boats and is juggled as announced" (
  steps: List<Step>,
  seed: u8,
) {
  var rng = random.new(seed)
  play_out(steps, edit rng)
}

test "through a long and busy day, each pattern has its boats and is juggled as announced" {
  var rng = random.new(each(0..5))
  steps = List.filled_by(1500, _ => {
    (who, other, height) = (rng.below(4), rng.below(4), 1 + rng.below(12))
    choices: List<Step> = [
      :come_or_go(who),
      :come_or_go(3),
      :throw(who, other, height),
      :scoop(who),
      :float(who),
      :surprise(who, true),
      :surprise(who, false),
      :perform(who, true),
      :perform(who, false),
      :join(who, other),
      :join(other, who),
      :agree(who),
      :stop(who),
      :wait(1),
      :wait(height),
    ]
    choices[rng.below(choices.size)]
  })

  play_out(steps, edit rng)
}

// Any move at all, with the server's highest throws and longest rows.
fn Show.make_any_move(edit self, edit rng: Rng) {
  (arm, other) = (@played(rng.below(@names.size)), @played(rng.below(@names.size)))
  troupe = @troupe(arm)
  match rng.below(18) {
    0 if @names.size > 1 => @exit(arm)
    0 | 1 => _ = @enter(samples.name("p{rng.below(999)}"))
    2 => @throw(arm, other, command.max_height)
    3 | 4 => @throw(arm, other, 1 + rng.below(command.max_height))
    5 | 6 => @scoop(arm)
    7 => @set_afloat(arm)
    8 => @stop(arm)
    9..=12 => @join(arm, other)
    13 => @surprise(arm, edit rng)
    14 | 15 => @perform_checked(arm, @draw_entry(arm, 1 + rng.below(notation.max_period), edit rng))
    else => {
      period = 1 + rng.below(notation.max_period)
      @juggle(arm, samples.draw(troupe, @sky.boats_of(troupe), period, edit rng))
    }
  }

  for partner in troupe {
    @agree(partner) catch _ {}
  }
}

test "with up to 26 arms and all the boats, each pattern has its boats and is juggled as announced" (
  seed: u32,
) {
  set_time_limit(120s)
  var show = Show {}, spectator = Spectator(), rng = random.new(seed)
  (arms, boats_each) = [(1, 9), (3, 1), (8, 5), (26, 9)][rng.below(4)]
  for index in 0..arms {
    arm = show.enter(samples.name("q{index}"))
    for _ in starting_boats..boats_each { show.scoop(arm) }
    for _ in boats_each..starting_boats { show.set_afloat(arm) }
    if arm == a { show.juggle_text(a, "{boats_each}") } else { show.join(arm, a) }
  }

  for _ in 0..40 {
    show.make_any_move(edit rng) catch _ {}
    show.check_acts()
    for _ in 0..[0, 0, 1, 1, 2, 30][rng.below(6)] { show.play_checked_beat(edit spectator) }
  }

  // At worst, every boat has to come down, and then one arm has to throw them all.
  highest = show.sky.places.map(place => if place is :flying(f) { f.left } else { 0 }).max() else 0
  for _ in 0..=highest + show.sky.boats_of(all_arms) {
    if show.acts.any(act => act.is_connecting()) { show.play_checked_beat(edit spectator) }
  }

  expect not show.acts.any(act => act.is_connecting())
  for _ in 0..2 * notation.max_period { show.play_checked_beat(edit spectator) }
}

type Hoard = Int where 100 <= it <= 225

test "patterns are juggled as announced when one arm has been thrown most of the boats" (
  hoard: Hoard,
  seed: u32,
) {
  set_time_limit(120s)
  var show = Show {}, spectator = Spectator(), rng = random.new(seed)
  for name in ["ann", "bob", "cy"] { _ = show.enter(samples.name(name)) }
  for _ in 0..hoard {
    show.throw(b, a, 1)
    show.scoop(b)
    show.play_checked_beat(edit spectator)
  }

  show.surprise(a, edit rng)
  show.join(b, a)
  for _ in 0..8 {
    for _ in 0..rng.below(250) { show.play_checked_beat(edit spectator) }
    show.make_any_move(edit rng) catch _ {}
  }

  for arm in show.arms() {
    show.exit(arm)
    show.play_checked_beat(edit spectator)
  }
}
