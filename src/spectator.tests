// A spectator reads the announcements and the chart as a guest would, and expects the chart to show
// just what was announced, and a cheer for each pattern that's new. It knows nothing else of the
// game, and reads the text for itself.
import ./arm { Arm }
import ./chart { Cell }
import ./pattern { Throw }
import ./plain_audience { PlainAudience }

// A throw as it's written. The receiver is "" if it's the thrower.
data Toss { height: Int, to: Text }

const rest = Toss { height: 0, to: "" }

// Each arm's letter, and its throws.
type Rows = Map<Text, List<Toss>>

// What was announced for a troupe.
data Promise {
  cheer: Text,  // as in "ann & bob: they've never seen A: 3B | B: 3A!"
  pattern: Rows,
  wait: Int = 0,
  connecting: Rows = Rows(),
  age: Int = 0,
  // The pattern's first beat isn't announced, so these are the ones that fit what's been seen.
  starts: List<Int>,
}

pub type Spectator {
  letters: Map<Text, Text> = Map(),  // by the player's name
  promises: List<Promise> = [],
  by_hand: Map<Text, Toss> = Map(),  // this beat's, by the arm's letter
  beat: Int = 0,
  landings: Map<(Text, Int), Text> = Map(),  // the boat that comes down to an arm on a beat
  audience: PlainAudience = PlainAudience(),
  cheers_owed: List<Text> = [],
}

pub fn Spectator.new() -> Spectator { Spectator {} }

fn number(text: Str) -> Int { text.to_int() else panic("{text} isn't a number") }

// The number in a line that says "after 3 beats" or "in 1 beat".
fn beats_in(line: Str) -> Int { number(line.cut_text(" beat").0.cut_last(' ').1 else "") }

fn read_toss(word: Str) -> Toss {
  height = word.trim_chars(ascii_set_where(c => c is 'A'..='Z'))
  Toss { height: number(height.trim_chars(ascii_set("()"))), to: word[height.size..] }
}

// A row with no label belongs to the troupe's only arm.
fn read_rows(text: Str, troupe: [Text]) -> Rows {
  var rows = Rows()
  for part in text.split('|') {
    (before, after) = part.cut(':')
    letter = if after is none { troupe[0][..] } else { before.trim() }
    rows[letter] = (after else before).words().map(word => read_toss(word))
  }

  expect rows.keys() == troupe
  rows
}

fn Spectator.release(edit self, letter: Str) {
  @promises.retain(promise => not promise.pattern.has(letter))
}

pub fn Spectator.hear(edit self, line: Str) {
  words = line.words().list()
  (heading, throws) = line.cut(':')
  if heading.strip_prefix("New pattern for ") is some(names) {
    troupe = names.split_text(" & ").map(name => copy @letters[name])
    for letter in troupe { @release(letter) }
    pattern = read_rows(throws else "", troupe)
    @promises.push(Promise {
      cheer: "{names}: they've never seen{throws else ""}!",
      pattern,
      starts: List.filled_by(pattern[troupe[0]].size, at => at),
    })
  } else if line.contains("onnecting throws") {
    edit promise = @promises[@promises.size - 1]
    if heading.contains("after") { promise.wait = beats_in(heading) }
    if throws is some(text) { promise.connecting = read_rows(text, promise.pattern.keys()) }
  } else if line.cut_text("The passengers cheer for ").1 is some(cheer) {
    expect @cheers_owed.first() == cheer
    @cheers_owed.remove(0)
  } else if words[1] == "takes" {
    @letters[words[0]] = words[3][..1]
  } else if words[1] is "lets" | "stops" | "joins" {
    @release(@letters[words[0]])
  } else if words[1] == "throws" {
    from = @letters[words[0]]
    to = if words[5] == "to" { @letters[words[6].trim_suffix(",")][..] } else { "" }
    @by_hand[from] = Toss { height: beats_in(line), to }
  }
}

// Reads one beat's row of the chart.
pub fn Spectator.watch(edit self, row: [Cell]) {
  expect @cheers_owed == []

  var seen = Map<Text, (Toss, Bool)>()
  for cell in row {
    expect cell.text.find('|') == 6  // Otherwise its boats don't line up with the row above.
    letter = cell.title[..1]
    seen[letter] = @read_hand(letter, cell.text.cut('|').0)
  }

  for letter, toss in replace(edit @by_hand, Map()) {
    if seen.has(letter) {
      expect seen.put(letter, (rest, false)) == (toss, false)
    } else {
      @note_landing(letter, toss, "?")  // The thrower has gone, and so has their column.
    }
  }

  for letter, hand in seen {
    if not @promises.any(promise => promise.pattern.has(letter)) { expect hand == (rest, false) }
  }

  for edit promise in @promises {
    promise.check(seen)
    has_gone_round = promise.age == promise.lead_in() + promise.pattern.values()[0].size
    if has_gone_round and @audience.watch(with_arms(promise.pattern)) {
      @cheers_owed.push(promise.cheer)
    }
  }

  for cell in row {
    @check_catches(cell.title[..1], cell.text.cut('|').1 else "")
  }

  @beat += 1
}

// Returns the arm's throw, and whether it's marked as a connecting one.
fn Spectator.read_hand(edit self, letter: Str, text: Str) -> (Toss, Bool) {
  if not text[0].is_letter() { return (rest, false) }
  (boat, word) = (text[..1], text[1..].trim())
  toss = read_toss(word.trim_suffix("*"))
  @note_landing(letter, toss, boat)
  (toss, word.ends_with("*"))
}

fn Spectator.note_landing(edit self, from: Str, toss: Toss, boat: Str) {
  to = if toss.to == "" { from } else { toss.to[..] }
  expect @landings.put((to, @beat + toss.height), boat) is none
}

fn arm_named(letter: Str) -> Arm { Arm { index: Int(letter[0]) - 65 } }

fn with_arms(rows: Rows) -> pattern.Rows {
  Map.of_pairs(
    rows.map(
      (letter, row) => (
        arm_named(letter),
        row.map(toss => Throw {
          height: toss.height,
          to: arm_named(if toss.to == "" { letter } else { toss.to }),
        }),
      )
    )
  )
}

// The number of beats before the pattern itself.
fn Promise.lead_in(self) -> Int { @wait + (@connecting.values().first()?.size else 0) }

fn Promise.check(edit self, seen: Map<Text, (Toss, Bool)>) {
  lead_in = @lead_in()
  for letter, row in @pattern {
    if @age < @wait {
      expect seen[letter] == (rest, false)
    } else if @age < lead_in {
      toss = @connecting[letter][@age - @wait]
      expect seen[letter] == (toss, toss != rest)
    } else {
      @starts.retain(start => seen[letter] == (row[(start + @age - lead_in) % row.size], false))
      expect not @starts.is_empty()
    }
  }

  @age += 1
}

// Each boat drifts toward the arm that it was thrown to, and no other boat does.
fn Spectator.check_catches(self, letter: Str, text: Str) {
  for ahead in 1..=9 {
    boat = @landings.get((letter, @beat + ahead)) else "."
    shown = text[ahead - 1..ahead]
    expect shown == boat or (boat == "?" and shown != ".")
  }
}
