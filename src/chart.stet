// The scrolling chart, which has a row for each beat and a column for each arm:
//
//     A ann             B bob
//     a 3B  |bcd......  d 3A  |efa......
//
// Here ann throws boat a to arm B with a height of 3, and catches b, c and d on the next three
// beats. From row to row, each boat drifts left toward the arm that will catch it. A * marks a
// connecting throw.
import ./act { Act }
import ./arm { Arm }
import ./command { Name }
import ./fleet
import ./sky { Sky }

const beats_ahead = 9
const throw_width = 6
const column_width = 18
const rows_per_heading = 20

// One beat of one arm.
pub data Cell { arm: Arm, title: Text, text: Text, is_active: Bool }

// Call this once the beat's throws have been made.
pub fn cells(sky: Sky, names: Map<Arm, Name>, acts: [Act]) -> List<Cell> {
  names.keys().sorted().map(arm => Cell {
    arm,
    title: "{arm} {names[arm]}",
    text: "{hand(sky, acts, arm).pad_end(throw_width)}|{incoming(sky, arm)}",
    is_active: sky.places.any(place => place is :flying(f) and (f.from == arm or f.to == arm)),
  })
}

// What the arm threw on this beat, or else how many boats it's holding.
fn hand(sky: Sky, acts: [Act], arm: Arm) -> Text {
  for boat, place in sky.places {
    if place is :flying(flight) and place.is_just_thrown_by(arm) {
      receiver = if flight.to == arm { "" } else { "{flight.to}" }
      mark = if acts.any(act => act.has_connecting_throw(arm)) { "*" } else { "" }
      throw = "{flight.height}{receiver}{mark}"
      gap = if throw.size + 2 <= throw_width { " " } else { "" }
      return "{fleet.letter(boat)}{gap}{throw}"
    }
  }

  held = sky.held_count(arm)
  if held == 0 { "" } else { "({held})" }
}

fn incoming(sky: Sky, arm: Arm) -> Text {
  var text = ""
  for beats in 1..=beats_ahead {
    text.add(if sky.due(arm, beats) is some(boat) { fleet.letter(boat) } else { "." })
  }

  if sky.places.any(place => place is :flying(f) and f.to == arm and f.left > beats_ahead) {
    text.add("+")
  }

  text
}

// With no arms, `on` shows them all.
pub type Setting = on(List<Arm>) | off | toggle

// A pause stops the news as well as the chart.
table Mode | reply: Str {
  on       | "The chart is on."
  paused   | "The chart is paused. An empty line starts it again."
  off      | "The chart is off. An empty line starts it again."
}

// One guest's chart, and the news that they've asked for.
pub type View {
  mode: Mode = :on,
  arms: List<Arm> = [],  // The arms that they follow, or none if they follow them all.
  heading: Text = "",
  rows_since_heading: Int = 0,
}

pub fn View.new() -> View { View {} }

// Returns a message for the guest.
pub fn View.set(edit self, setting: Setting) -> Text {
  self = match setting {
    :on(arms) => View { arms }
    :off => View { mode: :off, arms: @arms }
    :toggle => View { mode: if @mode is :on { :paused } else { :on }, arms: @arms }
  }

  @mode.reply
}

fn View.follows(self, arm: Arm) -> Bool { @arms.is_empty() or @arms.has(arm) }

pub fn View.wants_news(self, about: [Arm]) -> Bool {
  @mode is not :paused and about.any(arm => @follows(arm))
}

// Returns the lines to send for a beat. The chart stands still while nothing on it is flying.
pub fn View.draw(edit self, row: [Cell]) -> List<Text> {
  if @mode is not :on { return [] }
  shown = row.filter(cell => @follows(cell.arm))
  if not shown.any(cell => cell.is_active) {
    @heading = ""
    return []
  }

  var lines = List<Text>()
  heading = in_columns(shown.map(cell => cell.title))
  if heading != @heading or @rows_since_heading == rows_per_heading {
    lines.push(heading)
    @heading = heading
    @rows_since_heading = 0
  }

  lines.push(in_columns(shown.map(cell => cell.text)))
  @rows_since_heading += 1
  lines
}

fn in_columns(texts: [Text]) -> Text {
  "  {texts.map(text => text.pad_end(column_width)).join("").trim_end()}"
}
