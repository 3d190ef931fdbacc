// How patterns are written, as in `531` or `A: 3B 3 | B: 3A 3`. This is the jugglers' siteswap:
// each digit is a throw's height, and a letter after it is the receiver. A height over 9 goes in
// parentheses. A row with no label is the writer's own.
import ./arm { Arm }
import ./command { Mistake, max_height }
import ./pattern { Fault, Pattern, Rows, Slot, Throw }

pub const max_period = 32

pub fn parse(text: Str, writer: Arm) -> Pattern fails Mistake {
  var rows = Rows(), period = 0
  for part in text.split('|') {
    (before, after) = part.cut(':')
    from = if after is none {
      writer
    } else {
      command.parse_arm(before.trim())
        else fail Mistake { advice: "label a row with its arm's letter, as in `A: 3B | B: 3A`" }
    }

    if rows.has(from) { fail Mistake { advice: "arm {from} has two rows" } }
    row = parse_row((after else before).bytes, from) else fail Mistake {
      advice: "write each throw as a height and perhaps an arm, as in `4 4B 1` or `(12)B`",
    }

    if row.size > max_period {
      fail Mistake { advice: "a row has at most {max_period} throws" }
    }

    if row.any(throw => throw.height > max_height) {
      fail Mistake { advice: "the highest throw is {max_height}" }
    }

    period = row.size
    rows[from] = row
  }

  Pattern(rows, period) catch fault { fail Mistake { advice: explain(fault, rows) } }
}

fn parse_row(text: [u8], from: Arm) -> List<Throw>? {
  var row = List<Throw>(), rest = text.trim_start()
  while not rest.is_empty() {
    (digits, after) = if rest[0] == '(' { rest[1..].cut(')') } else { (rest[..1], some(rest[1..])) }
    height = try Size.of(try digits.parse_digits(10))
    rest = try after
    var to = from
    if rest.first() is some(letter) and arm.from_letter(letter) is some(receiver) {
      to = receiver
      rest = rest[1..]
    }

    row.push(Throw { height, to })
    rest = rest.trim_start()
  }

  row
}

fn explain(fault: Fault, rows: Rows) -> Text {
  match fault {
    :empty => "a pattern needs a throw, as in `juggle 3`"
    :uneven_rows => "every row needs the same number of throws"
    :outsider(arm) => "a boat goes to arm {arm}, which has no row"
    :passed_rest(arm) => "a 0 is a rest, so arm {arm} can't pass it"
    :clash(one, other) => {
      is_rest = [one, other].any(slot => rows[slot.arm][slot.beat].height == 0)
      problem = if is_rest {
        "a boat would come down on a rest"
      } else {
        "two boats would land together"
      }

      "{problem}: see {point_at(one, rows)} and {point_at(other, rows)}"
    }
  }
}

fn point_at(slot: Slot, rows: Rows) -> Text {
  "{slot.arm}'s {throw_text(slot.arm, rows[slot.arm][slot.beat])} on beat {slot.beat + 1}"
}

pub fn throw_text(from: Arm, throw: Throw) -> Text {
  height = if throw.height > 9 { "({throw.height})" } else { "{throw.height}" }
  if throw.to == from { height } else { "{height}{throw.to}" }
}

pub fn rows_text(rows: Rows) -> Text {
  rows.keys()
    .sorted()
    .map(arm => {
      throws = rows[arm].map(throw => throw_text(arm, throw)).join(" ")
      if rows.size == 1 { throws } else { "{arm}: {throws}" }
    })
    .join(" | ")
}

pub fn text(pattern: Pattern) -> Text { rows_text(pattern.rows) }
