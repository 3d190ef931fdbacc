// Reads the lines that visitors type.
import ./arm { Arm }
import ./chart

const max_name_size = 12
pub const max_height = 99

// Everyone sees a name, so it mustn't be able to pass for a message or to control a terminal.
pub type Name = Text
  where 1 <= it.size <= max_name_size, it.bytes.all(byte => byte.is_letter() or byte.is_digit())

pub type Height = Int where 1 <= it <= max_height

pub type Command =
  | play(Name)
  | move(Move)
  | keep(title: Name)
  | erase(title: Name)
  | book(title: Name?)
  | chart(chart.Setting)
  | look
  | help
  | quit

// What an arm can do with its boats. A throw with no receiver goes to the thrower.
pub type Move =
  | throw(height: Height, to: Arm?)
  | scoop
  | float
  | juggle(Text)
  | perform(title: Name, arms: List<Arm>)
  | surprise
  | join(Arm)
  | agree
  | stop

// A line that isn't a command, with advice for whoever typed it.
pub data Mistake { advice: Text }

pub const help = """
  play NAME      take an arm of the kraken
  throw 4 B      throw a boat to arm B, to land in 4 beats (or `throw 4`, to yourself)
  scoop, float   lift a boat out of the water, or set one down
  juggle 531     repeat a pattern: a height for each beat, whose average is your number of boats
  surprise       have the kraken think of a pattern that the passengers haven't seen
  join B         be woven into arm B's pattern, along with your boats
  juggle A: 3B 3 | B: 3A 3
                 propose a pattern to your partners, with a row for each arm
  agree          accept a partner's proposal
  stop           drop out of your pattern
  keep Ferry     write your pattern in the harbor's book, once it has gone round for a whole period
  erase Ferry    take out a pattern that was kept under your name
  book           list the book's patterns (or `book Ferry`, to read one)
  perform Ferry  juggle or propose a pattern from the book, with its rows dealt to your pattern's
                 arms in alphabetical order (or `perform Ferry C A`, to give C the first row)
  chart A C      follow just these arms, on the chart and in the news (or `chart on`, for all)
  chart off      hide the chart and end any pause, to get only the news of the arms you follow
  (empty line)   pause the chart and the news while you type, or start them again
  look           who has what
  help           this list
  quit           go home

  You can throw higher than 12 only to yourself or a partner (an arm in your pattern), and you can't
  join while a boat is due to you in more than 12 beats. `play` gives you the first free arm that
  isn't due such a boat, or else the one whose last boat lands soonest.

  Everyone shares the book, and a watcher can read it too. It holds 500 patterns, and no title or
  pattern twice: other arms, another starting beat or more repeats don't make a new one. `(fits)`
  marks those for just as many arms and boats as you and your partners have. If the server was
  started with --data, the book and the passengers' memory outlast a restart.

  If you're short of boats for a pattern in the book, `perform` fetches the rest from the water as
  it begins, each for the arm that then has the fewest. It's refused if the pattern uses more than
  nine boats for each arm, or if too few are afloat. `juggle` and `surprise` never fetch.

  You always get your replies, and the news about your own arm. News that you miss isn't sent later,
  but `look` shows every arm.

  The chart has a row for each beat. `a 3B  |bc.d.....` is an arm throwing boat a to arm B with a
  height of 3, while it's due to catch b, c and d in 1, 2 and 4 beats. A * marks a connecting
  throw, a + a boat that's above the chart, and (2) an arm that's just holding two boats.
  """

pub fn parse(line: Str) -> Command {
  (verb, after) = line.trim().cut(' ')
  rest = (after else "").trim()
  match verb.lower_ascii() {
    "play" => :play(Name.of(rest) else fail Mistake {
      advice: "a name is 1 to {max_name_size} letters or digits, as in `play ann`",
    })
    "throw" => :move(parse_throw(rest) else fail Mistake {
      advice: "give a height from 1 to {max_height} and an arm's letter, as in `throw 4 B`",
    })
    "scoop" if rest.is_empty() => :move(:scoop)
    "float" if rest.is_empty() => :move(:float)
    "juggle" => :move(:juggle(rest))
    "join" => :move(:join(parse_arm(rest)
      else fail Mistake { advice: "give an arm's letter, as in `join B`" }))
    "surprise" if rest.is_empty() => :move(:surprise)
    "agree" if rest.is_empty() => :move(:agree)
    "stop" if rest.is_empty() => :move(:stop)
    "perform" => :move(parse_perform(rest))
    "keep" => :keep(parse_title(rest))
    "erase" => :erase(parse_title(rest))
    "book" => :book(if rest.is_empty() { none } else { parse_title(rest) })
    "chart" => :chart(parse_chart(rest)
      else fail Mistake { advice: "try `chart on`, `chart off` or some arms, as in `chart A C`" })
    "" => :chart(:toggle)
    "look" if rest.is_empty() => :look
    "help" if rest.is_empty() => :help
    "quit" if rest.is_empty() => :quit
    else => fail Mistake { advice: "that isn't a command, but `help` lists them" }
  }
}

pub fn parse_arm(word: Str) -> Arm? {
  if word.size == 1 { arm.from_letter(word[0]) } else { none }
}

fn parse_title(word: Str) -> Name {
  Name.of(word) else fail Mistake {
    advice: "a title is 1 to {max_name_size} letters or digits, such as `Ferry`",
  }
}

fn parse_perform(text: Str) -> Move {
  (title, letters) = text.cut(' ')
  :perform(
    parse_title(title),
    (letters else "").words().map(word => parse_arm(word)
      else fail Mistake { advice: "give each arm's letter, as in `perform Ferry C A`" }),
  )
}

fn parse_throw(text: Str) -> Move? {
  end = text.bytes.find_where(byte => not byte.is_digit()) else text.size
  height = try Height.of(try text[..end].parse_digits(10))
  receiver = text[end..].trim()
  :throw(height, if receiver.is_empty() { none } else { some(try parse_arm(receiver)) })
}

fn parse_chart(text: Str) -> chart.Setting? {
  match text.lower_ascii() {
    "" | "on" => :on([])
    "off" => :off
    else => {
      var arms = List<Arm>()
      for word in text.words() { arms.push_unique(try parse_arm(word)) }
      :on(arms)
    }
  }
}

expect parse("chart c A c") == :chart(:on([Arm { index: 2 }, Arm { index: 0 }]))
expect parse("chart bob") fails Mistake { .. }
expect parse("throw 99") == :move(:throw(99, none))
expect ["throw 4b", "throw 4  B"].all(line => parse(line) == :move(:throw(4, Arm { index: 1 })))

expect parse(
  "throw {each("", "0", "100", "-1", "4 bob", "4é", "99999999999999999999")}"
) fails Mistake { .. }

expect parse("  PLAY  Ann ") == :play("Ann")
expect parse("play") fails Mistake { .. }
expect parse("play ann: hi") fails Mistake { .. }
expect parse("perform Ferry  b B") == :move(:perform("Ferry", List.filled(2, Arm { index: 1 })))
expect parse("KEEP  Ferry") == :keep("Ferry") and parse("book") == :book(none)

expect parse(
  each("perform", "perform Ferry bob", "keep", "erase", "keep a b", "keep ThirteenBytes", "book é")
) fails Mistake { .. }

expect parse("quit now") fails Mistake { .. }
