// Reads the lines that visitors type.

const max_name_size = 12

// Everyone sees a name, so it mustn't be able to pass for a message or to control a terminal.
pub type Name = Text
  where 1 <= it.size <= max_name_size, it.bytes.all(byte => byte.is_letter() or byte.is_digit())

pub type Command = play(Name) | help | quit

// A line that isn't a command, with advice for whoever typed it.
pub data Mistake { advice: Text }

pub const help = """
  play NAME      take an arm of the kraken
  help           this list
  quit           go home
  """

pub fn parse(line: Str) -> Command {
  (verb, after) = line.trim().cut(' ')
  rest = (after else "").trim()
  match verb.lower_ascii() {
    "play" => :play(Name.of(rest) else fail Mistake {
      advice: "a name is 1 to {max_name_size} letters or digits, as in `play ann`",
    })
    "help" if rest.is_empty() => :help
    "quit" if rest.is_empty() => :quit
    else => fail Mistake { advice: "that isn't a command, but `help` lists them" }
  }
}

expect parse("  PLAY  Ann ") == :play("Ann")
expect parse("play") fails Mistake { .. }
expect parse("play ann: hi") fails Mistake { .. }
expect parse("quit now") fails Mistake { .. }
