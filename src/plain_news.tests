// Who should be sent each line of news. This knows nothing of the game but the text of the news and
// of what each guest typed.

// Reads all the news, to work out which arms each line is about.
pub type Reader {
  letters: Map<Text, Text> = Map(),        // by the player's name
  troupes: Map<Text, List<Text>> = Map(),  // the letters of each player and their partners
  previous: List<Text> = [],               // what the last line was about
}

pub fn Reader.new() -> Reader { Reader {} }

// Returns the letters of the arms that the line is about.
pub fn Reader.about(edit self, line: Str) -> List<Text> {
  words = line.trim_prefix("* ").words().list()
  (name, verb, heading) = (words[0], words[1], line.cut(':').0)
  if heading.cut_text(" for ").1 is some(list) {  // a new pattern or a cheer
    names = list.split_text(" & ").map(each => copy each)
    @previous = names.map(each => copy @letters[each])
    for each in names { @troupes[each] = @previous }
  } else if heading == "* Fetched from the water" {
    @previous = @troupes[words[7].trim_chars(ascii_set(",."))]
  } else if verb == "takes" {
    @letters[name] = words[3][..1]
    @troupes[name] = [@letters[name]]
    @previous = @troupes[name]
  } else if verb == "erases" {
    @previous = [@letters[name]]
  } else if not (line.contains("onnecting throws") or line.contains("shouts someone")) {
    @previous = @troupes[name]
    if verb == "joins" { @previous += @troupes[words[2].trim_suffix(".")] }
    if verb == "throws" and words[5] == "to" { @previous += @troupes[words[6].trim_suffix(",")] }
    if verb == "stops" { @troupes[name] = [@letters[name]] }
  }

  @previous
}

pub type PlainGuest {
  pub readonly name: Text,
  letter: Text? = none,
  followed: Text? = none,  // none for all the arms
  is_chart_on: Bool = true,
  is_paused: Bool = false,
}

pub fn PlainGuest.new(name: Str) -> PlainGuest { PlainGuest { name } }

pub fn PlainGuest.types(edit self, line: Str) {
  if line == "" {
    @is_paused = @is_chart_on
    @is_chart_on = not @is_chart_on
  } else if line.strip_prefix("chart ") is some(setting) {
    @is_paused = false
    @is_chart_on = setting != "off"
    if setting == "on" { @followed = none } else if setting != "off" { @followed = setting }
  }
}

pub fn PlainGuest.is_sent(edit self, line: Str, about: [Text]) -> Bool {
  if line.strip_prefix("* {@name} takes arm ") is some(rest) { @letter = rest[..1] }
  if about.any(letter => @letter == letter) { return true }
  if @is_paused { return false }
  followed = @followed else return true
  about.any(letter => followed.contains(letter))
}
