// What guests do in a scene. Each is known by the name of their connection, which stays open.
import server/scenarios { close, wait, write_bytes, write_bytes_until }
import ../main { quick_beat }

// Returns all that the guest had yet to read, and then the reply, if one comes within a second.
pub fn send(guest: Str, text: Str) -> Text { write_bytes(guest, text, 1s).bytes().utf8_lossy() }

pub fn receive(guest: Str) -> Text { send(guest, "") }

// Lets time pass just until the guest is sent the text. Returns false if that takes too long.
pub fn hears(guest: Str, text: Str, limit: Duration) -> Bool {
  write_bytes_until(guest, "", limit, reply => reply.bytes().contains(text)).bytes().contains(text)
}

// A new guest types one line and leaves. Returns the reply, with no greeting, chart or news.
pub fn ask_as_visitor(line: Str) -> Text {
  _ = send("visitor", "\n")
  reply = send("visitor", "{line}\n")
  close("visitor")
  reply
}

pub fn last_line(heard: Str) -> Text { heard.lines().last() else panic("nothing was heard") }

// Just the lines of news, without their stars.
pub fn news_in(heard: Str) -> List<Text> {
  heard.lines().filter_map(line => copy try line.strip_prefix("* "))
}

// The rest are for a server with the quick beat.

// Nobody has arm Z, so following it leaves the player with only their own news.
fn start_juggling(name: Str, pattern: Str) {
  _ = send(name, "play {name}\nchart Z\njuggle {pattern}\n")
}

// Each player juggles their pattern until it can be kept, and any cheer for it has been saved.
pub fn get_ready_to_keep(players: [(Str, Str)]) {
  for (name, pattern) in players { start_juggling(name, pattern) }
  wait(quick_beat * 8)
  for (name, _) in players { _ = receive(name) }
}

// The player juggles the pattern. If it's cheered, this returns at once, before that's saved.
pub fn is_cheered(name: Str, pattern: Str) -> Bool {
  start_juggling(name, pattern)
  hears(name, "The passengers cheer for {name}", quick_beat * 9)
}

// Patterns of three boats that no helper here juggles.
pub const new_patterns: List<Text> = ["531", "423", "51", "42", "522", "504"]

pub const three = "Three: 1 arm, 3 boats, kept by ann\n"

pub fn ann_keeps_three() {
  get_ready_to_keep([("ann", "3")])
  expect send("ann", "keep Three\n") == "* ann keeps Three: 3\n"
  wait(2s)
}

pub const unsaved = "Refused: the book couldn't be saved, so it stays as it was.\n"

// Keeps the player's pattern under their name, or erases it if it's among the `titles`, which are
// those that the players have been told are in the book. Returns false if it couldn't be saved.
pub fn keep_or_erase(name: Str, edit titles: Set<Text>) -> Bool {
  verb = if titles.has(name) { "erase" } else { "keep" }
  reply = write_bytes_until(name, "{verb} {name}\n", 60s, heard => heard.bytes().ends_with("\n"))
  if reply.bytes() == unsaved { return false }
  expect reply.bytes().starts_with("* {name} {verb}s {name}")
  if not titles.add(name) { titles.swap_remove(name) }
  true
}

pub fn listed_titles() -> Set<Text> {
  Set.of(
    ask_as_visitor("book").lines().filter(line => line.has(':')).map(line => copy line.cut(':').0)
  )
}
