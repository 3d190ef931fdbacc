// What guests do in a scene. Each is known by the name of their connection.
import server/scenarios { close, wait, write_bytes, write_bytes_until }
import ../main { beat, quick_beat }

// Sends text on the named connection, which stays open, and returns what arrives within a second.
pub fn send(connection: Str, text: Str) -> Text {
  write_bytes(connection, text, 1s).bytes().utf8_lossy()
}

pub fn receive(connection: Str) -> Text { send(connection, "") }

// The last line that the guest is sent, after typing one.
pub fn answer(name: Str, line: Str) -> Text {
  send(name, "{line}\n").lines().last() else panic("{line} got no answer")
}

pub fn news_in(text: Str) -> List<Text> {
  text.lines().filter_map(line => copy try line.strip_prefix("* "))
}

pub fn news_for(connection: Str) -> List<Text> { news_in(receive(connection)) }

// The news that the guest is sent for typing a line, without any from before it.
pub fn news_of(name: Str, line: Str) -> List<Text> {
  _ = receive(name)
  news_in(send(name, "{line}\n"))
}

// Asks on a new connection.
pub fn ask(line: Str) -> Text {
  _ = send("asker", "\n")
  reply = send("asker", "{line}\n")
  close("asker")
  reply
}

pub fn expect_afloat(count: Int) { expect ask("look").ends_with(" {count} afloat.\n") }

// Each player takes an arm, and juggles their pattern until it can be kept.
pub fn warm_up(players: [(Str, Str)]) {
  for (name, pattern) in players { _ = send(name, "play {name}\nchart Z\njuggle {pattern}\n") }
  wait(quick_beat * 8)
  for (name, _) in players { _ = receive(name) }
}

// Returns just after the cheer.
pub fn earn_a_cheer(name: Str, pattern: Str) {
  _ = send(name, "play {name}\nchart Z\njuggle {pattern}\n")
  heard = write_bytes_until(name, "", quick_beat * 9, reply => reply.bytes().contains("shouts"))
  expect heard.bytes().contains("The passengers cheer for {name}")
}

pub fn is_cheered(name: Str, pattern: Str) -> Bool {
  _ = send(name, "play {name}\nchart Z\njuggle {pattern}\n")
  wait(quick_beat * 9)
  receive(name).contains("The passengers cheer for {name}")
}

pub fn wait_for_a_cheer(name: Str) {
  while not receive(name).contains("The passengers cheer") { wait(beat) }
}

// The player juggles a pattern until it can be kept, and keeps it.
pub fn juggle_and_keep(name: Str, pattern: Str, title: Str) {
  _ = send(name, "juggle {pattern}\n")
  wait_for_a_cheer(name)
  expect answer(name, "keep {title}").starts_with("* {name} keeps {title}: ")
}

pub const unsaved = "Refused: the book couldn't be saved, so it stays as it was.\n"

pub const three = "Three: 1 arm, 3 boats, kept by ann\n"
pub const bobs = "Bobs: 1 arm, 3 boats, kept by bob\n"

pub fn ann_keeps_three() {
  warm_up([("ann", "3")])
  expect answer("ann", "keep Three") == "* ann keeps Three: 3"
  wait(2s)
}

pub fn bob_keeps_bobs() {
  warm_up([("bob", "441")])
  expect answer("bob", "keep Bobs") == "* bob keeps Bobs: 4 4 1"
}

// Keeps the player's pattern under their name, or erases it if it's among the `titles`, which are
// those that the players have been told are in the book. Returns false if it couldn't be saved.
pub fn keep_or_erase(name: Str, edit titles: Set<Text>) -> Bool {
  verb = if titles.has(name) { "erase" } else { "keep" }
  reply = write_bytes_until(name, "{verb} {name}\n", 60s, heard => heard.bytes().ends_with("\n"))
  if reply.bytes() == unsaved { return false }
  expect reply.bytes().starts_with("* {name} {verb}s {name}")
  if not titles.add(name) { titles.swap_remove(name) }
  true
}

pub fn listed_titles() -> Set<Text> {
  Set.of(ask("book").lines().filter(line => line.has(':')).map(line => copy line.cut(':').0))
}

pub const new_patterns: List<Text> = ["531", "423", "51", "42", "522", "504"]
