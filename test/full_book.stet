// Has 26 players fill the built server's book at once, with the longest pattern as its last entry,
// and then kills the server and performs that one: by arms that have no boats, and by other arms.
import exec
import net
import tasks
import ./driver { connect, letters, longest_pattern, say, wait_for }

// 528 different patterns of three boats, in which two throws are high and the others are rests.
fn solos() -> List<Text> {
  var written = List<Text>()
  for period in 1..=32 {
    for other in 0..period {
      heights = List.filled_by(period, beat => period * (2 * Int(beat == 0) + Int(beat == other)))
      written.push(heights.map(height => "({height})").join(""))
    }
  }

  written
}

fn seat_players() -> List<net.Conn> {
  List.filled_by(letters.size, index => {
    player = connect()
    say(player, "\nplay p{index}", "Try `juggle 3`")  // They pause the others' news.
    player
  })
}

fn form_one_troupe(players: [net.Conn]) {
  for index, player in players {
    say(player, "{"scoop\n".repeat(6)}juggle 9", "for p{index}: 9\n")
    if index > 0 { say(player, "join A", "p{index} joins p0") }
  }
}

fn has_landed(player: net.Conn, index: Int) -> Bool {
  player.add("look\n".bytes)
  var heard = List<u8>()
  while not heard.ends_with("afloat.\n") {
    heard.extend(player.next() else panic("the connection closed"))
  }

  heard.contains(" p{index}: 3 held")
}

fn fill_the_book(players: [net.Conn]) {
  patterns = solos()
  _ = tasks.map_index(players.size, index => {
    for number in index..499 by players.size {
      say(players[index], "juggle {patterns[number]}", "The passengers cheer")
      say(players[index], "keep t{number}", "keeps t{number}: ")
    }

    // The high boats have to come down before the arm can join.
    say(players[index], "stop", "stops juggling")
    while not has_landed(players[index], index) {}
  })

  form_one_troupe(players)
  say(players[0], "juggle {longest_pattern()}", "p0 proposes")
  for player in players[1..] { player.add("agree\n".bytes) }
  wait_for(players[0], "they've never seen A: (97)B")
  say(players[0], "keep Longest", "keeps Longest: A: (97)B (97)B (65)B 1B")
}

fn fetch_the_whole_fleet(players: [net.Conn]) {
  for index, player in players {
    say(player, "{"float\n".repeat(3)}juggle 0", "for p{index}: 0\n")
    if index > 0 { say(player, "join A", "p{index} joins p0") }
  }

  say(players[0], "perform longest", "p0 proposes")
  for player in players[1..] { player.add("agree\n".bytes) }
  shares = List.filled_by(players.size, index => "9 boats for p{index}").join(", ")
  wait_for(players[0], "* Fetched from the water: {shares}.\n* New pattern for p0 & p1 & ")
  say(players[0], "look", " flying, 0 afloat.\n")
}

fn main() {
  options: List<Text> = ["--beat", "10ms", "--data", "harbor"]
  first = driver.start_server(options)
  fill_the_book(seat_players())
  if exec.stop(first, :kill, 10s) is not :killed(_) { panic("the server wasn't killed") }

  second = driver.start_server(options)
  fetch_the_whole_fleet(seat_players())
  driver.stop_server(second)

  third = driver.start_server(options)
  players = seat_players()
  form_one_troupe(players)
  say(players[0], "book", "t99: 1 arm, 3 boats, kept by p21\n")
  say(players[0], "book longest", "(fits)\n{longest_pattern()}\n")
  backward = letters.bytes.reversed().map(letter => "{Char(letter)}").join(" ")
  say(players[0], "perform longest {backward}", "p0 proposes A: (97)Z (97)Z (65)Z 1Z")
  say(players[0], "erase longest", "p0 erases Longest.")
  driver.stop_server(third)
}
