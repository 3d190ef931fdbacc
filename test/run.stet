// Runs the built server at full size: every arm and every boat in the longest pattern, before a
// crowd.
import net
import ./driver { connect, letters, longest_pattern, say, wait_for }

const crowd_size = 500

fn main() {
  server = driver.start_server(["--beat", "20ms"])

  var players = List<net.Conn>()
  for index in 0..letters.size {
    player = connect()
    say(player, "chart off\nplay p{index}\n{"scoop\n".repeat(6)}juggle 9", "for p{index}: 9\n")
    if index > 0 { say(player, "join A", "p{index} joins p0") }
    players.push(player)
  }

  var crowd = List<net.Conn>()
  for _ in 0..crowd_size { crowd.push(connect()) }
  for guest in crowd { wait_for(guest, "Z p25\n") }

  say(players[0], "juggle {longest_pattern()}", "p0 proposes")
  for player in players[1..] { player.add("agree\n".bytes) }
  wait_for(players[0], "they've never seen A: (97)B (97)B (65)B 1B")
  for guest in crowd { wait_for(guest, "they've never seen A: (97)B") }
  say(players[0], "look", " flying, 0 afloat.\n")
  say(players[0], "surprise", "p0 proposes")

  // The others leave in mid-flight, and the first arm can carry on alone.
  crowd.clear()
  players.truncate(1)
  wait_for(players[0], "New pattern for p0: ")
  say(players[0], "surprise", "The passengers cheer for p0: ")

  driver.stop_server(server)
}
