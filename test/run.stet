// Runs the built server at full size: every arm and every boat in the longest pattern, before a
// crowd. The program's path is in PROGRAM, and a free port is in PORT.
import exec
import net
import settings
import tasks

const letters = "ABCDEFGHIJKLMNOPQRSTUVWXYZ"
const crowd_size = 500

fn wait_for(client: net.Conn, text: Str) {
  var heard = List<u8>()
  tasks.limit_waits(60s, () => {
    while not heard.contains(text) {
      if heard.size > text.size { heard.remove_range(0, heard.size - text.size) }
      heard.extend(client.next() else panic("the connection closed before {text}"))
    }
  }) catch e {
    panic("never heard {text}: {e}")
  }
}

fn say(client: net.Conn, line: Str, reply: Str) {
  client.add("{line}\n".bytes)
  wait_for(client, reply)
}

// Each arm passes everything to the next, and the heights average 9.
fn longest_pattern() -> Text {
  List
    .filled_by(letters.size, index => {
      to = Char(letters[(index + 1) % letters.size])
      "{Char(letters[index])}: (97){to} (97){to} (65){to}{" 1{to}".repeat(29)}"
    })
    .join(" | ")
}

fn main() {
  program = Env.get("PROGRAM") else panic("PROGRAM isn't set")
  port = settings.port("PORT") else panic("PORT isn't set")
  command = exec.any_program(program, ["--listen", "127.0.0.1:{port}", "--beat", "20ms"])
  :started(server) = exec.start(command, exec.Start { output: :pipe, error: :inherit })
    else panic("the server didn't start")
  if Exec.stream(server, :output)?.next() is none { panic("the server didn't start") }

  var players = List<net.Conn>()
  for index in 0..letters.size {
    player = net.connect("127.0.0.1", port)
    say(player, "chart off\nplay p{index}\n{"scoop\n".repeat(6)}juggle 9", "for p{index}: 9\n")
    if index > 0 { say(player, "join A", "p{index} joins p0") }
    players.push(player)
  }

  var crowd = List<net.Conn>()
  for _ in 0..crowd_size { crowd.push(net.connect("127.0.0.1", port)) }
  for guest in crowd { wait_for(guest, "Z p25\n") }

  say(players[0], "juggle {longest_pattern()}", "p0 proposes")
  for player in players[1..] { player.add("agree\n".bytes) }
  wait_for(players[0], "they've never seen A: (97)B (97)B (65)B 1B")
  for guest in crowd { wait_for(guest, "they've never seen A: (97)B") }
  say(players[0], "look", " flying, 0 afloat.\n")
  say(players[0], "surprise", "p0 proposes")

  // The others leave in mid-flight, and the first arm can carry on alone.
  crowd.clear()
  players.truncate(1)
  wait_for(players[0], "New pattern for p0: ")
  say(players[0], "surprise", "The passengers cheer for p0: ")

  if exec.stop(server, :term, 10s) is not :exited(0) { panic("the server didn't stop cleanly") }
}
