// What the scripts share. The program's path is in PROGRAM, and a free port is in PORT.
import exec
import net
import settings
import tasks

pub const letters = "ABCDEFGHIJKLMNOPQRSTUVWXYZ"

// Servers that run at once are numbered from 0.
fn port(server: Int) -> net.Port {
  first = settings.port("PORT") else panic("PORT isn't set")
  net.Port.of(Int(first) + server) else panic("PORT is too high")
}

pub fn start_server(options: [Text], number: Int = 0) -> exec.Child {
  program = Env.get("PROGRAM") else panic("PROGRAM isn't set")
  address: List<Text> = ["--listen", "127.0.0.1:{port(number)}"]
  command = exec.any_program(program, address + options)
  :started(server) = exec.start(command, exec.Start { output: :pipe, error: :inherit })
    else panic("the server didn't start")
  if Exec.stream(server, :output)?.next() is none { panic("the server didn't start") }
  server
}

pub fn stop_server(server: exec.Child) {
  if exec.stop(server, :term, 10s) is not :exited(0) { panic("the server didn't stop cleanly") }
}

pub fn connect(server: Int = 0) -> net.Conn { net.connect("127.0.0.1", port(server)) }

pub fn wait_for(client: net.Conn, text: Str) {
  var heard = List<u8>()
  tasks.limit_waits(60s, () => {
    while not heard.contains(text) {
      if heard.size > text.size { heard.remove_range(0, heard.size - text.size) }
      heard.extend(client.next() else panic("the connection closed before {text}"))
    }
  }) catch e {
    panic("never heard {text}: {e}")
  }
}

pub fn say(client: net.Conn, line: Str, reply: Str) {
  client.add("{line}\n".bytes)
  wait_for(client, reply)
}

// Returns a new player, who has just been cheered for the pattern.
pub fn juggler(name: Str, pattern: Str, server: Int = 0) -> net.Conn {
  player = connect(server)
  say(player, "chart off\nplay {name}\njuggle {pattern}", "Patterns seen")
  player
}

// The book has just these lines, since it's listed between two others.
pub fn expect_book(lines: Str) {
  say(connect(), "look\nbook\nlook", "afloat.\n{lines}\nBoats")
}

// Each arm passes everything to the next, and the heights average 9.
pub fn longest_pattern() -> Text {
  List
    .filled_by(letters.size, index => {
      to = Char(letters[(index + 1) % letters.size])
      "{Char(letters[index])}: (97){to} (97){to} (65){to}{" 1{to}".repeat(29)}"
    })
    .join(" | ")
}
