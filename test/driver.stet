// What the scripts share. The program's path is in PROGRAM, and a free port is in PORT.
import exec
import net
import settings
import tasks

pub const letters = "ABCDEFGHIJKLMNOPQRSTUVWXYZ"

fn port() -> net.Port { settings.port("PORT") else panic("PORT isn't set") }

pub fn start_server(options: [Text]) -> exec.Child {
  program = Env.get("PROGRAM") else panic("PROGRAM isn't set")
  address: List<Text> = ["--listen", "127.0.0.1:{port()}"]
  command = exec.any_program(program, address + options)
  :started(server) = exec.start(command, exec.Start { output: :pipe, error: :inherit })
    else panic("the server didn't start")
  if Exec.stream(server, :output)?.next() is none { panic("the server didn't start") }
  server
}

pub fn connect() -> net.Conn { net.connect("127.0.0.1", port()) }

pub fn wait_for(client: net.Conn, text: Str) {
  var heard = List<u8>()
  tasks.limit_waits(60s, () => {
    while not heard.contains(text) {
      if heard.size > text.size { heard.remove_range(0, heard.size - text.size) }
      heard.extend(client.next() else panic("the connection closed before {text}"))
    }
  }) catch e {
    panic("never heard {text}: {e}")
  }
}

pub fn say(client: net.Conn, line: Str, reply: Str) {
  client.add("{line}\n".bytes)
  wait_for(client, reply)
}

// Each arm passes everything to the next, and the heights average 9.
pub fn longest_pattern() -> Text {
  List
    .filled_by(letters.size, index => {
      to = Char(letters[(index + 1) % letters.size])
      "{Char(letters[index])}: (97){to} (97){to} (65){to}{" 1{to}".repeat(29)}"
    })
    .join(" | ")
}
