// Scenes run the real main on a simulated network, disk and clock. This file starts it for them,
// and tests its options and connections. The other scenes are in scenes/, by subject.
import net
import server/scenarios { checkpoint, send_sigterm, wait, write_bytes }
import ./scenes/guest_helpers { hears, receive, send }

// A beat is long enough that a test's commands fall on the same one until it waits.
pub const beat = 10m

// A server that saves wakes each second, so a test of one is much faster with this beat.
pub const quick_beat = 10s

pub const data_path = "harbor/data"

fn settings(port: net.Port, beat_length: Duration, data: Str?) -> Text {
  saving = if data is some(folder) { " --data {folder}" } else { "" }
  "--listen 127.0.0.1:{port} --beat {beat_length}{saving}"
}

pub fn with_server(beat_length: Duration = beat, data: Str? = none, scene: fn()) {
  written = settings(scenarios.port, beat_length, data)
  scenarios.run(main, settings: written.words().list(), scene)
}

pub fn with_saving_server(scene: fn()) { with_server(quick_beat, data_path, scene) }

// Starts a saving server besides the scene's own. Unless that has stopped, give it another port.
pub fn start_another_server(
  port: net.Port = scenarios.port,
  data: Str = data_path,
) -> scenarios.HostProcess {
  scenarios.start_command(settings(port, quick_beat, data))
}

type LineCount = Int where 1 <= it <= 200
type Input = lines(LineCount) | mistakes(LineCount) | part_of_a_line | too_much_for_a_line

test "a start with a missing or bad option says so, and exits with 2" with scenarios {
  (options, error) = each(
    ("", "error: --listen is needed"),
    ("--listen 127.0.0.1:9000 --beat 9ms", "error: --beat: must be at least 10ms"),
  )
  with_server(() => {
    refused = scenarios.run_command(options)
    expect refused.exit_code == 2 and refused.stderr.lines().first() == error
  })
}

test "a start on a port that another server has exits with 1" with scenarios {
  with_server(() => {
    expect scenarios.run_command(settings(scenarios.port, beat, none)).exit_code == 1
  })
}

test "a mistake gets advice, and only quit ends the connection" with scenarios {
  with_server(() => {
    _ = receive("ann")
    expect send("ann", "dance\n") == "? that isn't a command, but `help` lists them\n"
    expect send("ann", "{"x".repeat(9000)}\n") == "? that line is too long\n"
    expect send("ann", "help\n").contains("play NAME")

    reply = write_bytes("ann", "quit\nplay ann\n", 1s)
    expect reply.bytes() == "The kraken waves goodbye.\n"
    expect reply.is_closed()
  })
}

test "help explains high boats, the news and the book, even to a guest who is paused"
    with scenarios {
  with_server(() => {
    help = send("guest", "\nhelp\n")
    for topic in [
      "higher than 12",
      "follow just these arms",
      "the news about your own arm",
      "the first free arm",
      "keep Ferry",
      "erase Ferry",
      "book Ferry",
      "perform Ferry C A",
      "--data",
      "fetches the rest from the water",
    ] {
      expect help.contains(topic)
    }
  })
}

test "a guest who pastes many lines is answered as they go" with scenarios {
  with_server(() => {
    _ = receive("ann")
    expect send("ann", "look\n".repeat(300)).starts_with("Boats: 0 held")
  })
}

test "the chart goes on while a line that's too long is still arriving" with scenarios {
  with_server(() => {
    _ = send("ann", "play ann\nthrow 5\n")
    _ = send("ann", "x".repeat(9000))
    wait(beat)
    expect receive("ann") == "  A ann\n  a 5   |....a....\n"
    expect send("ann", "quit\n") == "? that line is too long\n"
  })
}

test "whatever a guest has sent, they hear the news at once" (inputs: [Input; 3]) with scenarios {
  with_server(() => {
    _ = send("ann", "play ann\n")
    for input in inputs {
      _ = send("guest", match input {
        :lines(count) => "look\n".repeat(count)
        :mistakes(count) => "dance\n".repeat(count)
        :part_of_a_line => "lo"
        :too_much_for_a_line => "x".repeat(20_000)
      })

      _ = send("ann", "scoop\n")
      expect hears("guest", "* ann scoops up", 100ms)
    }
  })
}

test "a full server turns a newcomer away, and keeps the guests who only watch" with scenarios {
  set_time_limit(120s)
  with_server(() => {
    for i in 0..1000 {
      expect receive("guest-{i}").starts_with("The Kraken Juggles!")
    }

    wait(10s)
    expect write_bytes("late", "", 10s).bytes() == "The quay is full. Try again later.\n"

    _ = send("guest-0", "play ann\n")
    for i in 1..1000 {
      expect receive("guest-{i}") == "* ann takes arm A, with 3 boats.\n"
    }
  })
}

test "a shutdown doesn't wait for an idle guest" with scenarios {
  with_server(() => {
    _ = send("ann", "play ann\n")
    since = checkpoint()
    send_sigterm()
    expect since.exit_codes() == [0]
    expect checkpoint().at - since.at < 1000
    expect receive("ann") == "The kraken is going to sleep.\n"
  })
}
