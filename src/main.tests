// These tests run the real main on a simulated network and clock.
import net
import tasks
import server/scenarios { checkpoint, close, send_sigterm, wait, write_bytes }
import ./scenes/guest_helpers { hears, news_in, receive, send }

// A beat is long enough that a test's commands fall on the same one until it waits.
pub const beat = 10m

// A server that saves wakes each second, so a test of one is much faster with this beat.
pub const quick_beat = 10s

pub const data_path = "harbor/data"

fn settings(port: net.Port, beat_length: Duration, data: Str?) -> Text {
  saving = if data is some(folder) { " --data {folder}" } else { "" }
  "--listen 127.0.0.1:{port} --beat {beat_length}{saving}"
}

pub fn with_server(beat_length: Duration = beat, data: Str? = none, scene: fn()) {
  written = settings(scenarios.port, beat_length, data)
  scenarios.run(main, settings: written.words().list(), scene)
}

pub fn with_saving_server(scene: fn()) { with_server(quick_beat, data_path, scene) }

// Starts a saving server besides the scene's own. Unless that has stopped, give it another port.
pub fn start_another_server(port: net.Port = scenarios.port) -> scenarios.HostProcess {
  scenarios.start_command(settings(port, quick_beat, data_path))
}

test "each player gets an arm, which is free again when they go" with scenarios {
  with_server(() => {
    expect receive("ann").starts_with("The Kraken Juggles!")
    expect send("ann", "play ann\n").starts_with("* ann takes arm A, with 3 boats.\nTry `juggle 3`")
    expect send("ann", "play anne\n") == "Refused: you already have arm A.\n"
    expect send("bob", "play ANN\n").ends_with("Refused: that name is taken.\n")
    expect send("bob", "play bob\r\n").starts_with("* bob takes arm B, with 3 boats.\n")

    close("ann")
    expect receive("bob") == "* ann lets go of arm A.\n"
    expect send("cy", "play ann\n").contains("* ann takes arm A, with 3 boats.\n")
  })
}

test "a mistake gets advice, and only quit ends the connection" with scenarios {
  with_server(() => {
    _ = receive("ann")
    expect send("ann", "dance\n") == "? that isn't a command, but `help` lists them\n"
    expect send("ann", "{"x".repeat(9000)}\n") == "? that line is too long\n"
    expect send("ann", "help\n").contains("play NAME")

    reply = write_bytes("ann", "quit\nplay ann\n", 1s)
    expect reply.bytes() == "The kraken waves goodbye.\n"
    expect reply.is_closed()
  })
}

test "help explains high boats, the news and the book, even to a guest who is paused"
    with scenarios {
  with_server(() => {
    help = send("guest", "\nhelp\n")
    for topic in [
      "higher than 12",
      "follow just these arms",
      "the news about your own arm",
      "the first free arm",
      "keep Ferry",
      "erase Ferry",
      "book Ferry",
      "perform Ferry C A",
      "--data",
      "fetches the rest from the water",
    ] {
      expect help.contains(topic)
    }
  })
}

test "of guests who ask for one name at once, just one gets it" with scenarios {
  with_server(() => {
    replies = simulate(only: [], () => tasks.map_index(3, i => send("guest-{i}", "play ann\n")))
    expect replies.count(reply => reply.contains("that name is taken")) == 2
  })
}

test "when every arm is taken, a guest can still watch" with scenarios {
  with_server(() => {
    for i in 0..26 {
      expect send("p{i}", "play p{i}\n").contains("* p{i} takes arm")
    }

    expect send("late", "play late\n").contains("every arm is taken")
    close("p25")
    expect receive("late") == "* p25 lets go of arm Z.\n"
  })
}

test "a shutdown doesn't wait for an idle guest" with scenarios {
  with_server(() => {
    _ = send("ann", "play ann\n")
    since = checkpoint()
    send_sigterm()
    expect since.exit_codes() == [0]
    expect checkpoint().at - since.at < 1000
    expect receive("ann") == "The kraken is going to sleep.\n"
  })
}

test "a boat is passed, and a throw that would land with it is refused" with scenarios {
  with_server(() => {
    expect send("ann", "throw 3\n").ends_with("Refused: take an arm first, with `play NAME`.\n")
    _ = send("ann", "play ann\n")
    _ = send("bob", "play bob\n")
    expect send("ann", "throw 2 B\n")
      .ends_with("* ann throws the Merry Anchovy to bob, to land in 2 beats.\n")
    expect send("bob", "throw 2\n")
      .ends_with("Refused: arm B is due to catch the Merry Anchovy on that beat.\n")

    wait(beat)
    expect send("bob", "look\n").contains("B bob: 3 held, 1 due\n")
    wait(beat)
    expect send("bob", "look\n").contains("A ann: 2 held, 0 due\nB bob: 4 held, 0 due\n")
  })
}

test "of players who throw for one catch at once, just one gets it" with scenarios {
  with_server(() => {
    for i in 0..3 { _ = send("p{i}", "play p{i}\n") }
    replies = simulate(only: [], () => tasks.map_index(3, i => send("p{i}", "throw 5 A\n")))
    expect replies.count(reply => reply.contains("Refused: arm A is due to catch")) == 2
    expect send("p0", "look\n").ends_with("Boats: 8 held, 1 flying, 225 afloat.\n")
  })
}

test "a guest on the quay sees the chart, until they pause it" with scenarios {
  with_server(() => {
    _ = send("ann", "play ann\nthrow 5\n")
    _ = receive("guest")
    wait(beat)
    expect receive("guest") == "  A ann\n  a 5   |....a....\n"
    expect send("guest", "\n").starts_with("The chart is paused.")
    wait(beat)
    expect receive("guest") == ""
    expect receive("ann").ends_with("  (2)   |...a.....\n")
  })
}

test "a player juggles a pattern that uses their boats" with scenarios {
  with_server(() => {
    _ = send("ann", "play ann\n")
    expect send("ann", "juggle 543\n").starts_with("? two boats would land together")
    expect send("ann", "juggle 53\n")
      == "Refused: that pattern uses 4 boats, not the 3 committed to it.\n"
    expect send("ann", "juggle 441\n")
      == "* New pattern for ann: 4 4 1\n* Connecting throws: 3 3 3\n"
    wait(beat * 5)
    expect receive("ann").lines() == [
      "  A ann",
      "  a 3*  |..a......",
      "  b 3*  |.ab......",
      "  c 3*  |abc......",
      "  a 4   |bc.a.....",
      "  b 4   |c.ab.....",
    ]
  })
}

test "the others keep juggling when a partner's connection drops" with scenarios {
  with_server(() => {
    _ = send("ann", "play ann\njuggle 3\n")
    expect send("bob", "play bob\njoin a\n")
      .contains("* New pattern for ann & bob: A: 3B | B: 3A\n")
    expect send("bob", "juggle 4A 2 | A: 4B 2\n").starts_with("* bob proposes A: 4B 2 | B: 4A 2")
    expect send("ann", "agree\n").contains("* New pattern for ann & bob: A: 4B 2 | B: 4A 2\n")
    wait(beat * 8)
    close("ann")
    expect receive("bob").contains("* ann lets go of arm A.\n* New pattern for bob: 4 2\n")
    wait(beat * 8)
    expect send("bob", "look\n")
      .ends_with("bob, juggling 4 2\nBoats: 1 held, 2 flying, 231 afloat.\n")
  })
}

test "players who join each other at once keep all their boats going" with scenarios {
  with_server(() => {
    for i in 0..3 { _ = send("p{i}", "play p{i}\njuggle 3\n") }
    _ = simulate(only: [], () => tasks.map_index(3, i => send("p{i}", "join {"BAA"[i..i + 1]}\n")))
    wait(beat * 8)
    seen = send("p0", "look\n")
    expect seen.ends_with("Boats: 3 held, 6 flying, 225 afloat.\n")
  })
}

test "a surprise gets a cheer" with scenarios {
  with_server(() => {
    _ = send("ann", "play ann\n")
    for _ in 0..3 {
      expect send("ann", "surprise\n").starts_with("* New pattern for ann: ")
      wait(beat * 12)
      expect receive("ann").count("The passengers cheer for ann") == 1
    }
  })
}

test "a player scoops, floats and stops, and turns the chart off and on" with scenarios {
  with_server(() => {
    _ = send("ann", "play ann\n")
    expect send("ann", "scoop\n") == "* ann scoops up the Dizzy Dab.\n"
    expect send("ann", "float\n") == "* ann sets the Merry Anchovy afloat.\n"
    expect send("ann", "join bob\n") == "? give an arm's letter, as in `join B`\n"
    expect send("ann", "juggle 3\nlook\n").contains("ann, connecting to 3\n")
    expect send("ann", "chart off\n") == "The chart is off. An empty line starts it again.\n"
    wait(beat)
    expect send("ann", "stop\nchart on\n") == "* ann stops juggling.\nThe chart is on.\n"
    wait(beat)
    expect receive("ann") == "  A ann\n  (2)   |.b.......\n"
  })
}

test "a last agreement that races with a scoop never starts a pattern that's a boat short"
    with scenarios {
  with_server(() => {
    _ = send("ann", "play ann\njuggle 3\n")
    _ = send("bob", "play bob\njoin A\njuggle A: 5 | B: 1\n")
    replies = simulate(
      only: [],
      () => tasks.map([("ann", "agree\n"), ("bob", "scoop\n")], ((who, line)) => send(who, line)),
    )

    // Either the scoop alters the new pattern, or it alters the old one and the proposal lapses.
    has_lapsed = replies[0].contains("Refused: no proposal is waiting for you.")
    pattern = if has_lapsed { "A: 4B | B: 3A" } else { "A: 5 | B: 2" }
    wait(beat * 12)
    expect send("ann", "look\n")
      .ends_with("juggling {pattern}\nBoats: 2 held, 5 flying, 227 afloat.\n")
  })
}

test "a full server turns a newcomer away, and keeps the guests who only watch" with scenarios {
  set_time_limit(120s)
  with_server(() => {
    for i in 0..1000 {
      expect receive("guest-{i}").starts_with("The Kraken Juggles!")
    }

    wait(10s)
    expect write_bytes("late", "", 10s).bytes() == "The quay is full. Try again later.\n"

    _ = send("guest-0", "play ann\n")
    for i in 1..1000 {
      expect receive("guest-{i}") == "* ann takes arm A, with 3 boats.\n"
    }
  })
}

test "a guest who pastes many lines is answered as they go" with scenarios {
  with_server(() => {
    _ = receive("ann")
    expect send("ann", "look\n".repeat(300)).starts_with("Boats: 0 held")
  })
}

test "the chart goes on while a line that's too long is still arriving" with scenarios {
  with_server(() => {
    _ = send("ann", "play ann\nthrow 5\n")
    _ = send("ann", "x".repeat(9000))
    wait(beat)
    expect receive("ann") == "  A ann\n  a 5   |....a....\n"
    expect send("ann", "quit\n") == "? that line is too long\n"
  })
}

type LineCount = Int where 1 <= it <= 200
type Input = lines(LineCount) | mistakes(LineCount) | part_of_a_line | too_much_for_a_line

test "whatever a guest has sent, they hear the news at once" (inputs: [Input; 3]) with scenarios {
  with_server(() => {
    _ = send("ann", "play ann\n")
    for input in inputs {
      _ = send("guest", match input {
        :lines(count) => "look\n".repeat(count)
        :mistakes(count) => "dance\n".repeat(count)
        :part_of_a_line => "lo"
        :too_much_for_a_line => "x".repeat(20_000)
      })

      _ = send("ann", "scoop\n")
      expect hears("guest", "* ann scoops up", 100ms)
    }
  })
}

fn wait_until_bob_holds_a_boat() {
  while send("bob", "look\n").contains("B bob: 0 held") { wait(beat) }
}

test "players keep out of each other's way" with scenarios {
  with_server(() => {
    bob_is_kept_to_12_until_he_joins_ann()
    a_pause_or_a_choice_of_arms_narrows_the_news()
    missed_news_is_never_sent()
  })
}

fn bob_is_kept_to_12_until_he_joins_ann() {
  _ = send("ann", "play ann\njuggle 3\n")
  _ = send("bob", "play bob\n")
  _ = receive("ann")
  expect send("bob", "throw 13 A\n") == "Refused: only a partner can be thrown higher than 12.\n"
  expect send("bob", "throw 13 Z\n") == "Refused: nobody has arm Z.\n"
  expect receive("ann") == ""
  expect send("bob", "look\n").contains("B bob: 3 held, 0 due\n")

  expect hears("bob", "The passengers cheer for ann", beat * 12)
  expect news_in(send("bob", "throw 12 A\n")) == [
    "bob throws the Dizzy Dab to ann, to land in 12 beats.",
    "New pattern for ann: 4",
    "Connecting throws, after 6 beats: 3 3 3",
  ]

  wait(beat)
  expect send("bob", "throw 20\n").ends_with("straight up, to land in 20 beats.\n")
  expect send("bob", "join A\n")
    == "Refused: a boat is due to you in 20 beats, and the most for joining is 12.\n"
  wait(beat * 7)
  expect send("bob", "join A\n")
    .ends_with("\nRefused: a boat is due to you in 13 beats, and the most for joining is 12.\n")
  wait(beat)
  expect news_in(send("bob", "join A\n")).first() == "bob joins ann."

  wait_until_bob_holds_a_boat()
  expect send("bob", "throw 30 A\n").contains("to ann, to land in 30 beats.\n")
}

fn a_pause_or_a_choice_of_arms_narrows_the_news() {
  expect send("cat", "play cat\n\n")
    .ends_with("\nThe chart is paused. An empty line starts it again.\n")
  expect send("first", "chart B\n").ends_with("\nThe chart is on.\n")
  expect send("second", "chart off\n")
    .ends_with("\nThe chart is off. An empty line starts it again.\n")
  for player in ["ann", "bob"] { _ = receive(player) }

  scoop = news_in(send("ann", "scoop\n"))
  expect scoop.size == 3 and scoop[0].starts_with("ann scoops up")
  expect scoop[1].starts_with("New pattern for ann & bob") and scoop[2].starts_with("Connecting")
  for guest in ["bob", "first", "second"] { expect news_in(receive(guest)) == scoop }
  expect receive("cat") == ""

  pattern = news_in(send("cat", "juggle 531\n"))
  expect pattern == ["New pattern for cat: 5 3 1", "Connecting throws: 3 3 3"]
  wait(beat * 6)
  cheer = news_in(receive("cat"))
  expect cheer.size == 2 and cheer[0].contains("cheer for cat") and cheer[1].contains("shouts")
  for guest in ["ann", "bob", "second"] { expect news_in(receive(guest)) == pattern + cheer }
  expect news_in(receive("first")) == []
}

fn missed_news_is_never_sent() {
  // Though she's paused, cat's `look` shows everything.
  while send("cat", "look\n").contains("ann & bob, connecting") { wait(beat) }
  for guest in ["bob", "first"] { _ = receive(guest) }
  stop = news_in(send("bob", "stop\n"))
  expect stop[0] == "bob stops juggling." and stop[1].starts_with("New pattern for ann: ")
  expect receive("cat") == "" and news_in(receive("first")) == stop[..1]

  wait_until_bob_holds_a_boat()
  throw = news_in(send("bob", "throw 9 C\n"))
  expect throw.size == 3 and throw[0].ends_with("to cat, to land in 9 beats.")
  expect throw[1].starts_with("New pattern for cat: ") and throw[2].starts_with("Connecting")
  expect news_in(receive("cat")) == throw and news_in(receive("first")) == throw[..1]

  expect send("cat", "\n") == "The chart is on.\n"
  for guest in ["ann", "second"] { _ = receive(guest) }
  _ = send("bob", "quit\n")
  for guest in ["ann", "cat", "first", "second"] {
    expect receive(guest) == "* bob lets go of arm B.\n"
  }
}

test "a player who changes their chart while others move hears each throw to them once"
    with scenarios {
  with_server(() => {
    for name in ["ann", "bob", "cat"] { _ = send(name, "play {name}\n") }
    for guest in ["ann", "watcher"] { _ = receive(guest) }
    lines = [
      ("ann", "\nchart Z\nchart off\n\n\n"),
      ("bob", "scoop\nthrow 4 A\n"),
      ("cat", "throw 5 A\nscoop\n"),
    ]
    replies = simulate(only: [], () => tasks.map(lines, ((who, line)) => send(who, line)))
    throws = news_in(receive("watcher")).filter(line => line.contains("to ann"))
    expect throws.size == 2
    expect news_in(replies[0] + receive("ann")).filter(line => line.contains("to ann")) == throws
  })
}

test "a newcomer passes over an arm that's due a boat in more than 12 beats" with scenarios {
  with_server(() => {
    expect send("ann", "play ann\nthrow 99\nquit\n").contains("* ann takes arm A")
    wait(beat * 86)
    expect send("bob", "play bob\n").contains("* bob takes arm B, with 3 boats.\n")
    wait(beat)
    expect send("cat", "play cat\n").contains("* cat takes arm A, with 3 boats.\n")
  })
}
