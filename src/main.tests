// These tests run the real main on a simulated network and clock.
import tasks
import server/scenarios { checkpoint, close, send_sigterm, write_bytes }

fn with_server(scenario: fn()) {
  scenarios.run(main, settings: ["--listen", "127.0.0.1:8090"], scenario)
}

// Sends text on the named connection, which stays open, and returns what arrives within a second.
fn send(connection: Str, text: Str) -> Text {
  write_bytes(connection, text, 1s).bytes().utf8_lossy()
}

fn receive(connection: Str) -> Text { send(connection, "") }

test "each player gets an arm, which is free again when they go" with scenarios {
  with_server(() => {
    expect receive("ann").starts_with("The Kraken Juggles!")
    expect send("ann", "play ann\n").starts_with("* ann takes arm A.\n")
    expect send("ann", "play anne\n") == "Refused: you already have arm A.\n"
    expect send("bob", "play ANN\n").ends_with("Refused: that name is taken.\n")
    expect send("bob", "play bob\r\n").starts_with("* bob takes arm B.\n")

    close("ann")
    expect receive("bob") == "* ann lets go of arm A.\n"
    expect send("cy", "play ann\n").contains("* ann takes arm A.\n")
  })
}

test "a mistake gets advice, and only quit ends the connection" with scenarios {
  with_server(() => {
    _ = receive("ann")
    expect send("ann", "dance\n") == "? that isn't a command, but `help` lists them\n"
    expect send("ann", "{"x".repeat(9000)}\n") == "? that line is too long\n"
    expect send("ann", "help\n").contains("play NAME")

    reply = write_bytes("ann", "quit\nplay ann\n", 1s)
    expect reply.bytes() == "The kraken waves goodbye.\n"
    expect reply.is_closed()
  })
}

test "of guests who ask for one name at once, just one gets it" with scenarios {
  with_server(() => {
    replies = simulate(only: [], () => tasks.map_index(3, i => send("guest-{i}", "play ann\n")))
    expect replies.count(reply => reply.contains("that name is taken")) == 2
  })
}

test "when every arm is taken, a guest can still watch" with scenarios {
  with_server(() => {
    for i in 0..26 {
      expect send("p{i}", "play p{i}\n").contains("* p{i} takes arm")
    }

    expect send("late", "play late\n").contains("every arm is taken")
    close("p25")
    expect receive("late") == "* p25 lets go of arm Z.\n"
  })
}

test "a shutdown doesn't wait for an idle guest" with scenarios {
  with_server(() => {
    _ = send("ann", "play ann\n")
    since = checkpoint()
    send_sigterm()
    expect since.exit_codes() == [0]
    expect checkpoint().at - since.at < 1000
    expect receive("ann") == "The kraken is going to sleep.\n"
  })
}
