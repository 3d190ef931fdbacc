// Keeping, reading, performing and erasing the patterns in the book.
import tasks
import server/scenarios { wait }
import ../main { beat, data_path, with_saving_server, with_server }
import ./guest_helpers {
  ask_as_visitor, get_ready_to_keep, hears, last_line, news_in, receive, send,
}
import ./operator_helpers { restart_after }

fn ann_keeps_wave() {
  _ = send("ann", "play ann\njuggle 531\n")
  expect hears("ann", "The passengers cheer", beat * 12)
  expect send("ann", "keep Wave\n") == "* ann keeps Wave: 5 3 1\n"
}

// Leaves the two of them juggling Ferry.
fn ann_keeps_wave_and_bob_keeps_ferry() {
  ann_keeps_wave()
  _ = send("bob", "play bob\njoin A\njuggle A: 5B 3 | B: 2 2A\n")
  _ = send("ann", "agree\n")
  expect hears("bob", "The passengers cheer", beat * 12)
  expect send("bob", "keep Ferry\n") == "* bob keeps Ferry: A: 5B 3 | B: 2 2A\n"
  _ = receive("ann")
}

test "a pattern can be kept once it has been juggled for a whole period" with scenarios {
  with_server(data: data_path, () => {
    expect ask_as_visitor("book") == "The book is empty.\n"
    _ = send("ann", "play ann\n")
    expect send("ann", "keep Wave\n") == "Refused: you aren't in a pattern.\n"
    _ = send("ann", "juggle 531\n")
    expect send("ann", "keep Wave\n") == "Refused: juggle it for a whole period first.\n"
    expect hears("ann", "The passengers cheer", beat * 12)
    expect send("ann", "keep Wave\n") == "* ann keeps Wave: 5 3 1\n"
  })
}

test "a title or a pattern that's in the book can't be kept again" with scenarios {
  with_server(data: data_path, () => {
    ann_keeps_wave()
    _ = send("bob", "play bob\njuggle 315315\n")
    wait(beat * 9)
    _ = receive("bob")
    expect send("bob", "keep WAVE\n") == "Refused: that title is taken.\n"
    expect send("bob", "keep Ripple\n") == "Refused: that pattern is in the book as Wave.\n"
  })
}

test "a pattern of no boats is never cheered but can be kept, and grows with a scoop"
    with scenarios {
  with_server(() => {
    _ = send("ann", "play ann\n{"float\n".repeat(3)}")
    expect send("ann", "surprise\n")
      == "Refused: the kraken can't think of anything new with 0 boats.\n"
    expect send("ann", "juggle 0\n")
      == "* New pattern for ann: 0\n* No connecting throws are needed.\n"
    expect not hears("ann", "The passengers cheer", beat * 12)
    expect send("ann", "keep Still\n") == "* ann keeps Still: 0\n"
    expect send("ann", "book\n") == "Still: 1 arm, 0 boats, kept by ann (fits)\n"

    expect news_in(send("ann", "scoop\n"))[1] == "New pattern for ann: 1"
    expect hears("ann", "The passengers cheer for ann: they've never seen 1!", beat * 12)
    expect send("ann", "perform Still\n")
      == "Refused: that pattern uses 0 boats, not the 1 committed to it.\n"
  })
}

test "of players who race to keep one title or one pattern, just one does" with scenarios {
  with_saving_server(() => {
    get_ready_to_keep([
      ("ann", "531"),
      ("bob", "315"),
      ("cat", "441"),
      ("dan", "423"),
      ("eve", "3"),
    ])
    lines = [("ann", "Wave"), ("bob", "Ripple"), ("cat", "Box"), ("dan", "BOX"), ("eve", "Plain")]
    replies =
      simulate(only: [], () => tasks.map(lines, ((who, title)) => send(who, "keep {title}\n")))

    kept = replies.map(reply => reply.contains(" keeps "))
    expect kept[0] != kept[1] and kept[2] != kept[3] and kept[4]
    contents = ask_as_visitor("book")
    expect contents.lines().size == 3
    restart_after(:kill)
    expect ask_as_visitor("book") == contents
  })
}

test "a kept pattern is news of its arms, and anyone can read it" with scenarios {
  with_server(() => {
    expect send("ann", "keep Wave\n").ends_with("Refused: take an arm first, with `play NAME`.\n")
    _ = send("ann", "play ann\n")
    _ = send("bob", "play bob\njuggle 3\n\n")
    _ = send("cat", "play cat\njoin B\n\n")
    _ = send("guest", "chart A\n")
    wait(beat * 8)
    for name in ["ann", "bob", "cat"] { _ = receive(name) }

    news = "* cat keeps Swap: B: 3C | C: 3B\n"
    expect send("cat", "keep Swap\n") == news and receive("bob") == news
    expect news_in(receive("guest")) == []
    expect send("guest", "book swap\n") == "Swap: 2 arms, 6 boats, kept by cat\nA: 3B | B: 3A\n"
    expect send("bob", "book SWAP\n").starts_with("Swap: 2 arms, 6 boats, kept by cat (fits)\n")
    expect send("bob", "scoop\nbook\n").ends_with("\nSwap: 2 arms, 6 boats, kept by cat\n")
  })
}

test "the book's list marks the entries that fit the reader's troupe" with scenarios {
  with_server(data: data_path, () => {
    ann_keeps_wave_and_bob_keeps_ferry()
    (ferry, wave) = ("Ferry: 2 arms, 6 boats, kept by bob", "Wave: 1 arm, 3 boats, kept by ann")
    expect send("ann", "book\n") == "{ferry} (fits)\n{wave}\n"
    expect ask_as_visitor("book") == "{ferry}\n{wave}\n"
  })
}

test "perform proposes an entry's rows in the order asked for, which isn't a new pattern"
    with scenarios {
  with_server(data: data_path, () => {
    ann_keeps_wave_and_bob_keeps_ferry()
    expect send("ann", "perform ferry B A\n")
      == "* ann proposes A: 2 2B | B: 5A 3 - partners, type `agree`.\n"
    expect send("bob", "agree\n").contains("* New pattern for ann & bob: A: 2 2B | B: 5A 3\n")
    wait(beat * 12)
    expect news_in(receive("bob")) == []
  })
}

test "perform is refused for the wrong arms, or too many boats" with scenarios {
  with_server(data: data_path, () => {
    ann_keeps_wave_and_bob_keeps_ferry()
    expect send("ann", "perform wave\n") == "Refused: Wave is for 1 arm, not 2.\n"
    expect send("ann", "perform Ferry A A\n") == "Refused: name each arm of your pattern once.\n"
    _ = send("ann", "scoop\n")
    expect send("ann", "perform Ferry\n")
      == "Refused: that pattern uses 6 boats, not the 7 committed to it.\n"
  })
}

test "only its keeper can erase an entry, and not their partner" with scenarios {
  with_server(data: data_path, () => {
    ann_keeps_wave_and_bob_keeps_ferry()
    expect send("ann", "erase ferry\n") == "Refused: only bob can erase Ferry.\n"
    expect send("ann", "erase wave\n") == "* ann erases Wave.\n"
  })
}

test "an erasure is news of just that arm, and leaves the game and the cheers alone"
    with scenarios {
  with_server(() => {
    _ = send("ann", "play ann\njuggle 3\n\n")
    _ = send("bob", "play bob\njoin A\n\n")
    wait(beat * 8)
    _ = send("ann", "keep Swap\njuggle A: 5 | B: 1\n")
    expect send("guest", "erase Swap\n")
      .ends_with("Refused: take an arm first, with `play NAME`.\n")
    _ = receive("bob")

    before = send("bob", "look\n")
    expect send("ann", "erase swap\n") == "* ann erases Swap.\n"
    expect send("bob", "look\n") == before
    expect send("guest", "book\n") == "* ann erases Swap.\nThe book is empty.\n"

    _ = send("ann", "juggle A: 3B | B: 3A\n")
    expect send("bob", "agree\n").contains("New pattern")
    wait(beat * 8)
    expect news_in(receive("bob")) == []
  })
}

test "after a crash the game starts afresh, and other arms can perform from the book"
    with scenarios {
  with_server(data: data_path, () => {
    ann_keeps_wave_and_bob_keeps_ferry()
    _ = send("ann", "erase wave\n")
    restart_after(:kill)
    expect ask_as_visitor("look") == "Boats: 0 held, 0 flying, 234 afloat.\n"
    expect ask_as_visitor("book Wave") == "Refused: the book has no Wave.\n"
    expect ask_as_visitor("book ferry")
      == "Ferry: 2 arms, 6 boats, kept by bob\nA: 5B 3 | B: 2 2A\n"

    // The passengers remember Wave, though it was erased.
    _ = send("cat", "play cat\njuggle 531\n")
    wait(beat * 9)
    expect news_in(receive("cat")) == []

    _ = send("dan", "play dan\njuggle 3\n")
    expect last_line(send("eve", "play eve\njoin B\nperform Ferry\n"))
      == "* eve proposes B: 5C 3 | C: 2 2B - partners, type `agree`."
  })
}
