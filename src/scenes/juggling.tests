// Taking an arm, throwing by hand and juggling patterns.
import tasks
import server/scenarios { close, wait }
import ../main { beat, with_server }
import ./guest_helpers { hears, news_in, receive, send }

// Arms.

test "each player gets an arm, which is free again when they go" with scenarios {
  with_server(() => {
    expect receive("ann").starts_with("The Kraken Juggles!")
    expect send("ann", "play ann\n").starts_with("* ann takes arm A, with 3 boats.\nTry `juggle 3`")
    expect send("ann", "play anne\n") == "Refused: you already have arm A.\n"
    expect send("bob", "play ANN\n").ends_with("Refused: that name is taken.\n")
    expect send("bob", "play bob\r\n").starts_with("* bob takes arm B, with 3 boats.\n")

    close("ann")
    expect receive("bob") == "* ann lets go of arm A.\n"
    expect send("cy", "play ann\n").contains("* ann takes arm A, with 3 boats.\n")
  })
}

test "of guests who ask for one name at once, just one gets it" with scenarios {
  with_server(() => {
    replies = simulate(only: [], () => tasks.map_index(3, i => send("guest-{i}", "play ann\n")))
    expect replies.count(reply => reply.contains("that name is taken")) == 2
  })
}

test "when every arm is taken, a guest can still watch" with scenarios {
  with_server(() => {
    for i in 0..26 {
      expect send("p{i}", "play p{i}\n").contains("* p{i} takes arm")
    }

    expect send("late", "play late\n").contains("every arm is taken")
    close("p25")
    expect receive("late") == "* p25 lets go of arm Z.\n"
  })
}

test "a newcomer passes over an arm that's due a boat in more than 12 beats" with scenarios {
  with_server(() => {
    expect send("ann", "play ann\nthrow 99\nquit\n").contains("* ann takes arm A")
    wait(beat * 86)
    expect send("bob", "play bob\n").contains("* bob takes arm B, with 3 boats.\n")
    wait(beat)
    expect send("cat", "play cat\n").contains("* cat takes arm A, with 3 boats.\n")
  })
}

// Moves by hand.

test "a boat is passed, and a throw that would land with it is refused" with scenarios {
  with_server(() => {
    expect send("ann", "throw 3\n").ends_with("Refused: take an arm first, with `play NAME`.\n")
    _ = send("ann", "play ann\n")
    _ = send("bob", "play bob\n")
    expect send("ann", "throw 2 B\n")
      .ends_with("* ann throws the Merry Anchovy to bob, to land in 2 beats.\n")
    expect send("bob", "throw 2\n")
      .ends_with("Refused: arm B is due to catch the Merry Anchovy on that beat.\n")

    wait(beat)
    expect send("bob", "look\n").contains("B bob: 3 held, 1 due\n")
    wait(beat)
    expect send("bob", "look\n").contains("A ann: 2 held, 0 due\nB bob: 4 held, 0 due\n")
  })
}

test "a refused throw, scoop or pattern is given the first reason that applies" with scenarios {
  with_server(() => {
    _ = send("ann", "play ann\n")
    _ = send("bob", "play bob\n")
    _ = send("ann", "throw 4\n")
    expect send("ann", "throw 5\n") == "Refused: you've already thrown on this beat.\n"

    _ = send("bob", "float\n".repeat(3))

    // It would collide.
    expect send("bob", "throw 4 A\n") == "Refused: you aren't holding a boat.\n"
    expect send("bob", "scoop\n".repeat(9)).count("* bob scoops up") == 9
    expect send("bob", "scoop\n")
      == "Refused: an arm with 9 boats leaves the rest for the others.\n"
    expect send("bob", "juggle A: 3 | B: 9\n")
      == "Refused: the pattern needs a row for B, and for no arm that hasn't joined.\n"
  })
}

test "of players who throw for one catch at once, just one gets it" with scenarios {
  with_server(() => {
    for i in 0..3 { _ = send("p{i}", "play p{i}\n") }
    replies = simulate(only: [], () => tasks.map_index(3, i => send("p{i}", "throw 5 A\n")))
    expect replies.count(reply => reply.contains("Refused: arm A is due to catch")) == 2
    expect send("p0", "look\n").ends_with("Boats: 8 held, 1 flying, 225 afloat.\n")
  })
}

test "a player scoops, floats and stops, and turns the chart off and on" with scenarios {
  with_server(() => {
    _ = send("ann", "play ann\n")
    expect send("ann", "scoop\n") == "* ann scoops up the Dizzy Dab.\n"
    expect send("ann", "float\n") == "* ann sets the Merry Anchovy afloat.\n"
    expect send("ann", "join bob\n") == "? give an arm's letter, as in `join B`\n"
    expect send("ann", "juggle 3\nlook\n").contains("ann, connecting to 3\n")
    expect send("ann", "chart off\n") == "The chart is off. An empty line starts it again.\n"
    wait(beat)
    expect send("ann", "stop\nchart on\n") == "* ann stops juggling.\nThe chart is on.\n"
    wait(beat)
    expect receive("ann") == "  A ann\n  (2)   |.b.......\n"
  })
}

test "an outsider can't throw or join with a boat higher than 12, and a partner can throw one"
    with scenarios {
  with_server(() => {
    _ = send("ann", "play ann\njuggle 3\n")
    _ = send("bob", "play bob\n")
    _ = receive("ann")
    expect send("bob", "throw 13 A\n") == "Refused: only a partner can be thrown higher than 12.\n"
    expect send("bob", "throw 13 Z\n") == "Refused: nobody has arm Z.\n"
    expect receive("ann") == ""
    expect send("bob", "look\n").contains("B bob: 3 held, 0 due\n")

    expect hears("bob", "The passengers cheer for ann", beat * 12)
    expect news_in(send("bob", "throw 12 A\n")) == [
      "bob throws the Dizzy Dab to ann, to land in 12 beats.",
      "New pattern for ann: 4",
      "Connecting throws, after 6 beats: 3 3 3",
    ]

    wait(beat)
    expect send("bob", "throw 20\n").ends_with("straight up, to land in 20 beats.\n")
    expect send("bob", "join A\n")
      == "Refused: a boat is due to you in 20 beats, and the most for joining is 12.\n"
    wait(beat * 7)
    expect send("bob", "join A\n")
      .ends_with("\nRefused: a boat is due to you in 13 beats, and the most for joining is 12.\n")
    wait(beat)
    expect news_in(send("bob", "join A\n")).first() == "bob joins ann."

    while send("bob", "look\n").contains("B bob: 0 held") { wait(beat) }
    expect send("bob", "throw 30 A\n").contains("to ann, to land in 30 beats.\n")
  })
}

// Patterns.

test "a player juggles a pattern that uses their boats" with scenarios {
  with_server(() => {
    _ = send("ann", "play ann\n")
    expect send("ann", "juggle 543\n").starts_with("? two boats would land together")
    expect send("ann", "juggle 53\n")
      == "Refused: that pattern uses 4 boats, not the 3 committed to it.\n"
    expect send("ann", "juggle 441\n")
      == "* New pattern for ann: 4 4 1\n* Connecting throws: 3 3 3\n"
    wait(beat * 5)
    expect receive("ann").lines() == [
      "  A ann",
      "  a 3*  |..a......",
      "  b 3*  |.ab......",
      "  c 3*  |abc......",
      "  a 4   |bc.a.....",
      "  b 4   |c.ab.....",
    ]
  })
}

test "a surprise gets a cheer" with scenarios {
  with_server(() => {
    _ = send("ann", "play ann\n")
    for _ in 0..3 {
      expect send("ann", "surprise\n").starts_with("* New pattern for ann: ")
      wait(beat * 12)
      expect receive("ann").count("The passengers cheer for ann") == 1
    }
  })
}

test "the others keep juggling when a partner's connection drops" with scenarios {
  with_server(() => {
    _ = send("ann", "play ann\njuggle 3\n")
    expect send("bob", "play bob\njoin a\n")
      .contains("* New pattern for ann & bob: A: 3B | B: 3A\n")
    expect send("bob", "juggle 4A 2 | A: 4B 2\n").starts_with("* bob proposes A: 4B 2 | B: 4A 2")
    expect send("ann", "agree\n").contains("* New pattern for ann & bob: A: 4B 2 | B: 4A 2\n")
    wait(beat * 8)
    close("ann")
    expect receive("bob").contains("* ann lets go of arm A.\n* New pattern for bob: 4 2\n")
    wait(beat * 8)
    expect send("bob", "look\n")
      .ends_with("bob, juggling 4 2\nBoats: 1 held, 2 flying, 231 afloat.\n")
  })
}

test "players who join each other at once keep all their boats going" with scenarios {
  with_server(() => {
    for i in 0..3 { _ = send("p{i}", "play p{i}\njuggle 3\n") }
    _ = simulate(only: [], () => tasks.map_index(3, i => send("p{i}", "join {"BAA"[i..i + 1]}\n")))
    wait(beat * 8)
    seen = send("p0", "look\n")
    expect seen.ends_with("Boats: 3 held, 6 flying, 225 afloat.\n")
  })
}

test "a last agreement that races with a scoop never starts a pattern that's a boat short"
    with scenarios {
  with_server(() => {
    _ = send("ann", "play ann\njuggle 3\n")
    _ = send("bob", "play bob\njoin A\njuggle A: 5 | B: 1\n")
    replies = simulate(
      only: [],
      () => tasks.map([("ann", "agree\n"), ("bob", "scoop\n")], ((who, line)) => send(who, line)),
    )

    // Either the scoop alters the new pattern, or it alters the old one and the proposal lapses.
    has_lapsed = replies[0].contains("Refused: no proposal is waiting for you.")
    pattern = if has_lapsed { "A: 4B | B: 3A" } else { "A: 5 | B: 2" }
    wait(beat * 12)
    expect send("ann", "look\n")
      .ends_with("juggling {pattern}\nBoats: 2 held, 5 flying, 227 afloat.\n")
  })
}
