// How `perform` fetches the boats that a pattern is short of.
import tasks
import server/scenarios { wait }
import ../main { beat, quick_beat, with_saving_server, with_server }
import ./guest_helpers { ask_as_visitor, hears, last_line, news_in, receive, send }

fn expect_afloat(count: Int) {
  expect ask_as_visitor("look").ends_with(" {count} afloat.\n")
}

const two_short = "Refused: that pattern needs 2 more boats, and the water has only 1.\n"

fn ann_keeps_five() {
  _ = send("ann", "play ann\nchart Z\nscoop\nscoop\njuggle 5\n")
  expect hears("ann", "The passengers cheer", beat * 12)
  expect send("ann", "keep Five\n") == "* ann keeps Five: 5\n"
}

// Two newcomers take the next arms, and eve throws fay this many boats from the water.
fn fay_hoards(boats: Int, fays_arm: Str) {
  for name in ["eve", "fay"] { _ = send(name, "play {name}\nchart Z\n") }
  for _ in 0..boats {
    _ = send("eve", "scoop\nthrow 1 {fays_arm}\n")
    wait(quick_beat)
  }

  for name in ["eve", "fay"] { _ = receive(name) }
}

test "perform fetches a lone arm's missing boats just once, where juggle is refused"
    with scenarios {
  with_server(() => {
    ann_keeps_five()
    expect last_line(send("bob", "play bob\nbook\n")) == "Five: 1 arm, 5 boats, kept by ann"
    expect send("bob", "juggle 5\n")
      == "Refused: that pattern uses 5 boats, not the 3 committed to it.\n"

    expect news_in(send("bob", "perform five\n"))[..2]
      == ["Fetched from the water: 2 boats for bob.", "New pattern for bob: 5"]
    expect_afloat(224)
    expect news_in(send("bob", "perform five\n"))[0] == "New pattern for bob: 5"
    expect_afloat(224)
  })
}

test "perform doesn't set spare boats afloat" with scenarios {
  with_server(() => {
    ann_keeps_five()
    _ = send("cat", "play cat\njuggle 3\n")
    expect hears("cat", "The passengers cheer", beat * 12)
    expect send("cat", "keep Three\n") == "* cat keeps Three: 3\n"
    expect send("ann", "perform Three\n")
      == "Refused: that pattern uses 3 boats, not the 5 committed to it.\n"
  })
}

test "an entry of ten boats isn't fetched for, but an arm that has ten can perform it"
    with scenarios {
  with_server(() => {
    _ = send("ann", "play ann\n{"scoop\n".repeat(6)}")
    _ = send("bob", "play bob\nthrow 1 A\n")
    _ = send("ann", "juggle (10)\n")
    wait(beat * 12)
    expect last_line(send("ann", "keep Ten\n")) == "* ann keeps Ten: (10)"
    expect last_line(send("bob", "perform Ten\n"))
      == "Refused: that pattern uses 10 boats, not the 2 committed to it."
    expect news_in(send("ann", "perform Ten\n"))[0] == "New pattern for ann: (10)"
  })
}

test "a troupe's boats are fetched at the last agreement, and not for a proposal that's replaced"
    with scenarios {
  with_server(() => {
    _ = send("ann", "play ann\n{"scoop\n".repeat(3)}juggle 6\n")
    _ = send("bob", "play bob\nscoop\nscoop\njoin A\njuggle A: 6B | B: 5A\n")
    _ = send("ann", "agree\n")
    wait(beat * 12)
    expect last_line(send("bob", "keep Eleven\n")) == "* bob keeps Eleven: A: 6B | B: 5A"

    _ = send("cat", "play cat\njuggle 3\n")
    _ = send("dan", "play dan\njoin C\njuggle C: 3 | D: 3\n")
    _ = send("cat", "agree\n")
    wait(beat * 12)
    _ = receive("dan")
    expect send("dan", "perform Eleven\n")
      == "* dan proposes C: 6D | D: 5C - partners, type `agree`.\n"
    wait(beat * 10)
    expect ask_as_visitor("look").contains("cat & dan, juggling C: 3 | D: 3\n")
    expect_afloat(217)

    _ = send("dan", "juggle C: 3 | D: 3\n")
    _ = receive("cat")
    expect news_in(send("cat", "agree\n"))[..2]
      == ["cat agrees.", "New pattern for cat & dan: C: 3 | D: 3"]
    expect_afloat(217)

    _ = send("dan", "perform Eleven D C\n")
    _ = receive("cat")
    expect news_in(send("cat", "agree\n"))[..3] == [
      "cat agrees.",
      "Fetched from the water: 3 boats for cat, 2 boats for dan.",
      "New pattern for cat & dan: C: 5D | D: 6C",
    ]

    expect_afloat(212)
  })
}

test "a lone arm is told that the water is short, if that's the only reason" with scenarios {
  set_time_limit(120s)
  with_server(quick_beat, () => {
    ann_keeps_five()
    fay_hoards(222, fays_arm: "C")
    expect_afloat(1)
    expect send("eve", "perform Five\n") == two_short
    expect send("eve", "juggle 5\n")
      == "Refused: that pattern uses 5 boats, not the 3 committed to it.\n"
    expect send("fay", "perform Five\n")
      == "Refused: that pattern uses 5 boats, not the 225 committed to it.\n"

    expect last_line(send("eve", "scoop\nperform Five\n"))
      == "Refused: that pattern needs 1 more boat, and the water has none."
    _ = send("fay", "float\n")
    expect news_in(send("eve", "perform Five\n"))[0] == "Fetched from the water: 1 boat for eve."
  })
}

test "only the last to agree is told that the water is short, and they can agree again"
    with scenarios {
  set_time_limit(120s)
  with_server(quick_beat, () => {
    ann_keeps_five()
    _ = send("bob", "play bob\nchart Z\njoin A\n")
    wait(quick_beat * 12)
    expect last_line(send("bob", "keep Eight\n")) == "* bob keeps Eight: A: 5B | B: 3A"
    _ = send("cat", "play cat\nchart Z\njuggle 3\n")
    _ = send("dan", "play dan\nchart Z\njoin C\n")
    fay_hoards(213, fays_arm: "F")
    expect_afloat(1)

    expect last_line(send("cat", "perform Eight\n"))
      == "* cat proposes C: 5D | D: 3C - partners, type `agree`."
    _ = receive("dan")
    expect send("dan", "agree\n") == two_short and receive("cat") == ""
    expect ask_as_visitor("look").contains("waiting for dan to agree to C: 5D | D: 3C\n")
    _ = send("fay", "float\n")
    expect news_in(send("dan", "agree\n"))[1]
      == "Fetched from the water: 1 boat for cat, 1 boat for dan."
  })
}

test "of players who race to fetch the last boats, one gets all that they need" with scenarios {
  set_time_limit(120s)
  with_saving_server(() => {
    for i in 0..26 { _ = send("p{i}", "chart Z\nplay p{i}\n") }
    for i in 2..26 { _ = send("p{i}", "scoop\n".repeat(6)) }
    _ = send("p2", "juggle 9\n")
    wait(quick_beat * 10)
    _ = send("p2", "keep Nine\n")
    _ = send("p3", "throw 1 E\nscoop\n")
    expect_afloat(11)

    replies = simulate(only: [], () => tasks.map_index(2, i => send("p{i}", "perform Nine\n")))
    refusal = "Refused: that pattern needs 6 more boats, and the water has only 5."
    expect replies.count(reply => reply.contains(refusal)) == 1
    expect_afloat(5)
  })
}

test "a last agreement that races with a new proposal fetches only if it comes first"
    with scenarios {
  with_server(() => {
    _ = send("ann", "play ann\nscoop\njuggle 4\n")
    _ = send("bob", "play bob\njoin A\n")
    _ = send("bob", "juggle A: 4B | B: 3A\n")
    expect hears("bob", "The passengers cheer", beat * 12)
    expect send("bob", "keep Seven\n") == "* bob keeps Seven: A: 4B | B: 3A\n"
    _ = send("ann", "float\nperform Seven\n")
    lines = [("ann", "juggle A: 5 | B: 1\n"), ("bob", "agree\n")]
    replies = simulate(only: [], () => tasks.map(lines, ((who, line)) => send(who, line)))

    is_first = replies[0].contains("Refused: that pattern uses 6 boats, not the 7 committed to it.")
    expect replies[1].contains("Fetched") == is_first
    expect_afloat(if is_first { 227 } else { 228 })
  })
}
