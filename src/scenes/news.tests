// What each guest is sent of the chart and the news.
import tasks
import server/scenarios { wait }
import ../main { beat, with_server }
import ./guest_helpers { news_in, receive, send }

// ann and bob are partners, whose pattern is waiting for a high boat and so makes no news. cat is
// paused, a first watcher follows just bob's arm, and a second has turned the chart off.
fn gather_listeners() {
  _ = send("ann", "play ann\njuggle 3\n")
  _ = send("bob", "play bob\njoin A\nthrow 30 A\n")
  expect send("cat", "play cat\n\n")
    .ends_with("\nThe chart is paused. An empty line starts it again.\n")
  expect send("first", "chart B\n").ends_with("\nThe chart is on.\n")
  expect send("second", "chart off\n")
    .ends_with("\nThe chart is off. An empty line starts it again.\n")
  for player in ["ann", "bob"] { _ = receive(player) }
}

test "a guest on the quay sees the chart, until they pause it" with scenarios {
  with_server(() => {
    _ = send("ann", "play ann\nthrow 5\n")
    _ = receive("guest")
    wait(beat)
    expect receive("guest") == "  A ann\n  a 5   |....a....\n"
    expect send("guest", "\n").starts_with("The chart is paused.")
    wait(beat)
    expect receive("guest") == ""
    expect receive("ann").ends_with("  (2)   |...a.....\n")
  })
}

test "the chart's columns are in alphabetical order, however they were asked for" with scenarios {
  with_server(() => {
    for name in ["ann", "bob"] { _ = send(name, "play {name}\n") }
    _ = send("watcher", "chart B A\n")
    _ = send("ann", "throw 3 B\n")
    _ = receive("watcher")
    wait(beat)
    expect receive("watcher").lines()
      == ["  A ann             B bob", "  a 3B  |.........  (3)   |..a......"]
  })
}

test "a pause or a choice of arms narrows the news" with scenarios {
  with_server(() => {
    gather_listeners()
    scoop = news_in(send("ann", "scoop\n"))
    expect scoop.size == 3 and scoop[0].starts_with("ann scoops up")
    expect scoop[1].starts_with("New pattern for ann & bob") and scoop[2].starts_with("Connecting")
    for guest in ["bob", "first", "second"] { expect news_in(receive(guest)) == scoop }
    expect receive("cat") == ""

    pattern = news_in(send("cat", "juggle 531\n"))
    expect pattern == ["New pattern for cat: 5 3 1", "Connecting throws: 3 3 3"]
    wait(beat * 6)
    cheer = news_in(receive("cat"))
    expect cheer.size == 2 and cheer[0].contains("cheer for cat") and cheer[1].contains("shouts")
    for guest in ["ann", "bob", "second"] { expect news_in(receive(guest)) == pattern + cheer }
    expect news_in(receive("first")) == []
  })
}

test "a guest hears each line that's about an arm of theirs, and is never sent what they missed"
    with scenarios {
  with_server(() => {
    gather_listeners()
    _ = send("ann", "scoop\n")
    _ = send("cat", "juggle 531\n")

    // Though she's paused, cat's `look` shows everything.
    while send("cat", "look\n").contains("ann & bob, connecting") { wait(beat) }
    for guest in ["bob", "first"] { _ = receive(guest) }
    stopping = news_in(send("bob", "stop\n"))
    expect stopping[0] == "bob stops juggling." and stopping[1].starts_with("New pattern for ann: ")
    expect receive("cat") == "" and news_in(receive("first")) == stopping[..1]

    while send("bob", "look\n").contains("B bob: 0 held") { wait(beat) }
    throw = news_in(send("bob", "throw 9 C\n"))
    expect throw.size == 3 and throw[0].ends_with("to cat, to land in 9 beats.")
    expect throw[1].starts_with("New pattern for cat: ") and throw[2].starts_with("Connecting")
    expect news_in(receive("cat")) == throw and news_in(receive("first")) == throw[..1]

    expect send("cat", "\n") == "The chart is on.\n"
    for guest in ["ann", "second"] { _ = receive(guest) }
    _ = send("bob", "quit\n")
    for guest in ["ann", "cat", "first", "second"] {
      expect receive(guest) == "* bob lets go of arm B.\n"
    }
  })
}

test "a player who changes their chart while others move hears each throw to them once"
    with scenarios {
  with_server(() => {
    for name in ["ann", "bob", "cat"] { _ = send(name, "play {name}\n") }
    for guest in ["ann", "watcher"] { _ = receive(guest) }
    lines = [
      ("ann", "\nchart Z\nchart off\n\n\n"),
      ("bob", "scoop\nthrow 4 A\n"),
      ("cat", "throw 5 A\nscoop\n"),
    ]
    replies = simulate(only: [], () => tasks.map(lines, ((who, line)) => send(who, line)))
    throws = news_in(receive("watcher")).filter(line => line.contains("to ann"))
    expect throws.size == 2
    expect news_in(replies[0] + receive("ann")).filter(line => line.contains("to ann")) == throws
  })
}
