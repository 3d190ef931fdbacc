// Swaps the data folder under the built server, while a second one uses the new folder.
import io
import ./driver { connect, expect_book, juggler, say, start_server, stop_server }

fn main() {
  first = start_server(["--beat", "10ms", "--data", "data"])
  ann = juggler("ann", "3")
  say(ann, "keep Three", "* ann keeps Three: 3\n")

  io.rename("data", "old")
  io.make_folders("data")
  second = start_server(["--beat", "10ms", "--data", "data"], number: 1)
  say(juggler("bob", "441", server: 1), "keep Bobs", "* bob keeps Bobs: 4 4 1\n")
  say(ann, "juggle 531", "Patterns seen: 2")
  say(ann, "keep Anns", "Refused: the book couldn't be saved, so it stays as it was.\n")

  stop_server(second)
  io.rename("data", "second")
  io.rename("old", "data")
  say(ann, "keep Anns", "* ann keeps Anns: 5 3 1\n")
  stop_server(first)

  on_data = start_server(["--beat", "10ms", "--data", "data"])
  expect_book("Anns: 1 arm, 3 boats, kept by ann\nThree: 1 arm, 3 boats, kept by ann")
  say(connect(), "play cat\njuggle 423", "Patterns seen: 3.")  // with 3 and 531
  stop_server(on_data)

  on_second = start_server(["--data", "second"])
  expect_book("Bobs: 1 arm, 3 boats, kept by bob")
  stop_server(on_second)
}
