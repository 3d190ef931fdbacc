// What the server does when its data folder is shared, moved or has odd files in it.
import file_details
import io
import tasks
import server/scenarios {
  checkpoint, close, read_file_bytes, send_sigterm, set_disk_fault, start, wait, write_file,
}
import ../main { data_path, start_another_server, with_saving_server }
import ./guest_helpers {
  ann_keeps_three, ask_as_visitor, get_ready_to_keep, is_cheered, keep_or_erase, listed_titles,
  new_patterns, send, three, unsaved,
}
import ./operator_helpers { files_in, link, on_disk, rename, restart_after, stop }

const bobs = "Bobs: 1 arm, 3 boats, kept by bob\n"

fn bob_keeps_bobs() {
  get_ready_to_keep([("bob", "441")])
  expect send("bob", "keep Bobs\n") == "* bob keeps Bobs: 4 4 1\n"
}

// Leaves the server running on a new folder.
fn make_a_backup_with_bobs() {
  bob_keeps_bobs()
  send_sigterm()
  rename("harbor/data", "harbor/backup")
  start([])
}

// What the data folder's path leads to.
type Occupant = own | nothing | empty | backup

// Each folder that isn't at that path waits beside it, under its own name.
fn swap_folders(from: Occupant, to: Occupant) {
  if from is not :nothing { rename("harbor/data", "harbor/{from.name}") }
  if to is not :nothing { rename("harbor/{to.name}", "harbor/data") }
}

type Errand = swap(Occupant) | revise | cheer

type Oddity = pipe | folder | link_to_pipe | link_to_folder | link_to_nothing

fn plant(oddity: Oddity, file: Path) {
  on_disk(() => {
    file_details.make_pipe("harbor/data/pipe", 0o600)
    io.make_folders("harbor/data/folder")
    match oddity {
      :pipe => rename("harbor/data/pipe", file)
      :folder => rename("harbor/data/folder", file)
      :link_to_pipe => link(file, "pipe")
      :link_to_folder => link(file, "folder")
      :link_to_nothing => link(file, "nothing")
    }
  })
}

// Stops the server, and moves the first file of cheers to `real`, behind a link.
fn link_the_cheers(target: Path) {
  send_sigterm()
  rename("harbor/data/seen-0", "harbor/data/real")
  link("harbor/data/seen-0", target)
}

// Its files.

test "the server won't start on a damaged file, and leaves it as it is" with scenarios {
  path = each("harbor/data/book", "harbor/data/seen-0")
  with_saving_server(() => {
    get_ready_to_keep([("ann", "531")])
    _ = send("ann", "keep Wave\n")
    send_sigterm()
    whole = read_file_bytes(path) else panic("{path} wasn't saved")
    damaged = each(whole[..0], whole[..whole.size - 1], "my own book\n".bytes)
    write_file(path, damaged)

    since = checkpoint()
    start([])
    expect since.exit_codes() == [1] and since.was_logged("it's damaged")
    expect read_file_bytes(path) == damaged
  })
}

test "the server won't start on what isn't an ordinary file, names it and changes nothing"
    with scenarios {
  files: List<Path> = ["harbor/data/book", "harbor/data/seen-0", "harbor/data/seen-100"]
  (file, oddity, has_book) = (files[each(0..3)], each(Oddity.all), each(false, true))
  with_saving_server(() => {
    if has_book { ann_keeps_three() }
    send_sigterm()
    on_disk(() => io.remove(file))
    plant(oddity, file)
    before = on_disk(() => io.list("harbor/data"))

    refused = start_another_server()
    expect refused.wait_for_exit(100ms) == 1
    expect refused.stderr().contains("error: \"{file.display()}\": ")
    expect on_disk(() => io.list("harbor/data")) == before
  })
}

test "a book that's a link to a file in the folder is read and saved there" with scenarios {
  targets: List<Path> = ["real", "../data/real", "/here/harbor/data/real"]
  target = targets[each(0..3)]
  with_saving_server(() => {
    ann_keeps_three()
    send_sigterm()
    rename("harbor/data/book", "harbor/data/real")
    link("harbor/data/book", target)
    start([])
    bob_keeps_bobs()
    send_sigterm()
    rename("harbor/data/real", "harbor/data/book")
    start([])
    expect ask_as_visitor("book") == bobs + three
  })
}

test "the server won't start on a link that leads out of the folder, and leaves its file alone"
    with scenarios {
  files: List<Path> = ["harbor/data/book", "harbor/data/seen-0"]
  file = files[each(0..2)]
  with_saving_server(() => {
    ann_keeps_three()
    send_sigterm()
    rename(file, "harbor/outside")
    link(file, "../outside")
    before = read_file_bytes("harbor/outside") else panic("it wasn't moved")

    refused = start_another_server()
    expect refused.wait_for_exit(100ms) == 1
    expect refused.stderr().contains("error: \"{file.display()}\": ")
    expect read_file_bytes("harbor/outside") == before
  })
}

test "cheers are read through a link to a file in the folder, but aren't saved there"
    with scenarios {
  targets: List<Path> = ["real", "/here/harbor/data/real"]
  target = targets[each(0..2)]
  with_saving_server(() => {
    ann_keeps_three()
    link_the_cheers(target)
    before = files_in("harbor/data")
    start([])
    expect not is_cheered("bob", "3") and is_cheered("cat", "531")
    expect stop() is some(error) and error.contains("seen-0")
    expect files_in("harbor/data") == before
  })
}

test "unlike the book's link, the cheers' can't go out of the folder and come back" with scenarios {
  with_saving_server(() => {
    ann_keeps_three()
    link_the_cheers("../data/real")
    refused = start_another_server()
    expect refused.wait_for_exit(100ms) == 1 and refused.stderr().contains("harbor/data/seen-0")
  })
}

// Its place.

test "a second server can't use the same data folder" with scenarios {
  with_saving_server(() => {
    second = start_another_server(port: 9000)
    expect second.wait_for_exit(6s) == 1 and second.stderr().contains(data_path)
  })
}

test "a second server has a new folder to itself, and the first saves again once its own is back"
    with scenarios {
  with_saving_server(() => {
    ann_keeps_three()
    rename("harbor/data", "harbor/old")
    on_disk(() => io.make_folders("harbor/data"))
    second = start_another_server(port: 9000)
    wait(1s)
    scenarios.connect_to("bob", 9000)
    bob_keeps_bobs()
    expect is_cheered("ann", "531")
    expect send("ann", "keep Anns\n") == unsaved

    second.signal(:term)
    expect second.wait_for_exit(5s) == 0
    rename("harbor/data", "harbor/second")
    rename("harbor/old", "harbor/data")

    // In a scene, one program's exit ends the other's connections. test/swap.stet keeps ann's.
    close("ann")
    get_ready_to_keep([("ann", "531")])
    expect send("ann", "keep Anns\n") == "* ann keeps Anns: 5 3 1\n"
    since = checkpoint()
    restart_after(:sigterm)
    expect since.exit_codes() == [0]
    expect ask_as_visitor("book") == "Anns: 1 arm, 3 boats, kept by ann\n{three}"
    expect not is_cheered("cat", "531")

    send_sigterm()
    rename("harbor/data", "harbor/old")
    rename("harbor/second", "harbor/data")
    start([])
    expect ask_as_visitor("book") == bobs
  })
}

test "a backup that's put in the data folder's place is left as it is" with scenarios {
  with_saving_server(() => {
    make_a_backup_with_bobs()
    ann_keeps_three()
    backup = files_in("harbor/backup")
    rename("harbor/data", "harbor/old")
    rename("harbor/backup", "harbor/data")

    since = checkpoint()
    expect is_cheered("ann", "531")
    expect send("ann", "keep Anns\n") == unsaved and send("ann", "erase Three\n") == unsaved
    expect ask_as_visitor("book") == three
    expect since.was_logged("was moved or replaced")
    send_sigterm()
    expect since.exit_codes() == [1] and files_in("harbor/data") == backup
    start([])
    expect ask_as_visitor("book") == bobs
  })
}

test "a swap in the middle of a save doesn't reach the other folder" with scenarios {
  delay = each(500ms, 1500ms)  // during the file's sync, or the folder's
  with_saving_server(() => {
    make_a_backup_with_bobs()
    backup = files_in("harbor/backup")
    get_ready_to_keep([("ann", "3")])
    set_disk_fault(:slow(1s))
    _ = tasks.all(
      () => send("ann", "keep Three\n"),
      () => {
        wait(delay)
        swap_folders(:own, :backup)
      },
    )

    wait(5s)
    expect files_in("harbor/data") == backup
  })
}

test "a server whose folder is swapped while it waits to start reads only its own" with scenarios {
  with_saving_server(() => {
    make_a_backup_with_bobs()
    ann_keeps_three()
    send_sigterm()
    on_disk(() => {
      _lock = io.lock("harbor/data/")
      _ = start_another_server()
      wait(1s)
      swap_folders(:own, :backup)
    })

    wait(1s)
    expect ask_as_visitor("book") == three
  })
}

test "the log tells of a move even if saving was failing already" with scenarios {
  with_saving_server(() => {
    set_disk_fault(:full)
    expect is_cheered("ann", "531")
    wait(2s)
    since = checkpoint()
    swap_folders(:own, :nothing)
    wait(5s)
    expect since.log_lines().count(line => line.contains("was moved or replaced")) == 1
  })
}

test "a stop with nothing unsaved exits with 0 if the folder was deleted, and doesn't make another"
    with scenarios {
  with_saving_server(() => {
    ann_keeps_three()
    on_disk(() => io.remove_tree("harbor/data"))
    expect stop() is none
    expect on_disk(() => io.list_names("harbor")).is_empty()
  })
}

test "a stop with nothing unsaved exits with 0 if the folder was moved, and that has the book"
    with scenarios {
  with_saving_server(() => {
    ann_keeps_three()
    rename("harbor/data", "harbor/old")
    expect stop() is none
    expect on_disk(() => io.list_names("harbor")) == ["old"]
    _ = start_another_server(data: "harbor/old")
    wait(1s)
    expect ask_as_visitor("book") == three
  })
}

test "a server that was given a link to its folder saves just while the link leads there"
    with scenarios {
  with_saving_server(() => {
    send_sigterm()
    on_disk(() => io.make_folders("harbor/other"))
    link("harbor/link", "data")
    server = start_another_server(data: "harbor/link")
    wait(1s)
    get_ready_to_keep([("ann", "531")])
    expect send("ann", "keep Wave\n") == "* ann keeps Wave: 5 3 1\n"
    wait(2s)

    rename("harbor/link", "harbor/first_link")
    link("harbor/link", "other")
    expect send("ann", "erase Wave\n") == unsaved
    rename("harbor/first_link", "harbor/link")
    expect send("ann", "erase Wave\n") == "* ann erases Wave.\n"

    server.signal(:term)
    expect server.wait_for_exit(5s) == 0 and files_in("harbor/other").is_empty()
  })
}

test "wherever its folder is moved, a server saves just while it's in place, and nowhere else" (
  errands: [Errand; 6],
) with scenarios {
  set_time_limit(120s)
  with_saving_server(() => {
    make_a_backup_with_bobs()
    backup = files_in("harbor/backup")
    on_disk(() => io.make_folders("harbor/empty"))
    get_ready_to_keep([("ann", "3")])

    var occupant = Occupant.own, titles = Set<Text>(), has_unsaved = false
    for index, errand in errands {
      match errand {
        :swap(next) => swap_folders(replace(edit occupant, next), next)
        :revise => expect keep_or_erase("ann", edit titles) == (occupant is :own)
        :cheer => expect is_cheered("p{index}", new_patterns[index])
      }

      wait(2s)
      has_unsaved = occupant is not :own and (has_unsaved or errand is not :swap(_))
    }

    since = checkpoint()
    send_sigterm()
    expect since.exit_codes() == [Int(has_unsaved)]
    swap_folders(occupant, :own)
    expect files_in("harbor/backup") == backup and files_in("harbor/empty").is_empty()
    start([])
    expect listed_titles() == titles
  })
}
