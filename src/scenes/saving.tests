// Saving the book and the cheers, through restarts and a disk that fails.
import tasks
import server/scenarios {
  checkpoint, count_files_containing, kill, send_sigterm, set_disk_fault, start, wait, write_bytes,
}
import ../main { beat, quick_beat, with_saving_server, with_server }
import ./guest_helpers {
  ann_keeps_three, ask_as_visitor, get_ready_to_keep, is_cheered, keep_or_erase, listed_titles,
  new_patterns, receive, send, three, unsaved,
}
import ./operator_helpers { Ending, end_by, restart_after, stop }

// Makes each save of the file fail, until it's unblocked.
fn block(file: Str) {
  scenarios.main_host().edit_disk(disk => disk.denied.push("harbor/data/{file}"))
}

fn unblock(file: Str) {
  scenarios.main_host().edit_disk(disk => disk.denied.retain(path => path != "harbor/data/{file}"))
}

// The file is replaced, but then this sync and all later ones fail.
fn fail_from_the_folders_sync() { set_disk_fault(:error_after(1), optional: true) }

fn ann_is_refused_with_a_cheer_unsaved(line: Str) {
  ann_keeps_three()
  block("seen-0")
  expect is_cheered("ann", "531")
  fail_from_the_folders_sync()
  expect send("ann", line) == unsaved
}

// What keeps the book from being saved. Failing syncs keep the cheers from being saved too.
type Trouble = nothing | blocked | syncs

// A stretch of time: what the players do in it, and what's wrong with the disk.
data Spell { has_cheer: Bool, has_revision: Bool, book: Trouble, are_cheers_blocked: Bool }

fn Spell.begin(self) {
  if @are_cheers_blocked { block("seen-0") }
  if @book is :blocked { block("book") }
  if @book is :syncs { fail_from_the_folders_sync() }
}

fn Spell.end(self) {
  set_disk_fault(:ok)
  if @are_cheers_blocked { unblock("seen-0") }
  if @book is :blocked { unblock("book") }
}

test "without a data folder, nothing is saved" with scenarios {
  with_server(() => {
    _ = send("ann", "play ann\njuggle 3\n")
    wait(beat * 5)
    expect send("ann", "keep Wave\n").ends_with("* ann keeps Wave: 3\n")
    restart_after(:sigterm)
    expect ask_as_visitor("book") == "The book is empty.\n" and count_files_containing("Wave") == 0
    _ = send("bob", "play bob\njuggle 3\n")
    wait(beat * 5)
    expect receive("bob").contains("The passengers cheer")
  })
}

// The book.

test "a keep or an erasure that was announced outlasts any restart" with scenarios {
  ending = each(Ending.all)
  with_saving_server(() => {
    get_ready_to_keep([("ann", "531")])
    expect send("ann", "keep Wave\n") == "* ann keeps Wave: 5 3 1\n"
    restart_after(ending)
    expect ask_as_visitor("book wave") == "Wave: 1 arm, 3 boats, kept by ann\n5 3 1\n"

    get_ready_to_keep([("ANN", "315")])
    expect send("ANN", "keep Ripple\n") == "Refused: that pattern is in the book as Wave.\n"
    expect send("ANN", "erase wave\n") == "* ANN erases Wave.\n"
    restart_after(ending)
    expect ask_as_visitor("book") == "The book is empty.\n"
  })
}

test "if the book can't be saved, the player is told in place of the news" with scenarios {
  with_saving_server(() => {
    get_ready_to_keep([("ann", "531"), ("bob", "441")])
    _ = send("ann", "keep Wave\n")
    _ = receive("guest")
    set_disk_fault(each(scenarios.DiskFault.full, :error))
    expect send("bob", "keep Box\n") == unsaved and send("ann", "erase Wave\n") == unsaved
    expect send("guest", "book\n") == "Wave: 1 arm, 3 boats, kept by ann\n"
    wait(quick_beat)
    expect receive("guest").contains("|")

    set_disk_fault(:ok)
    expect send("bob", "keep Box\n") == "* bob keeps Box: 4 4 1\n"
    restart_after(:power_loss)
    expect ask_as_visitor("book")
      == "Box: 1 arm, 3 boats, kept by bob\nWave: 1 arm, 3 boats, kept by ann\n"
  })
}

test "a change that was refused when its save failed partway isn't there after a restart"
    with scenarios {
  (line, ending) = (each("erase Wave\n", "keep Box\n"), each(Ending.all))
  with_saving_server(() => {
    get_ready_to_keep([("ann", "531")])
    _ = send("ann", "keep Wave\njuggle 441\n")
    wait(quick_beat * 9)
    _ = receive("ann")

    set_disk_fault(:error_after(1))  // The file is replaced, but the folder can't be synced.
    expect send("ann", line) == unsaved
    set_disk_fault(:ok)
    if ending is not :sigterm { wait(2s) }
    restart_after(ending)
    expect ask_as_visitor("book") == "Wave: 1 arm, 3 boats, kept by ann\n"
  })
}

test "a change that a stop cuts short is there just if it was announced" with scenarios {
  delay = each(1s, 3s, 6s)
  with_saving_server(() => {
    ann_keeps_three()
    set_disk_fault(:slow(delay))
    early = write_bytes("ann", "erase Three\n", 100ms).bytes().utf8_lossy()
    expect stop() is none
    is_announced = (early + receive("ann")).contains("* ann erases Three.")
    set_disk_fault(:ok)
    start([])
    expect ask_as_visitor("book") == if is_announced { "The book is empty.\n" } else { three }
  })
}

test "whatever fails, the book has what was announced, and the server starts again" with scenarios {
  set_time_limit(120s)
  with_saving_server(() => {
    get_ready_to_keep([("ann", "531"), ("bob", "441"), ("cat", "414"), ("dan", "3")])
    _ = send("ann", "keep Wave\n")
    _ = send("dan", "keep Plain\n")
    lines = [("ann", "erase Wave\n"), ("bob", "keep Box\n"), ("cat", "keep Crate\n")]
    replies = simulate(() => tasks.map(lines, ((who, line)) => send(who, line)))

    restart_after(:power_loss)
    contents = ask_as_visitor("book")
    expect ask_as_visitor("book Plain") == "Plain: 1 arm, 3 boats, kept by dan\n3\n"
    expect not (contents.contains("Box") and contents.contains("Crate"))
    if replies[0].contains("erases") { expect not contents.contains("Wave") }
    if replies[1].contains("keeps") { expect ask_as_visitor("book Box").ends_with("\n4 4 1\n") }
    if replies[2].contains("keeps") { expect ask_as_visitor("book Crate").ends_with("\n4 1 4\n") }
    expect not is_cheered("eve", "531")
  })
}

// The cheers.

test "a cheer outlasts an orderly stop at once, and a crash five seconds later" with scenarios {
  ending = each(Ending.all)
  with_saving_server(() => {
    for name in ["531", "441"] {
      expect is_cheered(name, name)
      if ending is not :sigterm { wait(4800ms) }
      restart_after(ending)
    }

    expect not is_cheered("ann", "315") and not is_cheered("bob", "441")
    expect is_cheered("cat", "423")
  })
}

test "the game goes on while cheers can't be saved, and they are once they can be" with scenarios {
  with_saving_server(() => {
    since = checkpoint()
    set_disk_fault(each(scenarios.DiskFault.full, :error))
    expect is_cheered("ann", "531")
    expect is_cheered("bob", "441")
    expect since.log_lines().count(line => line.contains("couldn't save")) == 1

    set_disk_fault(:ok)
    wait(2s)
    restart_after(:power_loss)
    expect not is_cheered("cat", "531") and not is_cheered("dan", "441")
  })
}

test "a stop that can't save the cheers says so" with scenarios {
  with_saving_server(() => {
    set_disk_fault(:full)
    expect is_cheered("ann", "531")
    since = checkpoint()
    send_sigterm()
    expect since.exit_codes() == [1] and since.was_logged("seen-0")
  })
}

test "whatever fails as a cheer is saved, the earlier ones are remembered" with scenarios {
  set_time_limit(120s)
  with_saving_server(() => {
    expect is_cheered("ann", "531")
    expect is_cheered("bob", "441")
    simulate(() => wait(2s))
    restart_after(:power_loss)
    expect not is_cheered("cat", "531")
  })
}

// Trouble with one of the two leaves the other alone.

test "a cheer doesn't wait its turn behind slow changes to the book" with scenarios {
  lead = each(0s, 10s, 20s, 30s)
  with_saving_server(() => {
    get_ready_to_keep([("ann", "3"), ("bob", "441"), ("cat", "423"), ("dan", "51"), ("eve", "42")])
    set_disk_fault(:slow(750ms))
    for name in ["ann", "bob", "cat", "dan", "eve"] {
      _ = write_bytes(name, "keep {name}\nerase {name}\n".repeat(20), 10ms)
    }

    wait(lead)
    expect is_cheered("fay", "531")
    wait(4800ms)
    kill()
    set_disk_fault(:ok)
    start([])
    expect not is_cheered("gus", "531")
  })
}

test "a refused change is undone even while the cheers can't be saved" with scenarios {
  (line, ending) = (each("erase Three\n", "keep Two\n"), each(Ending.all))
  with_saving_server(() => {
    ann_is_refused_with_a_cheer_unsaved(line)
    set_disk_fault(:ok)
    wait(3s)
    if ending is :sigterm {
      expect stop() is some(error) and error.contains("seen-0") and not error.contains("book")
    } else {
      end_by(ending)
    }

    unblock("seen-0")
    start([])
    expect ask_as_visitor("book") == three
  })
}

test "a stop that can save neither the book nor the cheers names both" with scenarios {
  with_saving_server(() => {
    ann_is_refused_with_a_cheer_unsaved(each("erase Three\n", "keep Two\n"))
    wait(3s)
    expect stop() is some(error) and error.contains("book") and error.contains("seen-0")
  })
}

test "the book and the cheers are each saved whenever they can be, whatever befalls the other" (
  spells: [Spell; 3],
  ending: Ending,
) with scenarios {
  set_time_limit(120s)
  with_saving_server(() => {
    get_ready_to_keep([("ann", "3")])
    var titles = Set<Text>(), saved_cheers = List<Text>(), cheers = List<Text>()
    var is_book_safe = true
    for index, spell in spells {
      if index > 0 { spells[index - 1].end() }
      spell.begin()
      if spell.has_revision {
        expect keep_or_erase("ann", edit titles) == (spell.book is :nothing)
      }

      if spell.has_cheer {
        expect is_cheered("p{index}", new_patterns[index])
        cheers.push(new_patterns[index])
      }

      wait(2s)
      is_book_safe = spell.book is :nothing or (is_book_safe and not spell.has_revision)
      if not spell.are_cheers_blocked and spell.book is not :syncs { saved_cheers = cheers }
    }

    if ending is :sigterm {
      error = stop() else ""
      expect error.contains("book") == not is_book_safe
      expect error.contains("seen-0") == (saved_cheers != cheers)
    } else {
      end_by(ending)
    }

    spells[2].end()
    start([])
    if is_book_safe { expect listed_titles() == titles }
    for pattern in saved_cheers { expect not is_cheered("q{pattern}", pattern) }
  })
}
