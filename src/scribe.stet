// Reads the data folder at the start, and keeps it up to date until the stop. It saves the
// passengers' memory soon after each cheer, and the book whenever a failed save has left that in
// doubt.
import error
import shared_state { SharedState }
import tasks
import ./archive
import ./audience { Audience }
import ./data_folder { DataFolder }
import ./harbor { Harbor, Shared }
import ./pen { make_book_safe }

pub fn restore(folder: DataFolder?) -> SharedState<Harbor> {
  opened = folder else return harbor.new()
  harbor.new(archive.load_book(opened), Audience.remembering(archive.load_memories(opened)))
}

// `saved_shapes` is how many of the shapes that the passengers have learned are on the disk.
fn save_cheers(folder: DataFolder, edit saved_shapes: Size) {
  while shared_state.read(Shared, state => archive.next_page(state.show.audience, saved_shapes))
      is some(page) {
    archive.save_page(folder, page)
    saved_shapes = page.end
  }
}

// Keeps the folder up to date while `serve` runs, and once more after it. Only that last try can
// fail this.
pub fn save_during(folder: DataFolder?, serve: fn()) {
  claim if succeeds { folder is none or save_last returned _ }

  opened = folder else return serve()
  var saved_shapes = shared_state.read(Shared, state => state.show.audience.learned)
  tasks.cancel_when_with(edit saved_shapes, serve, count => keep_saving(opened, edit count))
  save_last(opened, edit saved_shapes)
}

// The book and the cheers have a task each, so that neither holds up the other.
fn keep_saving(folder: DataFolder, edit saved_shapes: Size) {
  _ = tasks.all(
    () => keep_trying(() => save_cheers(folder, edit saved_shapes)),
    () => keep_trying(() => make_book_safe(folder)),
  )
}

// A crash may forget five seconds of cheers, which leaves four for the disk.
const save_interval = 1s

fn keep_trying<E: Shown>(save: fn() fails E) {
  var logged: Text? = none  // why the tries have been failing
  while tasks.sleep(save_interval) is :woke {
    save() catch e {
      if tasks.is_canceled() { return }
      if replace(edit logged, "{e}") != "{e}" {
        Log.line("couldn't save, and will keep trying: {e}")
      }

      continue
    }

    logged = none
  }
}

fn save_last(folder: DataFolder, edit saved_shapes: Size) {
  // Each is tried whatever becomes of the other, and neither fails unnoticed.
  claim save_cheers called and make_book_safe called
  claim if succeeds { save_cheers returned _ and make_book_safe returned _ }

  failures = tasks.all(
    () => failure_of(() => save_cheers(folder, edit saved_shapes)),
    () => failure_of(() => make_book_safe(folder)),
  )

  book_error: LogLine = "couldn't save the book, which may have a change that was refused"
  match failures {
    (none, none) => {}
    (some(cheers), none) => fail error.other("couldn't save the cheers: {cheers}")
    (none, some(book)) => fail error.other("{book_error}: {book}")
    (some(cheers), some(book)) => fail error.other("{book_error}: {book}; nor the cheers: {cheers}")
  }
}

fn failure_of<E: Shown>(save: fn() fails E) -> LogLine? {
  save() catch e { return "{e}" }
  none
}
