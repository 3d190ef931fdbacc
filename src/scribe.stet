// Saves each change to the book before it's made, and the passengers' memory soon after each cheer.
// The game goes on while the disk is busy.
import error
import semaphore { Semaphore }
import shared_state { SharedState }
import tasks
import ./archive
import ./audience { Audience }
import ./book { Revision }
import ./data_folder { DataFolder }
import ./harbor { Harbor, Shared }
import ./message { Refused }

// Only its holder may change or save the book, so each revision is judged against the one before.
pub shared port Pen = Semaphore

pub fn new_pen() -> Semaphore { Semaphore.new(1) }

pub fn restore(folder: DataFolder?) -> SharedState<Harbor> {
  opened = folder else return harbor.new()
  harbor.new(archive.load_book(opened), Audience.remembering(archive.load_memories(opened)))
}

const unsaved = "the book couldn't be saved, so it stays as it was"

// With no folder, nothing is saved.
pub fn revise(folder: DataFolder?, revision: Revision) fails Refused {
  claim before Harbor.publish(_, _, revised, _) {
    folder is none or archive.save_book(_, revised) returned _
  }

  claim before archive.save_book { set_doubt(true) returned _ }

  semaphore.with_permit(Pen, () => {
    var book = shared_state.read(Shared, state => state.book)
    news = book.edit_value(draft => draft.revise(revision))
    if folder is some(opened) {
      // A save that fails, or is cut short, may have replaced the file all the same.
      set_doubt(true)
      archive.save_book(opened, book) catch e {
        Log.line("couldn't save the book: {e}")

        // If the doubt remains, `save_during` tries again.
        if not tasks.is_canceled() {
          put_back(opened) catch _ {}
        }

        fail Refused { reason: unsaved }
      }
    }

    shared_state.change(Shared, (state, tx) => state.publish(edit tx, book, news))
  }) catch tasks.CancelReason(_) {
    fail Refused { reason: unsaved }
  }
}

fn is_in_doubt() -> Bool { shared_state.read(Shared, state => state.is_book_in_doubt) }

fn set_doubt(to: Bool) {
  shared_state.change(Shared, (state, _) => state.is_book_in_doubt = to)
}

// Saves the book as its players know it. The caller has the pen.
fn put_back(folder: DataFolder) {
  claim before set_doubt { archive.save_book returned _ }

  archive.save_book(folder, shared_state.read(Shared, state => state.book))
  set_doubt(false)
}

fn make_book_safe(folder: DataFolder) {
  semaphore.with_permit(Pen, () => if is_in_doubt() { put_back(folder) })
}

// `saved` is how many of the shapes that the passengers have learned are on the disk.
fn save_cheers(folder: DataFolder, edit saved: Size) {
  while shared_state.read(Shared, state => archive.next_page(state.show.audience, saved))
      is some(page) {
    archive.save_page(folder, page)
    saved = page.end
  }
}

// Keeps the folder up to date while `serve` runs, and once more after it. Only that last try can
// fail this. The book and the cheers have a task each, so that neither holds up the other.
pub fn save_during(folder: DataFolder?, serve: fn()) {
  claim if succeeds { folder is none or save_last returned _ }

  opened = folder else return serve()
  var saved = shared_state.read(Shared, state => state.show.audience.learned)
  tasks.cancel_when_with(edit saved, serve, progress => {
    _ = tasks.all(
      () => keep_trying(() => save_cheers(opened, edit progress)),
      () => keep_trying(() => make_book_safe(opened)),
    )
  })

  save_last(opened, edit saved)
}

// A crash may forget five seconds of cheers, which leaves four for the disk.
const save_interval = 1s

fn keep_trying<E: Shown>(save: fn() fails E) {
  var logged: Text? = none  // why the tries have been failing
  while tasks.sleep(save_interval) is :woke {
    save() catch e {
      if tasks.is_canceled() { return }
      if replace(edit logged, "{e}") != "{e}" {
        Log.line("couldn't save, and will keep trying: {e}")
      }

      continue
    }

    logged = none
  }
}

fn save_last(folder: DataFolder, edit saved: Size) {
  // Each is tried whatever becomes of the other, and neither fails unnoticed.
  claim save_cheers called and make_book_safe called
  claim if succeeds { save_cheers returned _ and make_book_safe returned _ }

  failures = tasks.all(
    () => failure_of(() => save_cheers(folder, edit saved)),
    () => failure_of(() => make_book_safe(folder)),
  )

  unsafe: LogLine = "couldn't save the book, which may have a change that was refused"
  match failures {
    (none, none) => {}
    (some(cheers), none) => fail error.other("couldn't save the cheers: {cheers}")
    (none, some(book)) => fail error.other("{unsafe}: {book}")
    (some(cheers), some(book)) => fail error.other("{unsafe}: {book}; nor the cheers: {cheers}")
  }
}

fn failure_of<E: Shown>(save: fn() fails E) -> LogLine? {
  save() catch e { return "{e}" }
  none
}
