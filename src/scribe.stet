// Saves each change to the book before it's made, and the passengers' memory soon after each cheer.
// The game goes on while the disk is busy.
import io
import semaphore { Semaphore }
import shared_state { SharedState }
import tasks
import ./archive
import ./audience { Audience }
import ./book { Revision }
import ./harbor { Harbor, Shared }
import ./show { Refused }

// Only its holder may change or save the book, so each revision is judged against the one before.
pub shared port Pen = Semaphore

pub fn new_pen() -> Semaphore { Semaphore.new(1) }

// Two servers would overwrite each other's files. This waits long enough for one to shut down.
pub fn lock(folder: Path) -> io.Lock {
  io.make_folders(folder)
  io.lock("{folder}/", 5s)
}

pub fn restore(folder: Path?) -> SharedState<Harbor> {
  path = folder else return harbor.new()
  harbor.new(archive.load_book(path), Audience.remembering(archive.load_memories(path)))
}

const unsaved = "the book couldn't be saved, so it stays as it was"

// With no folder, nothing is saved.
pub fn revise(folder: Path?, revision: Revision) fails Refused {
  claim before Harbor.publish(_, _, revised, _) {
    folder is none or archive.save_book(_, revised) returned _
  }

  semaphore.with_permit(Pen, () => {
    var book = shared_state.read(Shared, state => state.book)
    news = book.edit_value(draft => draft.revise(revision))
    if folder is some(path) {
      archive.save_book(path, book) catch e {
        Log.line("couldn't save the book: {e}")
        shared_state.change(Shared, (state, _) => state.is_book_in_doubt = true)
        fail Refused { reason: unsaved }
      }
    }

    shared_state.change(Shared, (state, tx) => state.publish(edit tx, book, news))
  }) catch tasks.CancelReason(_) {
    fail Refused { reason: unsaved }
  }
}

// A crash may forget five seconds of cheers, which leaves four for the disk.
const save_interval = 1s

// Keeps the folder up to date while `serve` runs, and once more after it. Only that last try can
// fail this.
pub fn save_during(folder: Path?, serve: fn()) {
  path = folder else return serve()
  var saved = shared_state.read(Shared, state => state.show.audience.learned)
  tasks.cancel_when_with(edit saved, serve, progress => {
    var was_failing = false
    while tasks.sleep(save_interval) is :woke {
      catch_up(path, edit progress) catch e {
        if tasks.is_canceled() { return }
        if not replace(edit was_failing, true) {
          Log.line("couldn't save, and will keep trying: {e}")
        }

        continue
      }

      was_failing = false
    }
  })

  catch_up(path, edit saved)
}

// `saved` is how many of the shapes that the passengers have learned are on the disk.
fn catch_up(folder: Path, edit saved: Size) {
  while shared_state.read(Shared, state => archive.next_page(state.show.audience, saved))
      is some(page) {
    archive.save_page(folder, page)
    saved = page.end
  }

  // A save that fails may have replaced the file all the same.
  if shared_state.read(Shared, state => state.is_book_in_doubt) {
    semaphore.with_permit(Pen, () => {
      archive.save_book(folder, shared_state.read(Shared, state => state.book))
      shared_state.change(Shared, (state, _) => state.is_book_in_doubt = false)
    })
  }
}
