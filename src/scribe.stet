// Saves each change to the book before it's made. The game goes on while the disk is busy.
import io
import semaphore { Semaphore }
import shared_state
import tasks
import ./archive
import ./book { Revision }
import ./harbor { Shared }
import ./show { Refused }

// Only its holder may change or save the book, so each revision is judged against the one before.
pub shared port Pen = Semaphore

pub fn new_pen() -> Semaphore { Semaphore.new(1) }

// Two servers would overwrite each other's files. This waits long enough for one to shut down.
pub fn lock(folder: Path) -> io.Lock {
  io.make_folders(folder)
  io.lock("{folder}/", 5s)
}

pub fn restore(folder: Path) {
  book = Frozen.of(archive.load_book(folder))
  shared_state.change(Shared, (state, _) => state.restore(book))
}

const unsaved = "the book couldn't be saved, so it stays as it was"

// With no folder, nothing is saved.
pub fn revise(folder: Path?, revision: Revision) fails Refused {
  semaphore.with_permit(Pen, () => {
    var book = shared_state.read(Shared, state => state.book)
    news = book.edit_value(draft => draft.revise(revision))
    if folder is some(path) {
      archive.save_book(path, book) catch e {
        Log.line("couldn't save the book: {e}")
        fail Refused { reason: unsaved }
      }
    }

    shared_state.change(Shared, (state, tx) => state.publish(edit tx, book, news))
  }) catch tasks.CancelReason(_) {
    fail Refused { reason: unsaved }
  }
}
