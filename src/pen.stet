// The pen is the right to change or save the book. `revise` and `make_book_safe` each hold it
// throughout, so each revision is judged against the one before. The game goes on meanwhile.
//
// The book on the disk is in doubt when it may not be the one that the players know. A save that
// fails or is cut short may have replaced the file all the same, so the doubt begins with every
// save and ends only when one has gone through. Only `write` sets it or clears it.
import semaphore { Semaphore }
import shared_state
import tasks
import ./archive
import ./book { Book, Revision }
import ./data_folder { DataFolder }
import ./harbor { Harbor, Shared }
import ./message { News, Refused }

// The port is private, so no other module can take the pen or touch the doubt.
port Pen {
  handle(request: semaphore.Request) -> semaphore.Response
  is_in_doubt() readonly -> Bool
  set_doubt(to: Bool)
}

pub shared type PenState { permit: Semaphore, has_doubt: Bool = false }

pub fn new() -> PenState { PenState { permit: Semaphore.new(1) } }

pub PenState is Pen {
  fn handle(edit self, request: semaphore.Request) -> semaphore.Response { @permit.handle(request) }

  fn is_in_doubt(self) -> Bool { @has_doubt }

  fn set_doubt(edit self, to: Bool) { @has_doubt = to }
}

fn with_pen<E>(work: fn() fails E | tasks.CancelReason) {
  semaphore.with_permit_from(request => Pen.handle(request), work)
}

const could_not_save = "the book couldn't be saved, so it stays as it was"

// Saves the revised book, and only then lets the players know. With no folder, nothing is saved.
pub fn revise(folder: DataFolder?, revision: Revision) fails Refused {
  claim before Harbor.publish(_, _, revised, _) {
    folder is none or archive.save_book(_, revised) returned _
  }

  claim before archive.save_book { Pen.set_doubt(true) returned _ }

  with_pen(() => {
    var book = known_book()
    news = book.edit_value(draft => draft.revise(revision))
    opened = folder else return publish(book, news)
    write(opened, book, news) catch e {
      Log.line("couldn't save the book: {e}")

      // If this can't put the old book back, the doubt remains for `make_book_safe`.
      if not tasks.is_canceled() {
        write(opened, known_book(), news: none) catch _ {}
      }

      fail Refused { reason: could_not_save }
    }
  }) catch tasks.CancelReason(_) {
    fail Refused { reason: could_not_save }
  }
}

// If the book on the disk is in doubt, saves the one that the players know.
pub fn make_book_safe(folder: DataFolder) {
  with_pen(() => if Pen.is_in_doubt() { write(folder, known_book(), news: none) })
}

// Makes this the book on the disk. If there's news, it's a revised one, which the players then get.
fn write(folder: DataFolder, book: Frozen<Book>, news: News?) {
  claim before Pen.set_doubt(to) { to or archive.save_book returned _ }

  Pen.set_doubt(true)
  archive.save_book(folder, book)
  if news is some(line) { publish(book, line) }
  Pen.set_doubt(false)
}

fn known_book() -> Frozen<Book> { shared_state.read(Shared, state => state.book) }

fn publish(book: Frozen<Book>, news: News) {
  shared_state.change(Shared, (state, tx) => state.publish(edit tx, book, news))
}
