// Saves each change to the book before it's made, and the passengers' memory soon after each cheer.
// The game goes on while the disk is busy.
import semaphore { Semaphore }
import shared_state { SharedState }
import tasks
import ./archive
import ./audience { Audience }
import ./book { Revision }
import ./data_folder { DataFolder }
import ./harbor { Harbor, Shared }
import ./show { Refused }

// Only its holder may change or save the book, so each revision is judged against the one before.
pub shared port Pen = Semaphore

pub fn new_pen() -> Semaphore { Semaphore.new(1) }

pub fn restore(folder: DataFolder?) -> SharedState<Harbor> {
  opened = folder else return harbor.new()
  harbor.new(archive.load_book(opened), Audience.remembering(archive.load_memories(opened)))
}

const unsaved = "the book couldn't be saved, so it stays as it was"

// With no folder, nothing is saved.
pub fn revise(folder: DataFolder?, revision: Revision) fails Refused {
  claim before Harbor.publish(_, _, revised, _) {
    folder is none or archive.save_book(_, revised) returned _
  }

  semaphore.with_permit(Pen, () => {
    var book = shared_state.read(Shared, state => state.book)
    news = book.edit_value(draft => draft.revise(revision))
    if folder is some(opened) {
      archive.save_book(opened, book) catch e {
        Log.line("couldn't save the book: {e}")
        shared_state.change(Shared, (state, _) => state.is_book_in_doubt = true)
        fail Refused { reason: unsaved }
      }
    }

    shared_state.change(Shared, (state, tx) => state.publish(edit tx, book, news))
  }) catch tasks.CancelReason(_) {
    fail Refused { reason: unsaved }
  }
}

// A crash may forget five seconds of cheers, which leaves four for the disk.
const save_interval = 1s

// Keeps the folder up to date while `serve` runs, and once more after it. Only that last try can
// fail this.
pub fn save_during(folder: DataFolder?, serve: fn()) {
  opened = folder else return serve()
  var saved = shared_state.read(Shared, state => state.show.audience.learned)
  tasks.cancel_when_with(edit saved, serve, progress => {
    var logged: Text? = none  // why the tries have been failing
    while tasks.sleep(save_interval) is :woke {
      catch_up(opened, edit progress) catch e {
        if tasks.is_canceled() { return }
        if replace(edit logged, "{e}") != "{e}" {
          Log.line("couldn't save, and will keep trying: {e}")
        }

        continue
      }

      logged = none
    }
  })

  catch_up(opened, edit saved)
}

// `saved` is how many of the shapes that the passengers have learned are on the disk.
fn catch_up(folder: DataFolder, edit saved: Size) {
  while shared_state.read(Shared, state => archive.next_page(state.show.audience, saved))
      is some(page) {
    archive.save_page(folder, page)
    saved = page.end
  }

  // A save that fails may have replaced the file all the same.
  if shared_state.read(Shared, state => state.is_book_in_doubt) {
    semaphore.with_permit(Pen, () => {
      archive.save_book(folder, shared_state.read(Shared, state => state.book))
      shared_state.change(Shared, (state, _) => state.is_book_in_doubt = false)
    })
  }
}
