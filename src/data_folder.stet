// The folder that the server started with. It's held open, and its files are read and saved through
// that handle, so no swap of folders can lead a save into another one.
import io

pub type DataFolder { path: Path, opened: io.Folder, lock: io.Lock }

// The book, or one page of the passengers' memory.
pub type File = book | seen(slot: Int)

fn File.own_name(self) -> Text {
  match self {
    :book => "book"
    :seen(slot) => "seen-{slot}"
  }
}

pub data Moved { folder: Text }

pub Moved is Shown {
  fn text(self) -> LogLine { "the data folder {@folder} was moved or replaced" }
}

// Two servers would overwrite each other's files. This waits long enough for one to shut down.
pub fn open(path: Path) -> DataFolder {
  opened = io.Folder.open_or_create(path)
  lock = opened.lock(5s)
  DataFolder { path, opened, lock }
}

pub fn DataFolder.name_of(self, file: File) -> Text { @opened.name_of(file.own_name()) }

// It fails, without waiting, for anything but an ordinary file or a link that's followed to one.
pub fn DataFolder.read_if_there(self, file: File) -> List<u8>? {
  name = file.own_name()
  if not @opened.exists(name) { return none }
  some(@opened.read(@follow_link(file, :reading)) catch e { fail @opened.error(name, e.reason) })
}

pub fn DataFolder.save(self, file: File, contents: [u8]) {
  claim if succeeds { io.Folder.save(durable: true) returned _ }

  if not @is_in_place() { fail Moved { folder: @path.display() } }
  @opened.save(@follow_link(file, :saving), contents)
}

fn DataFolder.is_in_place(self) -> Bool {
  there = io.stat(@path) else return false
  @opened.stat() is some(own) and own.is_same_file(there)
}

type Purpose = reading | saving

// The rules for a file that's a symbolic link. The open folder refuses to follow one, so this
// returns the name to give it instead: that of the link's target if it's followed, or else the
// file's own.
//
// - No link may end outside the folder, which is all that the server may touch.
// - The book's link is followed to read and to save, even if it goes out by `..` and comes back.
// - A page's link is followed only to read, and fails if it goes out by `..`. A save is refused.
//
// The two differ because Stet lets a link do more under a name that's written in the source than
// under one that's computed, as a page's is. That's what each file got when the server opened it by
// path, and data folders that were set up then have to work as they did.
fn DataFolder.follow_link(self, file: File, purpose: Purpose) -> Text {
  name = file.own_name()
  link: Path = match (file, purpose) {
    (:book, _) => "{@path}/book"  // With `{name}` here, it would count as computed.
    (:seen(_), :reading) => "{@path}/{name}"
    (:seen(_), :saving) => return name
  }

  if @opened.stat(name)?.kind is not some(:link) { return name }
  target = io.real_path(link)
  target.strip_prefix("{io.real_path(@path)}/") else fail @opened.error(name, :denied)
}
