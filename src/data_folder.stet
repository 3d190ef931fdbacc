// The folder that the server started with. It's held open, and its files are read and saved through
// that handle, so no swap of folders can lead a save into another one.
import io

pub type DataFolder { path: Path, opened: io.Folder, lock: io.Lock }

pub data Moved { folder: Text }

pub Moved is Shown {
  fn text(self) -> LogLine { "the data folder {@folder} was moved or replaced" }
}

// Two servers would overwrite each other's files. This waits long enough for one to shut down.
pub fn open(path: Path) -> DataFolder {
  opened = io.Folder.open_or_create(path)
  lock = opened.lock(5s)
  DataFolder { path, opened, lock }
}

pub fn DataFolder.name_of(self, file: Str) -> Text { @opened.name_of(file) }

// It fails, without waiting, for anything but an ordinary file or a link to one.
pub fn DataFolder.read_if_there(self, file: Str) -> List<u8>? {
  if not @opened.exists(file) { return none }
  some(@opened.read(@follow_link(file)) catch e { fail @opened.error(file, e.reason) })
}

// Unless `may_be_link`, it fails if the file is a link.
pub fn DataFolder.save(self, file: Str, contents: [u8], may_be_link: Bool = false) {
  claim if succeeds { io.Folder.save(durable: true) returned _ }

  if not @is_in_place() { fail Moved { folder: @path.display() } }
  @opened.save(if may_be_link { @follow_link(file) } else { file }, contents)
}

fn DataFolder.is_in_place(self) -> Bool {
  there = io.stat(@path) else return false
  @opened.stat() is some(own) and own.is_same_file(there)
}

// Returns the file's own name, or if it's a link, that of what it leads to within the folder.
fn DataFolder.follow_link(self, file: Str) -> Text {
  if @opened.stat(file)?.kind is not some(:link) { return file }

  // A link can go out by `..` and come back only from a name that's written out in full.
  link: Path = if file == "book" { "{@path}/book" } else { "{@path}/{file}" }
  target = io.real_path(link)
  target.strip_prefix("{io.real_path(@path)}/") else fail @opened.error(file, :denied)
}
