// The files in the data folder. Each is replaced whole and begins with a checksum, so a crash never
// leaves part of one, and damage is never taken for data.
import bytes { Bytes }
import crc
import io
import ./book { Book }
import ./command { Name }
import ./pattern { Pattern, Rows }

data SavedBook { entries: List<SavedEntry> }
data SavedEntry { title: Name, keeper: Name, rows: Rows, period: Size }
SavedBook is Bytes { is_saved = true }

pub data Damaged { file: Text }

pub Damaged is Shown {
  fn text(self) -> LogLine { "can't read {@file}: it's damaged, or isn't the kraken's" }
}

fn with_checksum(contents: [u8]) -> List<u8> {
  concat([crc.crc32c(0, contents).be_bytes(), contents])
}

fn without_checksum(file: [u8]) -> [u8]? {
  sum = try file.be32(0)
  if sum == crc.crc32c(0, file[4..]) { file[4..] } else { none }
}

fn read_if_there(path: Path) -> List<u8>? {
  some(io.read(path) catch io.Error { reason: :missing, .. } { return none })
}

fn encode_book(book: Book) -> List<u8> {
  entries = book.entries.values().map(entry => SavedEntry {
    title: entry.title,
    keeper: entry.keeper,
    rows: entry.pattern.rows,
    period: entry.pattern.period,
  })

  with_checksum(bytes.encode(SavedBook { entries }))
}

// Each entry is kept afresh, so the book's rules hold of whatever is read.
fn decode_book(file: [u8]) -> Book? {
  saved = try bytes.try_decode<SavedBook>(try without_checksum(file))
  var book = Book()
  for entry in saved.entries {
    book.keep(entry.title, entry.keeper, Pattern(entry.rows, entry.period)) catch _ { return none }
  }

  book
}

pub fn save_book(folder: Path, book: Book) { io.save("{folder}/book", encode_book(book)) }

pub fn load_book(folder: Path) -> Book {
  path: Path = "{folder}/book"
  file = read_if_there(path) else return Book()
  decode_book(file) else fail Damaged { file: path.display() }
}
