// The files in the data folder. Each is replaced whole and begins with a checksum, so a crash never
// leaves part of one, and damage is never taken for data.
import bytes { Bytes }
import crc
import ./audience { Audience, Memories }
import ./book { Book }
import ./command { Name }
import ./data_folder { DataFolder }
import ./pattern { Pattern, Rows }

data SavedBook { entries: List<SavedEntry> }
data SavedEntry { title: Name, keeper: Name, rows: Rows, period: Size }
SavedBook is Bytes { is_saved = true }

// The passengers' memory is saved in pages, so that a cheer rewrites only the last. There are
// enough files for all that they remember, and then each new page takes the place of the oldest.
const page_size = 1000
const page_files = audience.usual_memory / page_size + 1

// `end` is the number of shapes that they had learned after this page's last.
pub data Page { shapes: List<Text>, end: Size } where end >= 1
Page is Bytes { is_saved = true }

pub data Damaged { file: Text }

pub Damaged is Shown {
  fn text(self) -> LogLine { "can't read {@file}: it's damaged, or isn't the kraken's" }
}

fn with_checksum(contents: [u8]) -> List<u8> {
  concat([crc.crc32c(0, contents).be_bytes(), contents])
}

fn without_checksum(file: [u8]) -> [u8]? {
  sum = try file.be32(0)
  if sum == crc.crc32c(0, file[4..]) { file[4..] } else { none }
}

fn encode_book(book: Book) -> List<u8> {
  entries = book.entries.values().map(entry => SavedEntry {
    title: entry.title,
    keeper: entry.keeper,
    rows: entry.pattern.rows,
    period: entry.pattern.period,
  })

  with_checksum(bytes.encode(SavedBook { entries }))
}

// Each entry is kept afresh, so the book's rules hold of whatever is read.
fn decode_book(file: [u8]) -> Book? {
  saved = try bytes.try_decode<SavedBook>(try without_checksum(file))
  var book = Book()
  for entry in saved.entries {
    book.keep(entry.title, entry.keeper, Pattern(entry.rows, entry.period)) catch _ { return none }
  }

  book
}

pub fn save_book(folder: DataFolder, book: Book) {
  claim if succeeds { DataFolder.save returned _ }

  folder.save(:book, encode_book(book))
}

pub fn load_book(folder: DataFolder) -> Book {
  file = folder.read_if_there(:book) else return Book()
  decode_book(file) else fail Damaged { file: folder.name_of(:book) }
}

// The page that has the first shape after those that are saved, or none if there's no such shape.
pub fn next_page(passengers: Audience, saved_shapes: Size) -> Page? {
  if saved_shapes >= passengers.learned { return none }
  start = saved_shapes / page_size * page_size
  end = min(start + page_size, passengers.learned)
  Page { shapes: passengers.recall(start, end), end }
}

pub fn save_page(folder: DataFolder, page: Page) {
  slot = (page.end - 1) / page_size % page_files
  folder.save(:seen(slot), with_checksum(bytes.encode(page)))
}

fn decode_page(file: [u8]) -> Page? { bytes.try_decode<Page>(try without_checksum(file)) }

pub fn load_memories(folder: DataFolder) -> Memories {
  var pages = List<Page>()
  for slot in 0..page_files {
    file = folder.read_if_there(:seen(slot)) else continue
    pages.push(decode_page(file) else fail Damaged { file: folder.name_of(:seen(slot)) })
  }

  pages.sort_by(page => page.end)
  var memories = Memories { shapes: [], learned: pages.last()?.end else 0 }
  for page in take pages { memories.shapes.append(page.shapes) }
  memories
}
