// What one guest has yet to be sent.
import shared_state { Queue, Visitor }

// A guest who falls behind by more than both of these is disconnected. Size alone isn't their
// fault, since the players can announce more than this before the guest's task gets a turn.
pub const max_size = 256 << 10
const max_delay = 5s

// Every guest who is told a line shares one copy of it.
pub type Line { text: Frozen<Text>, told_at: MonotonicTime }

pub fn Line.new(text: Str) -> Line {
  Line { text: Frozen.of("{text}\n"), told_at: Clock.monotonic() }
}

// Each change to a guest copies their outbox, but the copies of a Queue share its items.
pub type Outbox { lines: Queue<Line> = Queue(), size: Int = 0, is_closed: Bool = false }

// If `is_last` is set, the connection ends after this text.
pub data Output { text: Text, is_last: Bool }

pub fn Outbox.new() -> Outbox { Outbox {} }

pub fn Outbox.visit_tables(edit self, edit visitor: Visitor) { @lines.visit(edit visitor) }

pub fn Outbox.is_empty(self) -> Bool { @lines.is_empty() }

pub fn Outbox.add(edit self, line: Line) {
  is_late = @lines.first() is some(oldest) and line.told_at - oldest.told_at > max_delay
  if is_late and @size + line.text.size > max_size { return @close("You fell too far behind.") }
  @push(line)
}

pub fn Outbox.close(edit self, last_words: Str) {
  @push(Line(last_words))
  @is_closed = true
}

fn Outbox.push(edit self, line: Line) {
  if @is_closed { return }
  @size += line.text.size
  @lines.push_back(line)
}

// A burst is taken in parts, so that no connection holds a copy of it all.
pub fn Outbox.take_output(edit self) -> Output {
  var text = ""
  while text.size <= max_size and @lines.pop_front() is some(line) { text.add(line.text) }
  @size -= text.size
  Output { text, is_last: @is_closed and @is_empty() }
}
