// The passengers, and the patterns that they've seen.
import shared_state { Queue, Table, Visitor }
import ./arm { Arm, arm_count }
import ./pattern { Pattern }

pub const usual_memory = 100_000

pub type Audience {
  seen: Table<Text, Bool> = Table(),
  oldest_first: Queue<Text> = Queue(),
  memory: Size,  // With more shapes than this, they forget the oldest.
  // How many shapes they've learned, counting those since forgotten.
  pub readonly learned: Size = 0,
}

// The last shapes that an audience learned, oldest first, and how many it had learned by then.
pub data Memories { shapes: List<Text>, learned: Size }

pub fn Audience.new(memory: Size = usual_memory) -> Audience { Audience { memory } }

pub fn Audience.remembering(take memories: Memories, memory: Size = usual_memory) -> Audience {
  var audience = Audience(memory)
  for shape in memories.shapes.last_items(memory) { _ = audience.learn(shape) }
  audience.learned = memories.learned
  audience
}

// What they still remember of the shapes that they learned from one count up to another.
pub fn Audience.recall(self, from: Int, to: Int) -> List<Text> {
  forgotten = @learned - @oldest_first.size()
  var found = List<Text>()
  for count in max(from, forgotten)..min(to, @learned) {
    found.push(@oldest_first.get(count - forgotten) else panic("it isn't forgotten"))
  }

  found
}

pub fn Audience.visit_tables(edit self, edit visitor: Visitor) {
  @seen.visit(edit visitor)
  @oldest_first.visit(edit visitor)
}

pub fn Audience.seen_count(self) -> Int { @seen.size() }

pub fn Audience.is_new(self, pattern: Pattern) -> Bool {
  shapes(pattern).any(shape => not @seen.has(shape))
}

// Returns true if any of the pattern was new to them.
pub fn Audience.watch(edit self, pattern: Pattern) -> Bool {
  var is_new = false
  for shape in shapes(pattern) {
    if @learn(shape) { is_new = true }
  }

  is_new
}

// Returns false if they knew it already.
fn Audience.learn(edit self, shape: Str) -> Bool {
  if @seen.has(shape) { return false }
  @seen.put(shape, true)
  @oldest_first.push_back(shape)
  @learned += 1
  if @seen.size() > @memory {
    @seen.remove(@oldest_first.pop_front() else panic("each shape is in the queue"))
  }

  true
}

// A shape is what a pattern looks like, whichever arms juggle it, whichever beat it starts on and
// however often it's written out. Arms that never pass to each other make separate shapes, so two
// old patterns side by side aren't a new one. An arm that only rests has no shape.
// Shapes are saved, so a change to how they're written would make every old pattern new.
pub fn shapes(pattern: Pattern) -> List<Text> {
  var found = List<Text>(), done = Set<Arm>()
  for arm in pattern.arms() {
    if done.has(arm) or pattern.rows[arm].all(throw => throw.height == 0) { continue }
    linked = read_from(pattern, arm, 0, pattern.period).arms
    done.extend(linked)

    period = pattern.shortest_period(linked)
    least = linked
        .flat_map(
          first => List.filled_by(period, beat => read_from(pattern, first, beat, period).throws)
        )
        .min()
      else panic("a shape has an arm")
    found.push("{period} {least.map(((height, to)) => "{height}>{to}").join(" ")}")
  }

  found
}

// Each throw is a height, and its receiver's position in `arms`.
data Reading { arms: List<Arm>, throws: List<(Int, Int)> }

// Reads the first arm's row from beat `start`, and then the row of each arm that's come up so far.
fn read_from(pattern: Pattern, first: Arm, start: Int, period: Int) -> Reading {
  var arms: List<Arm> = [first], throws = List<(Int, Int)>(), next = 0
  var positions: List<Int?> = List.filled(arm_count, none)
  positions[first.index] = 0
  while next < arms.size {
    row = pattern.rows[arms[next]]
    for beat in start..start + period {
      throw = row[beat % row.size]
      position = positions[throw.to.index] else arms.size
      if position == arms.size {
        arms.push(throw.to)
        positions[throw.to.index] = position
      }

      throws.push((throw.height, position))
    }

    next += 1
  }

  Reading { arms, throws }
}
