// The passengers, and the patterns that they've seen.
import shared_state { Queue, Table, Visitor }
import ./arm { Arm, arm_count }
import ./pattern { Pattern }

const usual_memory = 100_000

pub type Audience {
  seen: Table<Text, Bool> = Table(),
  oldest_first: Queue<Text> = Queue(),
  memory: Size,  // With more shapes than this, they forget the oldest.
}

pub fn Audience.new(memory: Size = usual_memory) -> Audience { Audience { memory } }

pub fn Audience.visit_tables(edit self, edit visitor: Visitor) {
  @seen.visit(edit visitor)
  @oldest_first.visit(edit visitor)
}

pub fn Audience.seen_count(self) -> Int { @seen.size() }

pub fn Audience.is_new(self, pattern: Pattern) -> Bool {
  shapes(pattern).any(shape => not @seen.has(shape))
}

// Returns true if any of the pattern was new to them.
pub fn Audience.watch(edit self, pattern: Pattern) -> Bool {
  var is_new = false
  for shape in shapes(pattern) {
    if @seen.has(shape) { continue }
    is_new = true
    @seen.put(shape, true)
    @oldest_first.push_back(shape)
    if @seen.size() > @memory {
      @seen.remove(@oldest_first.pop_front() else panic("each shape is in the queue"))
    }
  }

  is_new
}

// A shape is what a pattern looks like, whichever arms juggle it, whichever beat it starts on and
// however often it's written out. Arms that never pass to each other make separate shapes, so two
// old patterns side by side aren't a new one. An arm that only rests has no shape.
pub fn shapes(pattern: Pattern) -> List<Text> {
  var found = List<Text>(), done = Set<Arm>()
  for arm in pattern.arms() {
    if done.has(arm) or pattern.rows[arm].all(throw => throw.height == 0) { continue }
    linked = read_from(pattern, arm, 0, pattern.period).arms
    done.extend(linked)

    period = pattern.shortest_period(linked)
    least = linked
        .flat_map(
          first => List.filled_by(period, beat => read_from(pattern, first, beat, period).throws)
        )
        .min()
      else panic("a shape has an arm")
    found.push("{period} {least.map(((height, to)) => "{height}>{to}").join(" ")}")
  }

  found
}

// Each throw is a height, and its receiver's position in `arms`.
data Reading { arms: List<Arm>, throws: List<(Int, Int)> }

// Reads the first arm's row from beat `start`, and then the row of each arm that's come up so far.
fn read_from(pattern: Pattern, first: Arm, start: Int, period: Int) -> Reading {
  var arms: List<Arm> = [first], throws = List<(Int, Int)>(), next = 0
  var positions: List<Int?> = List.filled(arm_count, none)
  positions[first.index] = 0
  while next < arms.size {
    row = pattern.rows[arms[next]]
    for beat in start..start + period {
      throw = row[beat % row.size]
      position = positions[throw.to.index] else arms.size
      if position == arms.size {
        arms.push(throw.to)
        positions[throw.to.index] = position
      }

      throws.push((throw.height, position))
    }

    next += 1
  }

  Reading { arms, throws }
}
