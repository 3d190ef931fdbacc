// Works out the connecting throws that take some arms from wherever their boats are into a pattern.
import ./arm { Arm }
import ./pattern { Catch, Pattern, Rows, Throw }
import ./sky { Sky }

// Each arm makes the `length` throws in its row, starting on this beat, where a 0 is a wait. Then
// the pattern carries on from its beat number `phase`.
pub data Route { throws: Rows, length: Size, phase: Size }

// Returns a shortest route in which no boat is thrown twice.
//
// A route has to leave the boats as the pattern would have them at some phase. Those that are still
// up by then have to be heading for the right catches already, and the others can be thrown to the
// catches that remain. So the search ends once every boat has had time to come down and be thrown.
pub fn find(sky: Sky, pattern: Pattern) -> Route {
  require sky.boats_of(pattern.arms()) == pattern.boats()

  arms = pattern.arms()
  coming = coming_catches(sky, arms)
  wanted = List.filled_by(pattern.period, phase => Set.of(pattern.catches_at(phase)))
  busy = arms.filter(arm => sky.has_thrown(arm))
  var length = 0
  loop {
    early = coming.filter(each => each.beat < length)
    late = coming.filter(each => each.beat >= length).map(each => each.shifted(-length))
    has_time = arms.all(arm => early.count(each => each.arm == arm) + Int(busy.has(arm)) <= length)

    // Two boats in one hand would count as the same catch.
    if has_time and Set.of(late).size == late.size {
      if wanted.find_where(catches => late.all(each => catches.has(each))) is some(phase) {
        gaps = wanted[phase].difference(Set.of(late)).map(each => each.shifted(length))
        return Route { throws: fill(arms, length, early, gaps), length, phase }
      }
    }

    length += 1
  }
}

fn coming_catches(sky: Sky, arms: [Arm]) -> List<Catch> {
  sky.places.filter_map(place => match place {
    :held(arm) if arms.has(arm) => Catch { beat: 0, arm }
    :flying(flight) if arms.has(flight.to) => Catch { beat: flight.left, arm: flight.to }
    else => none
  })
}

// Throws each early boat to a gap. An arm makes its throws on the route's last beats, which keeps
// them low. It catches at most one boat a beat, so it has each one by then.
fn fill(arms: [Arm], length: Size, early: [Catch], take gaps: List<Catch>) -> Rows {
  gaps.sort_by(gap => (gap.beat, gap.arm))
  var rows = Rows(), passes = List<Catch>()
  for arm in arms {
    rows[arm] = List.filled(length, Throw { height: 0, to: arm })
    for beat in length - early.count(each => each.arm == arm)..length {
      if gaps.find_where(gap => gap.arm == arm) is some(own) {
        rows[arm][beat] = Throw { height: gaps.remove(own).beat - beat, to: arm }
      } else {
        passes.push(Catch { beat, arm })
      }
    }
  }

  passes.sort_by(pass => pass.beat)
  for index, pass in passes {
    rows[pass.arm][pass.beat] = Throw { height: gaps[index].beat - pass.beat, to: gaps[index].arm }
  }

  rows
}

// The throw that `arm` makes when `beat` beats of the route have gone by.
pub fn Route.throw_at(self, pattern: Pattern, arm: Arm, beat: Int) -> Throw {
  if beat < @length { @throws[arm][beat] } else { pattern.throw_at(arm, @phase + beat - @length) }
}
