// Why a pattern whose rows repeat within its period can be cut short.
part of pattern

pub spec fn Pattern.repeats_after(self, arm: Arm, beats: Int) -> Bool {
  @rows.get(arm) is some(row) and 1 <= beats <= @period and row[beats..] + row[..beats] == row
}

proof fn turned(pattern: Pattern, arm: Arm, beats: Int, beat: Int) {
  require pattern.repeats_after(arm, beats)
  claim pattern.throw_on(arm, beat + beats) == pattern.throw_on(arm, beat)

  spec at = beat.floor_mod(pattern.period)
  mod_of_sum(beat, beats, pattern.period)
  if at + beats < pattern.period {
    mod_is(at + beats, pattern.period, 0, at + beats)
  } else {
    mod_is(at + beats, pattern.period, 1, at + beats - pattern.period)
  }
}

proof fn turned_often(pattern: Pattern, arm: Arm, beats: Int, beat: Int, times: Int) {
  require pattern.repeats_after(arm, beats), times >= 0
  decreases times
  claim pattern.throw_on(arm, beat + times * beats) == pattern.throw_on(arm, beat)

  if times > 0 {
    turned_often(pattern, arm, beats, beat, times - 1)
    turned(pattern, arm, beats, beat + (times - 1) * beats)
  }
}

proof fn apart_when_short(pattern: Pattern, beats: Int, one: Slot, other: Slot) {
  spec a = pattern.throw_on(one.arm, one.beat)
  spec b = pattern.throw_on(other.arm, other.beat)

  require pattern.repeats_after(one.arm, beats), pattern.repeats_after(other.arm, beats)
  require 0 <= one.beat < beats, 0 <= other.beat < beats

  claim if a.to == b.to and (one.beat + a.height) % beats == (other.beat + b.height) % beats {
    one == other
  }

  // Each is put off by whole repeats, until they would land on the same beat.
  spec m = (one.beat + a.height) / beats
  spec n = (other.beat + b.height) / beats
  turned_often(pattern, one.arm, beats, one.beat, n)
  turned_often(pattern, other.arm, beats, other.beat, m)
  land_apart(pattern, one.arm, one.beat + n * beats, other.arm, other.beat + m * beats)
}

spec fn Pattern.height_up_to(self, arm: Arm, beat: Int) -> Int {
  if beat <= 0 {
    0
  } else {
    @height_up_to(arm, beat - 1) + @throw_on(arm, beat - 1).height
  }
}

proof fn height_of_start(pattern: Pattern, arm: Arm, beats: Int) {
  require pattern.rows.has(arm), 0 <= beats <= pattern.period
  decreases beats
  claim pattern.height_up_to(arm, beats) == pattern.rows[arm][..beats].sum(throw => throw.height)

  if beats > 0 { height_of_start(pattern, arm, beats - 1) }
}

proof fn height_of_repeat(pattern: Pattern, arm: Arm, beats: Int, beat: Int) {
  require pattern.repeats_after(arm, beats), beat >= 0
  decreases beat
  claim pattern.height_up_to(arm, beat + beats)
    == pattern.height_up_to(arm, beat) + pattern.height_up_to(arm, beats)

  if beat > 0 {
    turned(pattern, arm, beats, beat - 1)
    height_of_repeat(pattern, arm, beats, beat - 1)
  }
}

proof fn height_of_repeats(pattern: Pattern, arm: Arm, beats: Int, times: Int) {
  require pattern.repeats_after(arm, beats), times >= 0
  decreases times
  claim pattern.height_up_to(arm, times * beats) == times * pattern.height_up_to(arm, beats)

  if times > 0 {
    height_of_repeats(pattern, arm, beats, times - 1)
    height_of_repeat(pattern, arm, beats, (times - 1) * beats)
  }
}

proof fn same_averages(pattern: Pattern, rows: Rows, beats: Int, arms: [Arm]) {
  require every arm in arms {
    pattern.repeats_after(arm, beats) and rows.get(arm) == pattern.rows[arm][..beats]
  }

  claim arms.sum(arm => row_height(rows, arm)) * pattern.period
    == arms.sum(arm => row_height(pattern.rows, arm)) * beats

  if arms.last() is some(arm) {
    same_averages(pattern, rows, beats, arms[..arms.size - 1])
    height_of_repeats(pattern, arm, beats, pattern.period)
    height_of_repeats(pattern, arm, pattern.period, beats)
    height_of_start(pattern, arm, beats)
    height_of_start(pattern, arm, pattern.period)
  }
}

proof fn height_by_arm(rows: Rows) {
  claim heights_in(rows) == rows.keys().sum(arm => row_height(rows, arm))
}

pub proof fn can_be_shortened(pattern: Pattern, rows: Rows, beats: Int) {
  require beats >= 1, rows.keys() == pattern.rows.keys()
  require every arm, row in rows {
    pattern.repeats_after(arm, beats) and row == pattern.rows[arm][..beats]
  }

  claim can_repeat(rows, beats)
  claim heights_in(rows) * pattern.period == pattern.heights() * beats

  prove every arm: Arm { rows.has(arm) == pattern.rows.has(arm) }
  prove every arm, row in rows {
    every beat, throw in row {
      throw == pattern.throw_on(arm, beat)
        and rows.has(throw.to)
        and (throw.height > 0 or throw.to == arm)
    }
  }

  prove every from, row in rows {
    every beat, throw in row {
      every arm, others in rows {
        every at, other in others {
          if other.to == throw.to and (at + other.height) % beats == (beat + throw.height) % beats {
            arm == from and at == beat
          }
        }
      }
    }
  } by {
    apart_when_short(pattern, beats, Slot { arm: from, beat }, Slot { arm, beat: at })
  }

  same_averages(pattern, rows, beats, rows.keys())
  height_by_arm(rows)
}
