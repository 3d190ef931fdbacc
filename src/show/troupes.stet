// Arms joining each other's patterns, and dropping out of them.
part of show

// Takes an arm into the host's pattern, along with its boats.
pub fn Show.join(edit self, arm: Arm, host: Arm) {
  require @names.has(arm)
  claim succeeds
    == (is_in(old @acts, host)
      and not are_partners(old @acts, arm, host)
      and every place in old @sky.places {
        if place is :flying(f) and f.to == arm { f.left <= 12 }
      })

  claim if fails { identical(self, old self) }
  claim if succeeds {
    @acts.any(act => act.has(arm) and act.has(host)) and every other: Arm {
      other == arm or is_in(@acts, other) == is_in(old @acts, other)
    }
  }

  // The joiner comes alone, so their old partners' boats stay behind.
  claim every one: Arm {
    every other: Arm {
      if one != arm and other != arm and are_partners(@acts, one, other) {
        are_partners(old @acts, one, other)
      }
    }
  }

  @check_played(host)
  if host == arm { fail Refused { reason: "that's your own arm" } }
  index = @act_index(host) else fail Refused { reason: "{@name(host)} isn't in a pattern" }
  pattern = @acts[index].pattern
  if pattern.rows.has(arm) { fail Refused { reason: "you're in that pattern already" } }
  if @sky.last_catch(arm) is some(beats) and beats > max_outside_height {
    fail Refused {
      reason: "a boat is due to you in {beats} beats, "
        + "and the most for joining is {max_outside_height}",
    }
  }

  @announce(@troupe(arm) + @troupe(host), "{@name(arm)} joins {@name(host)}.")
  @withdraw(arm)

  // An arm that brings no boats is woven in all the same, and shares the others'.
  @begin_fitted(arrange.with_arm(pattern, host, arm, max(@sky.boats_of([arm]), 1)))
}

pub fn Show.stop(edit self, arm: Arm) {
  claim every other: Arm {
    is_in(@acts, other) == (is_in(old @acts, other) and other != arm)
  }

  if @act_index(arm) is none { fail Refused { reason: "you aren't in a pattern" } }
  @announce(@troupe(arm), "{@name(arm)} stops juggling.")
  @withdraw(arm)
}

// Takes an arm out of its pattern, if it's in one. The others carry on with the boats they have.
fn Show.withdraw(edit self, arm: Arm) {
  claim every other: Arm {
    is_in(@acts, other) == (is_in(old @acts, other) and other != arm)
  }

  claim every act in old @acts {
    act.has(arm) or any kept in @acts { identical(kept, act) }
  }

  index = @act_index(arm) else return
  pattern = @acts.remove(index).pattern
  if pattern.rows.size > 1 { @begin_fitted(arrange.without_arm(pattern, arm)) }
}
