// Players taking arms, and letting go of them.
part of show

const starting_boats = 3

pub fn Show.enter(edit self, name: Name) -> Arm {
  if @names.any((_, other) => other.equals_no_case_ascii(name)) {
    fail Refused { reason: "that name is taken" }
  }

  arm = @arm_for_newcomer() else fail Refused { reason: "every arm is taken, but you can watch" }
  @names[arm] = name
  spec before = @sky.places
  stock(edit @sky, arm)
  proof are_undisturbed(@acts, before, @sky.places)
  @announce([arm], "{name} takes arm {arm}, with {boats(@sky.boats_of([arm]))}.")
  arm
}

// A free arm may still be due a high boat, which the newcomer's first pattern would have to wait
// for.
fn Show.arm_for_newcomer(self) -> Arm? {
  claim if result is some(arm) { not @names.has(arm) }
  claim every other in all_arms {
    if not @names.has(other) {
      result is some(arm) and (is_due_high_boat(@sky, other) or not is_due_high_boat(@sky, arm))
    }
  }

  free = all_arms.filter(arm => not @names.has(arm))
  free.first_where(arm => (@sky.last_catch(arm) else 0) <= max_outside_height)
    else free.min_by(arm => @sky.last_catch(arm) else 0)
}

spec fn is_due_high_boat(sky: Sky, arm: Arm) -> Bool {
  any place in sky.places { place is :flying(f) and f.to == arm and f.left > 12 }
}

fn stock(edit sky: Sky, arm: Arm) {
  claim every other: Arm {
    other == arm or leaves_alone(old sky.places, sky.places, other)
  }

  for _ in sky.boats_of([arm])..starting_boats {
    invariant every other: Arm {
      other == arm or leaves_alone(old sky.places, sky.places, other)
    }

    _ = sky.scoop(arm) else break
  }
}

pub fn Show.exit(edit self, arm: Arm) {
  claim every other: Arm {
    @names.has(other) == ((old @names).has(other) and other != arm)
  }

  claim every other: Arm {
    is_in(@acts, other) == (is_in(old @acts, other) and other != arm)
  }

  @announce(@troupe(arm), "{@name(arm)} lets go of arm {arm}.")
  @withdraw(arm)
  @names.swap_remove(arm)
  @empty_idle_arms()
}

// An arm that has no player still catches what's due to it, and sets it down on the water.
fn Show.empty_idle_arms(edit self) {
  claim every boat, place in old @sky.places {
    @sky.places[boat] == if place is :held(arm) and not @names.has(arm) { :afloat } else { place }
  }

  spec before = @sky.places
  for done, arm in all_arms {
    invariant every boat, place in before {
      is_idle = place is :held(holder) and not @names.has(holder) and holder.index < done
      @sky.places[boat] == if is_idle { :afloat } else { place }
    }

    if not @names.has(arm) { empty(edit @sky, arm) }
  }

  proof are_undisturbed(@acts, before, @sky.places)
}

fn empty(edit sky: Sky, arm: Arm) {
  claim every boat, place in old sky.places {
    sky.places[boat] == if place == :held(arm) { :afloat } else { place }
  }

  while sky.set_afloat(arm) is not none {
    invariant every boat, place in old sky.places {
      sky.places[boat] == place or (place == :held(arm) and sky.places[boat] == :afloat)
    }
  }
}
