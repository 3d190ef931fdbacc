// The moves by hand, each of which upsets the patterns of the arms whose boats it moves.
part of show

pub fn Show.throw(edit self, from: Arm, to: Arm, height: Int) {
  claim succeeds
    == (@names.has(to)
      and (height <= 12 or to == from or are_partners(old @acts, from, to))
      and (old @sky.places).has(:held(from))
      and not just_threw(old @sky.places, from)
      and every place in old @sky.places {
        not (place is :flying(f) and f.to == to and f.left == height)
      })

  claim if fails { identical(self, old self) }
  claim if succeeds {
    any boat, place in old @sky.places {
      place == :held(from)
        and @sky.places == (old @sky.places).with_item_at(boat, :flying(Flight {
          from,
          to,
          height,
          left: height,
        }))
    }
  }

  claim every arm: Arm { is_in(@acts, arm) == is_in(old @acts, arm) }

  @check_played(to)
  if height > max_outside_height and not @troupe(from).has(to) {
    fail Refused { reason: "only a partner can be thrown higher than {max_outside_height}" }
  }

  about = @troupe(from) + @troupe(to)
  spec before = @sky.places
  boat = @sky.throw(from, to, height) catch e {
    fail Refused {
      reason: match e {
        :already_thrown => "you've already thrown on this beat"
        :nothing_held => "you aren't holding a boat"
        :collision(other) => "arm {to} is due to catch {fleet.name(other)} on that beat"
      },
    }
  }

  upset = take_upset(edit @acts, [from, to])
  proof are_undisturbed(@acts, before, @sky.places)
  way = if to == from { "straight up" } else { "to {@name(to)}" }
  due = height.with_noun("beat", "beats")
  @announce(about, "{@name(from)} throws {fleet.name(boat)} {way}, to land in {due}.")
  @recover(upset)
}

pub fn Show.scoop(edit self, arm: Arm) {
  claim if fails {
    identical(@sky, old @sky)
  } else {
    any boat, place in old @sky.places {
      place == :afloat and @sky.places == (old @sky.places).with_item_at(boat, :held(arm))
    }
  }

  claim every each: Arm { is_in(@acts, each) == is_in(old @acts, each) }

  if @sky.boats_of([arm]) >= even_share {
    fail Refused { reason: "an arm with {even_share} boats leaves the rest for the others" }
  }

  about = @troupe(arm)
  spec before = @sky.places
  boat = @sky.scoop(arm) else fail Refused { reason: "no boat is afloat" }
  upset = take_upset(edit @acts, [arm])
  proof are_undisturbed(@acts, before, @sky.places)
  @announce(about, "{@name(arm)} scoops up {fleet.name(boat)}.")
  @recover(upset)
}

pub fn Show.set_afloat(edit self, arm: Arm) {
  claim if fails {
    identical(@sky, old @sky)
  } else {
    any boat, place in old @sky.places {
      place == :held(arm) and @sky.places == (old @sky.places).with_item_at(boat, :afloat)
    }
  }

  claim every each: Arm { is_in(@acts, each) == is_in(old @acts, each) }

  about = @troupe(arm)
  spec before = @sky.places
  boat = @sky.set_afloat(arm) else fail Refused { reason: "you aren't holding a boat" }
  upset = take_upset(edit @acts, [arm])
  proof are_undisturbed(@acts, before, @sky.places)
  @announce(about, "{@name(arm)} sets {fleet.name(boat)} afloat.")
  @recover(upset)
}

// Takes out the acts of arms whose boats were moved by hand, since their plans no longer hold.
fn take_upset(edit acts: List<Act>, arms: [Arm]) -> List<Act> {
  proved require are_apart(acts)
  claim are_apart(acts) and are_apart(result) and has_no_new_partners(old acts, result)
  claim every arm: Arm {
    Int(is_in(old acts, arm)) == Int(is_in(acts, arm)) + Int(is_in(result, arm))
  }

  claim every act in acts {
    (any was in old acts { identical(was, act) }) and every arm in arms { not act.has(arm) }
  }

  claim every was in old acts {
    (any arm in arms { was.has(arm) }) or any act in acts { identical(was, act) }
  }

  upset = acts.filter(act => arms.any(arm => act.has(arm)))
  acts.retain(act => not arms.any(arm => act.has(arm)))
  upset
}

fn Show.recover(edit self, upset: [Act]) {
  proved require every arm: Arm { @names.has(arm) or not is_in(upset, arm) }
  proved require are_apart(upset), every arm: Arm { not (is_in(upset, arm) and is_in(@acts, arm)) }
  claim every arm: Arm {
    is_in(@acts, arm) == (is_in(old @acts, arm) or is_in(upset, arm))
  }

  claim every one: Arm {
    every other: Arm {
      if are_partners(@acts, one, other) {
        are_partners(old @acts, one, other) or are_partners(upset, one, other)
      }
    }
  }

  for done, act in upset {
    invariant every arm: Arm {
      is_in(@acts, arm) == (is_in(old @acts, arm) or is_in(upset[..done], arm))
    }

    @begin_fitted(act.pattern)
  }
}
