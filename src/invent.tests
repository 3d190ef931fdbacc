import ./arm { all_arms }
import ./work

test "each invention has the right arms and boats, and is new" (seed: u32) {
  (arm_count, boats) = each((1, 1), (1, 3), (3, 2), (2, 7), (5, 15))
  arms = all_arms[..arm_count]
  var audience = Audience(), rng = random.new(seed)
  for _ in 0..5 {
    pattern = unseen(arms, boats, audience, edit rng) else panic("no pattern")
    expect pattern.arms() == arms and pattern.boats() == boats
    expect audience.watch(pattern)
  }
}

test "three boats are good for hundreds of surprises, and no boats for none" {
  var audience = Audience(), rng = random.new(1)
  expect unseen(all_arms[..1], 0, audience, edit rng) is none
  for _ in 0..300 {
    expect audience.watch(unseen(all_arms[..1], 3, audience, edit rng) else panic("no pattern"))
  }
}

fn steps_to_invent(arms: [Arm], boats: Size, audience: Audience, edit rng: Rng) -> Int {
  work.steps_of(() => { _ = unseen(arms, boats, audience, edit rng) })
}

test "a surprise with no boats is no more work than one with all of them" {
  var rng = random.new(1)
  expect steps_to_invent(all_arms, 0, Audience(), edit rng)
    <= steps_to_invent(all_arms, 234, Audience(), edit rng)
}

// With one boat, the kraken runs out of ideas, so this includes searches that use every attempt.
test "no surprise is more work than checking five of the longest patterns that can be typed" {
  set_time_limit(120s)
  arms = all_arms[..each(1, 2, 5, 26)]
  boats = each(0, 1, 2, 26, 234)
  var audience = Audience(), rng = random.new(1)
  checking = work.steps_of(() => {
    _ = Pattern(shared_out(all_arms, 234, 32), 32) catch _ {}
  })

  for _ in 0..150 {
    expect steps_to_invent(arms, boats, audience, edit rng) < 5 * checking
    if unseen(arms, boats, audience, edit rng) is some(pattern) { _ = audience.watch(pattern) }
  }
}
