import ./arm { all_arms }
import ./samples { sky_with }

fn shares_for(held: [Int], count: Int) -> List<Int> {
  var sky = sky_with(held)
  shares = hand_out(edit sky, all_arms[..held.size], count)
  for index, had in held {
    expect sky.held_count(all_arms[index]) == had + shares[index]
  }

  shares
}

expect shares_for([3], 2) == [2]
expect shares_for([3, 3], 5) == [3, 2]
expect shares_for([3, 2], 2) == [1, 1]
expect shares_for([12, 0, 1], 4) == [0, 3, 1]
expect shares_for([1, 2], 0) == [0, 0]
expect shares_for(List.filled(26, 0), 234) == List.filled(26, 9)

test "a boat in the air counts for the arm that will catch it" {
  var sky = sky_with([3, 3])
  _ = sky.throw(all_arms[1], all_arms[0], 99)
  expect hand_out(edit sky, all_arms[..2], 2) == [0, 2]
}
