// Shares out the boats that are fetched from the water for a pattern.
import ./arm { Arm }
import ./sky { Sky }

// Gives each boat to the arm that then has the fewest, held or due, or to the first on a tie.
// Returns the number that each arm got.
pub fn hand_out(edit sky: Sky, arms: [Arm], count: Int) -> List<Int> {
  var shares = List.filled(arms.size, 0)
  for _ in 0..count {
    poorest = arms.find_min_by(arm => sky.boats_of([arm])) else panic("there's no arm to fetch for")
    _ = sky.scoop(arms[poorest]) else panic("the water has too few boats")
    shares[poorest] += 1
  }

  shares
}
