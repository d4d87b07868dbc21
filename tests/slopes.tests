// A face that slopes gently away from a floor is a patch of its own. Lengths here are in distance
// tolerances.

import flatpatches { Options, Point }
import random
import ./scenes { east, grid, indexes, north, shaken, up }

const options = Options {
  distance_tolerance: 1.0,
  angle_tolerance_degrees: 15.0,
  min_patch_size: 50,
}

// Returns the 600 points of a ramp that's 60 long and 40 wide, and then the floor around it. Only
// the floor is noisy.
fn ramp_on_a_floor(rise: F64, noise: F64) -> List<Point> {
  var rng = random.new(1)
  ramp = grid(Point.zero(), east * 2.0 + up * (rise / 30.0), 30, north * 2.0, 20)
  floor = grid((east + north) * -80.0, east * 2.0, 100, north * 2.0, 100)
    .filter(point => not (0.0 < point.x < 60.0 and 0.0 < point.y < 40.0))
  ramp + shaken(edit rng, floor, noise)
}

test "a smooth ramp isn't lost to the large floor that it stands on" {
  found = flatpatches.segment(ramp_on_a_floor(rise: 4.0, noise: 0.05), options)
  expect (found.patches.size, found.leftovers.size) == (2, 0)
  expect indexes(0, 600).count(index => found.patches[1].members.has(index)) >= 580
}
