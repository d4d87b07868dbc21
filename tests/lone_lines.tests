// One scan line is no patch, though noise in its ranges makes it a flat ribbon.

import flatpatches { Point }
import random
import ./faces { options }
import ./scenes { between, east, grid, north, turned, up }

// Moves each place along a ray, as a scanner's noise does.
fn measured(edit rng: random.Rng, places: [Point], ray: Point, noise: F64) -> List<Point> {
  places.map(place => place + ray * (rng.normal() * noise))
}

// A wall and a floor meet along x. The line is upright, and is all that's seen of the next wall.
test "a line beside a wall's end gives no patch and no corner" (seed: u32) {
  var rng = random.new(seed)
  step = between(edit rng, 0.008, 0.03)
  apart = step * between(edit rng, 1.0, 5.0)
  wall = grid(Point.zero(), east * apart, 10, up * step, 120)
  floor = grid(Point.zero(), east * apart, 10, north * step, 20)
  line = grid(north * between(edit rng, 0.02, 0.02 + 4.0 * step), Point.zero(), 1, up * step, 120)

  angle = between(edit rng, 20.0, 70.0).to_radians()
  ray = (east * angle.cos() + north * angle.sin() + up * 0.5).normalize_or_zero()
  points = measured(edit rng, wall + floor + line, ray, between(edit rng, 0.001, 0.003))
  found = flatpatches.segment(turned(edit rng, points), options)
  expect found.patches.size == 2 and found.corners.is_empty()
}

test "a line that's alone gives no patch, however finely or often it's measured" (seed: u32) {
  var rng = random.new(seed)
  step = 0.0005 * 100.0.pow(rng.float())
  places = grid(Point.zero(), east * step, 500, Point.zero(), 1).repeat(rng.between(1, 4))
  line = measured(edit rng, places, north, between(edit rng, 0.0001, 0.003))
  expect flatpatches.segment(turned(edit rng, line), options).patches.is_empty()
}
