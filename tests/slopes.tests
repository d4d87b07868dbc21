// A face that slopes gently away from a floor is a patch of its own. Lengths here are in distance
// tolerances.

import flatpatches { Options, Point, Segmentation }
import random
import vectors { vec3 }
import ./scenes { east, grid, indexes, north, shaken, turned, up }

const options = Options {
  distance_tolerance: 1.0,
  angle_tolerance_degrees: 15.0,
  min_patch_size: 50,
}

// Returns the 600 points of a ramp that's 60 long and 40 wide, and then the floor around it. Only
// the floor is noisy.
fn ramp_on_a_floor(rise: F64, noise: F64) -> List<Point> {
  var rng = random.new(1)
  ramp = grid(Point.zero(), east * 2.0 + up * (rise / 30.0), 30, north * 2.0, 20)
  floor = grid((east + north) * -80.0, east * 2.0, 100, north * 2.0, 100)
    .filter(point => not (0.0 < point.x < 60.0 and 0.0 < point.y < 40.0))
  ramp + shaken(edit rng, floor, noise)
}

test "a smooth ramp isn't lost to the large floor that it stands on" {
  found = flatpatches.segment(ramp_on_a_floor(rise: 4.0, noise: 0.05), options)
  expect (found.patches.size, found.leftovers.size) == (2, 0)
  expect indexes(0, 600).count(index => found.patches[1].members.has(index)) >= 580
}

test "a ramp doesn't reach out across a noisy floor, along the line where their planes cross" {
  found = flatpatches.segment(ramp_on_a_floor(rise: 5.0, noise: 0.55), options)
  expect found.patches.size == 2 and found.creases.size == 1

  // The ramp is from y = 0 to 40, and its points are 2 apart.
  ends = [found.creases[0].start, found.creases[0].end]
  expect (found.patches[1].outline + ends).all(point => -6.0 < point.y < 46.0)
  expect found.leftovers.is_empty()
}

// A ramp stands in the middle of a floor, and a wing takes up one whole side of it.
type Shape = ramp | wing

// A square floor. The part of it from `low` to `high` rises to the east, up to `high`'s height.
data Slope { spacing: F64, low: Point, high: Point }

const side = 80

fn between(edit rng: random.Rng, low: F64, high: F64) -> F64 { low + (high - low) * rng.float() }

fn any_slope(edit rng: random.Rng, shape: Shape) -> Slope {
  spacing = 2.0.pow(between(edit rng, -0.5, 2.5))
  (length, width) = (between(edit rng, 20.0, 40.0), between(edit rng, 14.0, 25.0))
  (low, high) = match shape {
    :ramp => {
      corner = vec3(between(edit rng, 8.0, 32.0), between(edit rng, 8.0, 47.0), 0.0)
      (corner, corner + vec3(length, width, 0.0))
    }
    :wing => (east * (F64(side) - length), (east + north) * F64(side))
  }

  // README.md's limits allow for less than 4. Most are drawn near that, where they're hardest.
  rise = 4.0 + 12.0 * rng.float().powi(3)
  Slope { spacing, low: low * spacing, high: high * spacing + up * rise }
}

fn Slope.height_at(self, place: Point) -> F64 {
  if not (@low.x < place.x < @high.x and @low.y < place.y < @high.y) { return 0.0 }
  @high.z * (place.x - @low.x) / (@high.x - @low.x)
}

// `places` has where each point is before it's measured and turned.
data Scan { places: List<Point>, found: Segmentation }

// Measures the floor on a grid or at random. The sloping face may be smoother than the level one.
fn Slope.scanned(self, edit rng: random.Rng) -> Scan {
  level = if rng.chance(0.5) {
    grid(Point.zero(), east * @spacing, side, north * @spacing, side)
  } else {
    List.filled_by(side * side, _ => vec3(rng.float(), rng.float(), 0.0) * (F64(side) * @spacing))
  }

  places = level.map(place => place + up * @height_at(place))
  (noise, share) = (between(edit rng, 0.02, 0.33), [0.0, 0.5, 1.0][rng.below(3)])
  points = places.map(
    place => place + up * (rng.normal() * noise * if place.z > 0.0 { share } else { 1.0 })
  )
  Scan { places, found: flatpatches.segment(turned(edit rng, points), options) }
}

// Returns the patch that has nine tenths of the points at some places.
fn Scan.patch_with(self, is_wanted: fn(Point) -> Bool) -> Int? {
  @found.patches.find_where(patch => {
    10 * patch.members.count(member => is_wanted(@places[member])) >= 9 * @places.count(is_wanted)
  })
}

// Expects each face to be a patch that keeps to its own ground, with one crease between the two.
fn expect_two_faces(seed: Int, shape: Shape) {
  var rng = random.new(seed)
  slope = any_slope(edit rng, shape)
  scan = slope.scanned(edit rng)

  // Only the points that are well away from the other plane are asked for.
  floor = scan.patch_with(place => place.x < slope.low.x / 2.0)
  face = scan.patch_with(place => place.z > 2.0) else panic("the face has no patch")
  expect floor is not none and floor != face and scan.found.patches.size == 2

  // A border may be off by a link or two.
  margin = 6.0 * max(slope.spacing, 1.0)
  expect scan.found.patches[face].members.all(member => {
    slope.low.y - margin < scan.places[member].y < slope.high.y + margin
  })

  [crease] = scan.found.creases else panic("not one crease")
  expect (crease.end - crease.start).length().is_near(slope.high.y - slope.low.y, 2.0 * margin)

  // The most noise puts 3 points in 1,000 beyond the tolerance.
  expect 100 * scan.found.leftovers.size <= scan.places.size
}

test "a floor and a face that slopes away from it each get a patch" (seed: u32, shape: Shape) {
  expect_two_faces(seed, shape)
}

test "a ramp doesn't take the floor's points from well beyond its foot" {
  expect_two_faces(773, :ramp)
}
