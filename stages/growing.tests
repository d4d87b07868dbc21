import random
import ../geometry/planes { Point }
import ../tests/scenes { dust, east, grid, north, shaken, square, turned, up }

// Returns the region that each point is in.
fn grown(points: [Point], distance: F64) -> List<Label?> {
  cloud = Cloud(points, 16, distance)
  regions = grow_regions(cloud, Tolerance(distance, 10.0))
  cloud.site_of.map(site => regions.labels[site])
}

test "a noisy face is one region" (seed: u32) {
  var rng = random.new(seed)
  face = shaken(edit rng, square(Point.zero(), 20), 0.05)
  expect grown(turned(edit rng, face), 0.15).all(label => label == 0)
}

test "a region stops at an edge, and leaves no bevel along it" (seed: u32) {
  var rng = random.new(seed)
  corner = square(Point.zero(), 10) + grid(Point.zero(), up, 10, north, 10)
  labels = grown(turned(edit rng, corner), 0.1)
  expect labels[0] is not none and labels[100] is not none and labels[0] != labels[100]
  expect labels == List.filled(100, labels[0]) + List.filled(100, labels[100])
}

test "the angle stops a region where the distance wouldn't" {
  corner = square(Point.zero(), 10) + grid(Point.zero(), up, 10, north, 10)
  labels = grown(corner, 100.0)
  expect labels[9] != labels[109]
}

test "the flattest face is grown first" {
  var rng = random.new(1)
  rough = shaken(edit rng, square(Point.zero(), 8), 0.05)
  smooth = shaken(edit rng, square(east * 50.0, 8), 0.001)
  expect grown(rough + smooth, 0.2) == List<Label?>.filled(64, 1) + List<Label?>.filled(64, 0)
}

test "nothing grows where no neighborhood is flat" {
  var rng = random.new(1)
  expect grown(dust(edit rng, 200, 10.0), 0.01).all(label => label is none)
}
