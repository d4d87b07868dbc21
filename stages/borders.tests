import random
import vectors { vec3 }
import ../geometry/planes { Point }
import ../tests/proposals { proposed }
import ../tests/scenes { east, grid, north, shaken, square, up }

// Returns the region that each point ends up in.
fn labels_after(parts: [List<Point>], distance: F64, min_size: Int) -> List<Label?> {
  (cloud, regions) = proposed(parts)
  after = refined(cloud, Tolerance(distance, 10.0), min_size, regions)
  cloud.site_of.map(site => after.labels[site])
}

fn runs(first: Size, second: Size) -> List<Label?> {
  List<Label?>.filled(first, 0) + List<Label?>.filled(second, 1)
}

test "a wall gets back the row that the floor took, and so reaches the minimum" {
  floor = square(Point.zero(), 12)
  wall = grid(Point.zero(), north, 12, up, 6)
  expect labels_after([floor + wall[..12], wall[12..]], 0.6, 72) == runs(144, 72)
}

test "the border of a shallow fold moves to the fold" {
  angle = 12.0.to_radians()
  floor = square(east * -20.0, 20)
  ramp = grid(Point.zero(), north, 20, east * angle.cos() + up * angle.sin(), 20)
  expect labels_after([floor + ramp[..60], ramp[60..]], 0.6, 20) == runs(400, 400)
}

test "a scrap that's too small gives its sites to its neighbor" {
  floor = square(Point.zero(), 10)
  scrap = [vec3(10.2, 4.5, 0.0), vec3(10.2, 5.5, 0.0), vec3(10.3, 5.0, 0.08)]
  expect labels_after([floor, scrap], 0.1, 4) == runs(103, 0)
}

test "a scrap just above a noisy face doesn't take the top layer of it" (seed: u32) {
  var rng = random.new(seed)
  floor = shaken(edit rng, square(Point.zero(), 20), 0.09)
  scrap = grid(vec3(9.0, 9.0, 0.115), east * 0.4, 3, north * 0.4, 3)
  labels = labels_after([floor, scrap], 0.1, 40)
  expect labels[..400].all(label => label != 1)
}

test "a shelf doesn't creep along the wall that its plane cuts" {
  var rng = random.new(1)
  wall = shaken(edit rng, grid(up * -4.5, north, 40, up, 9), 0.05)
  shelf = square(Point.zero(), 8)
  labels = labels_after([wall, shelf], 0.2, 20)
  for index, point in wall {
    if point.y > 12.0 { expect labels[index] == 0 }
  }
}

test "a hole is filled where noise has spoiled the normals" {
  var rng = random.new(1)
  rough = shaken(edit rng, grid(vec3(9.6, 9.6, 0.0), east * 0.16, 5, north * 0.16, 5), 0.4)
  floor = square(Point.zero(), 20)
  expect labels_after([floor, rough], 0.5, 100) == runs(425, 0)
}

test "a bevel is dissolved if its points are within tolerance of the faces beside it" {
  floor = square(east, 10)
  wall = grid(up, north, 10, up, 10)
  bevel = grid(east, north, 10, (up - east) * 0.5, 2)
  expect labels_after([floor, wall, bevel], 0.3, 10).all(label => label == 0 or label == 1)
  expect labels_after([floor, wall, bevel], 0.1, 10)[200..].all(label => label == 2)
}
