import random
import vectors { vec3 }
import ./tests/scenes { cube, dust, east, grid, indexes, north, shaken, square, turned, up }

const usual = Options {
  distance_tolerance: 0.15,
  angle_tolerance_degrees: 15.0,
  min_patch_size: 20,
}

fn Segmentation.groups(self) -> List<List<Int>> { @patches.map(patch => patch.members) }

test "a noisy cube has six faces, however it's turned" (seed: u32) {
  var rng = random.new(seed)
  noisy = shaken(edit rng, cube(8), 0.04)
  found = segment(turned(edit rng, noisy), usual)
  expect found.groups() == List.filled_by(6, face => indexes(64 * face, 64 * face + 64))
  expect found.leftovers.is_empty()
  expect found.creases.size == 12 and found.creases_of(each(0, 3, 5)).size == 4
  expect found.creases.all(crease => (crease.end - crease.start).length().is_near(7.0, 0.15))
}

test "a crease runs just as far as both faces do, at any slope and however they're turned" (
  seed: u32,
) {
  var rng = random.new(seed)
  slope = F64(rng.between(25, 90)).to_radians()
  (shift, width) = (rng.between(-5, 8), rng.between(10, 20))
  floor = square(Point.zero(), 14)
  ramp = grid(north * F64(shift), up * slope.sin() - east * slope.cos(), 9, north, width)

  // The crease's true ends are turned along with the faces.
  ends = [north * (F64(max(0, shift)) + 0.5), north * (F64(min(14, shift + width)) - 0.5)]
  points = turned(edit rng, ends + floor + ramp)
  [crease] = segment(points[2..], usual).creases else panic("not one crease")
  for end in points[..2] {
    expect min((crease.start - end).length(), (crease.end - end).length()) < 1e-9
  }
}

test "a tolerance that's wider than the spacing doesn't blur the edges" (seed: u32) {
  var rng = random.new(seed)
  noisy = shaken(edit rng, cube(12), 0.04)
  found = segment(turned(edit rng, noisy), Options {
    ..usual,
    distance_tolerance: 1.6,
    min_patch_size: 144,
  })

  expect found.groups() == List.filled_by(6, face => indexes(144 * face, 144 * face + 144))
}

test "two faces that pass through each other each stay whole" (seed: u32) {
  var rng = random.new(seed)
  crossed = grid(east * -15.0, east, 30, north, 30) + grid(up * -15.0, up, 30, north, 30)
  noisy = shaken(edit rng, crossed, 0.17)
  found = segment(turned(edit rng, noisy), Options { ..usual, distance_tolerance: 1.0 })
  expect found.patches.size == 2 and found.creases.size == 1
}

test "coplanar tables stay separate, even with a stray point between them" {
  points = square(Point.zero(), 6) + square(east * 18.0, 7) + [vec3(12.0, 3.0, 0.0)]
  found = segment(points, usual)
  expect found.groups() == [indexes(36, 85), indexes(0, 36)] and found.leftovers == [85]
  expect found.labels() == List<Int?>.filled(36, 1) + List<Int?>.filled(49, 0) + [none]
}

test "the outline of an L-shaped floor spans its notch" {
  points = square(Point.zero(), 5) + square(east * 5.0, 5) + square(north * 5.0, 5)
  [floor] = segment(points, usual).patches else panic("not one patch")
  expect floor.outline.size == 5 and floor.area().is_near(68.5, 1e-9)
}

test "a patch may have exactly the minimum size" {
  points = square(Point.zero(), 5)
  expect segment(points, Options { ..usual, min_patch_size: 25 }).groups() == [indexes(0, 25)]
  expect segment(points, Options { ..usual, min_patch_size: 26 }).leftovers == indexes(0, 25)
}

test "a point may be exactly the tolerance from its plane" {
  points = square(Point.zero(), 9) + [vec3(4.5, 4.5, 0.25), vec3(4.5, 4.5, -0.25)]
  expect segment(points, Options { ..usual, distance_tolerance: 0.25 }).leftovers.is_empty()
  expect segment(points, Options { ..usual, distance_tolerance: 0.2499 }).leftovers == [81, 82]
}

test "exact points need no tolerance" {
  options = Options { ..usual, distance_tolerance: 0.0, angle_tolerance_degrees: 0.0 }
  expect segment(square(up * 0.1, 6), options).groups() == [indexes(0, 36)]
}

test "three points are a patch if the minimum allows it, and fewer never are" {
  options = Options { ..usual, min_patch_size: 0, neighbor_count: each(2, Int.max_value()) }
  expect segment([east, north, up], options).groups() == [indexes(0, 3)]
  expect segment([east, north], options).leftovers == [0, 1]
  expect segment([east, east, east, east], options).leftovers == [0, 1, 2, 3]
  expect segment([], options).labels().is_empty()
}

test "copies of a point are all members, and count toward the minimum" {
  points = square(Point.zero(), 4).repeat(30)
  expect segment(points, Options { ..usual, min_patch_size: 480 }).groups() == [indexes(0, 480)]
}

test "the units don't matter, and nor does a distant origin" {
  (scale, shift) = each((1e-90, 0.0), (1e90, 0.0), (0.01, 5e6))
  var rng = random.new(1)
  points = turned(edit rng, cube(8)).map(point => point * scale + vec3(shift, shift, shift))
  found = segment(points, Options { ..usual, distance_tolerance: 0.01 * scale })
  expect found.groups() == List.filled_by(6, face => indexes(64 * face, 64 * face + 64))
}

test "a sparse part of a face joins a dense part" {
  dense = grid(Point.zero(), east * 0.25, 20, north * 0.25, 20)
  points = dense + square(east * 5.0, 5)
  expect segment(points, usual).groups() == [indexes(0, 425)]
}

test "a spot that's a hundred times as dense joins the face around it" {
  spot = grid(vec3(5.9, 5.9, 0.0), east * 0.01, 20, north * 0.01, 20)
  options = Options { ..usual, distance_tolerance: 0.005 }
  expect segment(square(Point.zero(), 12) + spot, options).groups() == [indexes(0, 544)]
}

test "a face isn't lost because one place on it was measured thousands of times" {
  var rng = random.new(1)
  repeats = List.filled_by(8000, _ => vec3(1.3, 1.4, (rng.float() - 0.5) * 0.2))
  face = grid(Point.zero(), east * 0.3, 10, north * 0.3, 10)
  expect segment(face + repeats, usual).groups() == [indexes(0, 8100)]
}

test "bad options are refused" {
  bad = each(-0.1, F64.nan(), F64.infinity())
  expect segment([], Options { ..usual, distance_tolerance: bad }) fails :distance_tolerance
  expect segment([], Options { ..usual, angle_tolerance_degrees: bad }) fails :angle_tolerance
  expect segment([], Options { ..usual, angle_tolerance_degrees: 90.1 }) fails :angle_tolerance
  expect segment([], Options { ..usual, min_patch_size: -1 }) fails :min_patch_size
  expect segment([], Options { ..usual, neighbor_count: 1 }) fails :neighbor_count
}

test "a bad snap angle is refused, with or without points" {
  options = Options { ..usual, snap_angle_degrees: each(-0.1, 10.5, F64.infinity(), F64.nan()) }
  expect segment(square(Point.zero(), each(0, 6)), options) fails :snap_angle
  expect "{InvalidInput.snap_angle}" == "snap_angle_degrees has to be from 0 to 10"
}

test "a bad point is refused by its index" {
  bad = each(F64.nan(), F64.infinity(), -2e100)
  point = each(vec3(bad, 0.0, 0.0), vec3(0.0, bad, 0.0), vec3(0.0, 0.0, bad))
  expect segment([east, point, point], usual) fails :point(1)
  expect "{InvalidInput.point(1)}" == "point 1 has a coordinate that's NaN or beyond ±1e+100"
}
