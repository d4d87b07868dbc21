import vectors { vec3 }
import ../tests/proposals { proposed }
import ../tests/scenes { east, grid, indexes, north, square, up }
import ./settling { Flat }

// Returns the ends of each crease between two patches, to six places.
fn ends_between(first: List<Point>, second: List<Point>) -> List<(Point, Point)> {
  (cloud, regions) = proposed([first, second])
  flats = [
    Flat { plane: regions.planes[0], members: indexes(0, first.size) },
    Flat { plane: regions.planes[1], members: indexes(first.size, first.size + second.size) },
  ]

  settled = settling.regions_of(cloud, flats)
  find_creases(cloud, settled, Rims(cloud, settled, 16, 0.05), 0.05).map(crease => {
    expect crease.patches == (0, 1)
    (crease.start.map(x => x.round_to(6)), crease.end.map(x => x.round_to(6)))
  })
}

test "a crease is only as long as the shorter of its patches" {
  floor = square(Point.zero(), 16)
  wall = grid(north * 4.0, north, 8, up, 6)
  expect ends_between(floor, wall) == [(vec3(0.0, 4.5, 0.0), vec3(0.0, 11.5, 0.0))]
  expect ends_between(wall, floor) == [(vec3(0.0, 11.5, 0.0), vec3(0.0, 4.5, 0.0))]
}

test "a wall may stand in the middle of a floor" {
  wall = grid(east * 5.0, north, 10, up, 6)
  expect ends_between(square(Point.zero(), 10), wall)
    == [(vec3(5.0, 0.5, 0.0), vec3(5.0, 9.5, 0.0))]
}

test "a doorway breaks a crease in two" {
  floor = grid(Point.zero(), north, 32, east, 6)
  wall = grid(Point.zero(), north, 32, up, 12)
    .filter(point => not (8.0 < point.y < 24.0 and point.z < 8.0))
  expect ends_between(floor, wall)
    == [(vec3(0.0, 0.5, 0.0), vec3(0.0, 7.5, 0.0)), (vec3(0.0, 24.5, 0.0), vec3(0.0, 31.5, 0.0))]
}

test "long links farther along a wall don't close a doorway" {
  floor = grid(Point.zero(), north, 32, east, 6)
  wall = grid(Point.zero(), north, 32, up, 12)
    .filter(point => not (8.0 < point.y < 24.0 and point.z < 8.0))
  far_floor = grid(north * 40.0, north * 8.0, 6, east * 8.0, 6)
  far_wall = grid(north * 40.0, north * 8.0, 6, up * 8.0, 6)
  expect ends_between(floor + far_floor, wall + far_wall)
    == [(vec3(0.0, 0.5, 0.0), vec3(0.0, 7.5, 0.0)), (vec3(0.0, 24.5, 0.0), vec3(0.0, 84.0, 0.0))]
}

test "a shallow fold has a crease" {
  ramp = grid(east * 10.0, east + up * 0.05, 10, north, 10)
  expect ends_between(square(Point.zero(), 10), ramp)
    == [(vec3(10.0, 9.5, 0.0), vec3(10.0, 0.5, 0.0))]
}

test "patches that don't reach each other have no crease, though their planes cross" {
  expect ends_between(square(east * 9.0, 8), grid(Point.zero(), north, 8, up, 8)) == []
}

test "the two levels of a step have no crease, even if they aren't quite parallel" {
  upper = grid(vec3(8.0, 0.0, 0.5), east + up * each(0.0, 1e-15, 0.01), 8, north, 8)
  expect ends_between(square(Point.zero(), 8), upper) == []
}

test "patches that only touch at a corner have no crease" {
  expect ends_between(square(Point.zero(), 8), grid(north * 8.0, north, 8, up, 8)) == []
}

// Returns a floor and a wall that meet from y = 0 to 48, each without the points that a test picks.
fn floor_without(is_missing: fn(Point) -> Bool) -> List<Point> {
  grid(Point.zero(), north, 48, east, 12).filter(point => not is_missing(point))
}

fn wall_without(is_missing: fn(Point) -> Bool) -> List<Point> {
  grid(Point.zero(), north, 48, up, 12).filter(point => not is_missing(point))
}

// Returns each crease as a range of y.
fn ranges_between(first: List<Point>, second: List<Point>) -> List<(F64, F64)> {
  ends_between(first, second)
    .map(((start, end)) => (min(start.y, end.y).round_to(2), max(start.y, end.y).round_to(2)))
    .sorted_by(range => range.0)
}

test "a gap is an opening if it's eight spacings wide and over four high" {
  (columns, rows, expected) = each(
    (7.0, 4.0, [(0.5, 19.5), (27.5, 47.5)][..]),
    (6.0, 8.0, [(0.5, 47.5)][..]),
    (20.0, 3.0, [(0.5, 47.5)][..]),
  )
  floor = floor_without(_ => false)
  wall = wall_without(point => 20.0 < point.y < 20.0 + columns and point.z < rows)
  expect ranges_between(floor, wall) == expected and ranges_between(wall, floor) == expected
}

test "an opening in one patch may overlap or be inside one in the other" {
  (from, to) = each((15.0, 25.0), (25.0, 40.0))
  floor = floor_without(point => from < point.y < to and point.x < 6.0)
  wall = wall_without(point => 10.0 < point.y < 30.0 and point.z < 6.0)
  expect ranges_between(floor, wall) == [(0.5, 9.5), (max(to, 30.0) + 0.5, 47.5)]
}

test "a narrow stretch beside a doorway isn't taken for a corner because of long links far away" {
  floor = floor_without(_ => false) + grid(north * 56.0, north * 8.0, 6, east * 8.0, 6)
  wall = wall_without(point => (6.0 < point.y < 18.0 or 24.0 < point.y < 36.0) and point.z < 6.0)
    + grid(north * 56.0, north * 8.0, 6, up * 8.0, 6)
  expect ranges_between(floor, wall) == [(0.5, 5.5), (18.5, 23.5), (36.5, 100.0)]
}

test "a finely measured wall shows a doorway, though the floor is too coarse to" {
  floor = grid(east * -1.0, north * 4.0, 12, east * 4.0, 6)
  wall = wall_without(point => 20.0 < point.y < 29.0 and point.z < 6.0)
  expect ranges_between(floor, wall) == [(2.0, 19.5), (29.5, 46.0)]
}

test "a piece of a doorway's floor that went to the wall doesn't carry the crease into it" {
  wall = wall_without(point => 20.0 < point.y < 30.0 and point.z < 6.0)
  expect ranges_between(floor_without(_ => false), wall + [vec3(0.0, 21.5, 0.01)])
    == [(0.5, 19.5), (30.5, 47.5)]
}

test "patches that only touch at two corners have no crease" {
  overlap = each(0.0, 1.0, 2.0)
  floor = floor_without(point => 16.0 < point.y < 32.0 and point.x < 8.0)
  wall = wall_without(point => not 16.0 - overlap < point.y < 32.0 + overlap)
  expect ends_between(floor, wall) == []
}

test "an opening beyond where the patches touch doesn't lengthen their crease" {
  (from, to) = each((-9.0, -2.0), (12.0, 19.0))
  expect stretches((0.0, 10.0), [Opening { from, to, stride: 1.0 }], 2.0) == [(0.0, 10.0)]
}

test "a floor's last scan line doesn't close a doorway by its links to the top of it" {
  floor = grid(Point.zero(), north, 48, east * 12.0, 4)
  (from, to, expected) =
    each((18.0, 30.0, [(0.5, 17.5), (30.5, 47.5)][..]), (30.0, 48.0, [(0.5, 29.5)][..]))
  wall = wall_without(point => from < point.y < to and point.z < 6.0)
  expect ranges_between(floor, wall) == expected
}

test "the space between scan lines isn't an opening, but a narrower gap along them is" {
  floor = grid(Point.zero(), north * 20.0, 6, east, 60)
  wall = grid(Point.zero(), north * 0.5, 240, up * 10.0, 8)
  expect ranges_between(floor, wall) == [(10.0, 110.0)]

  cut = wall.filter(point => not (52.0 < point.y < 68.0 and point.z < 50.0))
  expect ranges_between(floor, cut) == [(10.0, 51.75), (68.25, 110.0)]
}

test "the end of a corridor has a crease, though it's narrower than the space between scan lines" {
  floor = grid(east * 8.0, north, 16, east * 20.0, 4)
  expect ranges_between(floor, grid(Point.zero(), north, 16, up, 12)) == [(0.5, 15.5)]
}

test "scan lines that only come up to the corner of a wall have no crease with it" {
  floor = grid(east * 8.0, north, 30, east * 20.0, 4)
  expect ranges_between(floor, grid(north * (30.0 - each(0.0, 2.0, 4.0)), north, 30, up, 12)) == []
}
