import vectors { vec3 }
import ../tests/proposals { proposed }
import ../tests/scenes { east, grid, indexes, north, square, up }

// Returns the ends of each crease between two patches, to six places.
fn ends_between(first: List<Point>, second: List<Point>) -> List<(Point, Point)> {
  (cloud, regions) = proposed([first, second])
  flats = [
    Flat { plane: regions.planes[0], members: indexes(0, first.size) },
    Flat { plane: regions.planes[1], members: indexes(first.size, first.size + second.size) },
  ]

  find_creases(cloud, flats, 0.05, 16).map(crease => {
    expect crease.patches == (0, 1)
    (crease.start.map(x => x.round_to(6)), crease.end.map(x => x.round_to(6)))
  })
}

test "a crease is only as long as the shorter of its patches" {
  floor = square(Point.zero(), 16)
  wall = grid(north * 4.0, north, 8, up, 6)
  expect ends_between(floor, wall) == [(vec3(0.0, 4.5, 0.0), vec3(0.0, 11.5, 0.0))]
  expect ends_between(wall, floor) == [(vec3(0.0, 11.5, 0.0), vec3(0.0, 4.5, 0.0))]
}

test "a wall may stand in the middle of a floor" {
  wall = grid(east * 5.0, north, 10, up, 6)
  expect ends_between(square(Point.zero(), 10), wall)
    == [(vec3(5.0, 0.5, 0.0), vec3(5.0, 9.5, 0.0))]
}

test "a doorway breaks a crease in two" {
  floor = grid(Point.zero(), north, 32, east, 6)
  wall = grid(Point.zero(), north, 32, up, 12)
    .filter(point => not (8.0 < point.y < 24.0 and point.z < 8.0))
  expect ends_between(floor, wall)
    == [(vec3(0.0, 0.5, 0.0), vec3(0.0, 7.5, 0.0)), (vec3(0.0, 24.5, 0.0), vec3(0.0, 31.5, 0.0))]
}

test "long links farther along a wall don't close a doorway" {
  floor = grid(Point.zero(), north, 32, east, 6)
  wall = grid(Point.zero(), north, 32, up, 12)
    .filter(point => not (8.0 < point.y < 24.0 and point.z < 8.0))
  far_floor = grid(north * 40.0, north * 8.0, 6, east * 8.0, 6)
  far_wall = grid(north * 40.0, north * 8.0, 6, up * 8.0, 6)
  expect ends_between(floor + far_floor, wall + far_wall)
    == [(vec3(0.0, 0.5, 0.0), vec3(0.0, 7.5, 0.0)), (vec3(0.0, 24.5, 0.0), vec3(0.0, 84.0, 0.0))]
}

test "a shallow fold has a crease" {
  ramp = grid(east * 10.0, east + up * 0.05, 10, north, 10)
  expect ends_between(square(Point.zero(), 10), ramp)
    == [(vec3(10.0, 9.5, 0.0), vec3(10.0, 0.5, 0.0))]
}

test "patches that don't reach each other have no crease, though their planes cross" {
  expect ends_between(square(east * 9.0, 8), grid(Point.zero(), north, 8, up, 8)) == []
}

test "the two levels of a step have no crease, even if they aren't quite parallel" {
  upper = grid(vec3(8.0, 0.0, 0.5), east + up * each(0.0, 1e-15, 0.01), 8, north, 8)
  expect ends_between(square(Point.zero(), 8), upper) == []
}

test "patches that only touch at a corner have no crease" {
  expect ends_between(square(Point.zero(), 8), grid(north * 8.0, north, 8, up, 8)) == []
}
