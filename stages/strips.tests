import ../geometry/planes { Point }
import ../tests/proposals { proposed }
import ../tests/scenes { east, grid, north, square, up }

// Returns the regions that the last part's points end up in.
fn labels_after(parts: [List<Point>], distance: F64) -> Set<Label?> {
  (cloud, before) = proposed(parts)
  var regions = copy before
  members = regions.members()
  hand_over(
    cloud,
    Tolerance(distance, 15.0),
    members,
    members.map(sites => sites.size),
    edit regions,
  )
  Set.of(members[parts.size - 1].map(site => regions.labels[site]))
}

fn only(labels: List<Label?>) -> Set<Label?> { Set.of(labels) }

test "a strip goes to two faces if it fits them, and stays if it stands off both" {
  (floor, wall) = (square(east * 4.0, 30), grid(up * 4.0, north, 30, up, 30))
  bevel = grid(east * 4.0, north, 30, (up - east) * 0.5, 8)
  expect labels_after([floor, wall, bevel], 2.0) == only([0, 1])
  expect labels_after([floor, wall, bevel], 1.0) == only([2])
}

test "a narrow side stays, however wide the tolerance, if it's between two levels or fits just one" {
  (floor, riser) = (square(east * -30.0, 30), grid(Point.zero(), north, 30, up, 6))
  other = each(square(up * 6.0, 30), grid(east * -30.0, east, 60, up, 30))
  expect labels_after([floor, other, riser], 20.0) == only([2])
}

test "a cable is freed from the row below it, but a line between two faces isn't" {
  floor = square(east * -30.0, 30)
  strip = grid(up * -1.0, north * 0.5, 60, up * 2.0, 2)
  expect labels_after([floor, strip], 0.1) == only([0, none])
  expect labels_after([floor, square(up * 4.0, 30), strip], 0.1) == only([2])
}

test "a line that bends round an edge goes to the two faces, however unevenly it's shared" {
  walls = [grid(up * 0.5, east, 30, up, 30), grid(up * 0.5, north, 30, up, 30)]
  bend = grid(Point.zero(), east * each(1.0, 0.2), each(8, 40), Point.zero(), 1)
    + grid(Point.zero(), north, 8, Point.zero(), 1)
  expect labels_after(walls + [bend], 0.1) == only([0, 1])
}
