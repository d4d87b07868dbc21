import flatpatches { Crease, Segmentation }
import system { FakeLog, FakeStdout }
import ../tests/links { Links }
import ../tests/scenes { indexes }

test "the demo runs" {
  var stdout = FakeStdout.new()
  code = with Console = edit stdout, Log = FakeLog.new() { main() }
  expect code == 0
  expect stdout.out.utf8_lossy().starts_with("17952 points: 8 patches, 12 creases, 8 corners")
  expect stdout.out.utf8_lossy().contains("20.0 m² net")
}

const options = Options {
  distance_tolerance: 0.02,
  angle_tolerance_degrees: 15.0,
  min_patch_size: 50,
}

// What's known of each face before any patch is found: which of the scan's points are its own, and
// the axis and level of its plane. The dust comes after them all.
data Face { start: Int, end: Int, axis: Int, level: F64 }

const x_axis = 0
const y_axis = 1
const z_axis = 2

const faces = [
  Face { start: 0, end: 2000, axis: z_axis, level: 0.0 },
  Face { start: 2000, end: 4000, axis: z_axis, level: 2.5 },
  Face { start: 4000, end: 5250, axis: y_axis, level: 0.0 },
  Face { start: 5250, end: 6500, axis: y_axis, level: 4.0 },
  Face { start: 6500, end: 7500, axis: x_axis, level: 0.0 },
  Face { start: 7500, end: 8500, axis: x_axis, level: 5.0 },
  Face { start: 8500, end: 8700, axis: z_axis, level: 0.75 },
  Face { start: 8700, end: 8800, axis: z_axis, level: 0.75 },
]

const dust_start = 8800

fn Face.has(self, index: Int) -> Bool { @start <= index < @end }
fn Face.distance_to(self, point: Point) -> F64 { (point.component(@axis) - @level).abs() }

// Returns the index of the patch that has the most of the face's points.
fn Face.patch_in(self, found: Segmentation) -> Int {
  found.patches.find_max_by(patch => patch.members.count(member => @has(member)))
    else panic("no patch")
}

fn expect_whole_room(seed: Int) {
  scan = room.scan(seed, density: 100, noise: 0.005)

  // Specks in the tables' own plane can link them to other things, so those have their own test.
  points = scan[..dust_start] + scan[dust_start..].filter(speck => not speck.z.is_near(0.75, 0.03))
  found = flatpatches.segment(points, options)
  expect found.patches.size == 8 and found.creases.size == 12

  // A face has 100 points for each square meter, and may trade a few with those beside it.
  for index, area in [20, 20, 12.5, 12.5, 10, 10, 2, 1] {
    expect F64(found.patches[index].members.size).is_near(area * 100.0, 3.0 * area + 5.0)
  }

  expect_box(points, found)
}

// Checks the floor, the ceiling and the walls, and the twelve edges between them.
fn expect_box(points: [Point], found: Segmentation) {
  box = faces[..6]
  patches = box.map(face => face.patch_in(found))
  for j, b in box {
    // A point that's plainly within the tolerance is seldom left over, even in a corner.
    lost = found.leftovers.count(index => b.has(index) and b.distance_to(points[index]) < 0.016)
    expect lost <= 20
    expect found.patches[patches[j]].members.all(member => b.distance_to(points[member]) < 0.025)

    for i, a in box[..j] {
      if a.axis == b.axis { continue }
      pair = (min(patches[i], patches[j]), max(patches[i], patches[j]))
      [crease] = found.creases.filter(each => each.patches == pair) else panic("not one crease")
      expect_edge(points, crease, a, b)
    }
  }
}

// An edge runs along one axis, from wall to wall, unless chance left one face bare near its end.
fn expect_edge(points: [Point], crease: Crease, a: Face, b: Face) {
  for end in [crease.start, crease.end] {
    expect a.distance_to(end) < 0.005 and b.distance_to(end) < 0.005
  }

  span = crease.end - crease.start
  axis = span.dominant_axis()
  edge = [5.0, 4.0, 2.5][axis]
  expect min(edge - 0.8, measured_length(points, a, b, axis)) <= span.length() <= edge + 0.1
}

// Returns how much of an edge the scan measured on both faces, to within 0.1 of it.
fn measured_length(points: [Point], a: Face, b: Face, axis: Int) -> F64 {
  var start = -F64.infinity(), end = F64.infinity()
  for (own, other) in [(a, b), (b, a)] {
    along = points[own.start..own.end]
      .filter(point => other.distance_to(point) <= 0.1)
      .map(point => point.component(axis))
      .sorted_by(at => at)
    (start, end) = (max(start, along[0]), min(end, along[along.size - 1]))
  }

  end - start
}

test "every face and edge of a randomly sampled room is found whole" (seed: u32) {
  expect_whole_room(seed)
}

test "a crease isn't cut short because the points in a corner were left over" {
  expect_whole_room(each(3282468249, 5578, 14486, 18267))
}

// Checks a room with all of its dust. A speck in the tables' plane may be a member of one, and
// nothing else may come of it unless the README's links say so.
fn checked_with_all_dust(seed: Int) -> Segmentation {
  points = room.scan(seed, density: 100, noise: 0.005)
  found = flatpatches.segment(points, options)
  expect_box(points, found)

  (large, small) = (faces[6].patch_in(found), faces[7].patch_in(found))
  expect (large, small) == (6, found.patches.size - 1) and found.patches.size <= 8
  for table in faces[6..] {
    members = found.patches[table.patch_in(found)].members
    expect 100 * members.count(member => table.has(member)) >= 95 * (table.end - table.start)
    expect members.all(member => table.distance_to(points[member]) < 0.05)
  }

  if large == small {
    expect are_chained(points, found.patches[large].members, faces[6], faces[7])
  }

  for crease in found.creases.filter(crease => crease.patches.1 >= 6) {
    (a, b) = crease.patches
    wall = faces[2..6].first_where(face => face.patch_in(found) == a) else panic("not a wall")
    table = if b == large { faces[6] } else { faces[7] }
    expect are_chained(points, found.patches[a].members + found.patches[b].members, table, wall)
  }

  found
}

// Whether links among some members lead from one face to another, by way of the specks among them.
fn are_chained(points: [Point], members: [Int], from: Face, to: Face) -> Bool {
  // No link in this room is a meter long, so the points that are much farther off can be ignored.
  specks =
    members.filter(member => member >= dust_start and from.distance_to(points[member]) < 0.05)
  near = indexes(0, points.size).filter(index => {
    specks.any(speck => (points[index] - points[speck]).length() < 1.3)
  })

  links = Links(near.map(index => points[index]), 16, options.distance_tolerance)
  places = indexes(0, near.size).filter(place => members.has(near[place]))
  links.reached_from(places.filter(place => from.has(near[place])), places)
    .any(place => to.has(near[place]))
}

test "dust in the tables' plane only joins them to what it links them to" (seed: u32) {
  _ = checked_with_all_dust(seed)
}

test "a chain of specks makes one patch of the two tables" {
  expect checked_with_all_dust(19).patches.size == 7
}

test "specks can carry a table to a wall, and then the two have a crease" {
  expect checked_with_all_dust(15584).creases.size == 13
}

test "specks that don't reach across aren't taken for a chain" {
  points = room.scan(seed: 1, density: 100, noise: 0.005)
  in_plane =
    indexes(faces[6].start, points.size).filter(index => faces[6].distance_to(points[index]) < 0.02)
  expect in_plane.any(index => index >= dust_start)
  expect not are_chained(points, in_plane, faces[6], faces[7])
}
