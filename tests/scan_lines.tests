// A face that's measured by scan lines is one patch, with its creases, however many tolerances
// apart the lines are. What's right comes from how each scene was built, and not from its links.

import flatpatches { Options, Point, Segmentation }
import math { pi }
import random
import vectors { vec3 }
import ./scenes { between, east, grid, north, turned, up }

const options = Options {
  distance_tolerance: 0.006,
  angle_tolerance_degrees: 15.0,
  min_patch_size: 100,
}

// Returns lines that run along x, with a point every 0.005. Each starts `apart` from the last.
fn lines(first: Point, apart: Point, count: Size, length: Size) -> List<Point> {
  grid(first - (east * 0.005 + apart) / 2.0, east * 0.005, length, apart, count)
}

// Adds noise in one direction.
fn noisy(edit rng: random.Rng, points: [Point], direction: Point) -> List<Point> {
  points.map(point => point + direction * (rng.normal() * 0.002))
}

// Expects a patch for each face, with 99% of its points, and no other patches. The faces' points
// were given in order.
fn expect_faces(found: Segmentation, faces: [List<Point>]) {
  expect found.patches.size == faces.size

  var start = 0
  for face in faces {
    end = start + face.size
    expect found.patches.any(patch => {
      100 * patch.members.count(member => start <= member < end) >= 99 * face.size
    })

    start = end
  }
}

fn expect_separate(faces: [List<Point>]) {
  found = flatpatches.segment(faces.flatten(), options)
  expect_faces(found, faces)
  expect found.creases.is_empty()
  expect found.patches.all(patch => {
    patch.members.all(member => member / faces[0].size == patch.members[0] / faces[0].size)
  })
}

fn plate(edit rng: random.Rng, y: F64) -> List<Point> {
  noisy(edit rng, lines(north * y, north * 0.1, 20, 800), up)
}

test "a plate whose lines are twenty times as far apart as their points is one patch" {
  var rng = random.new(each(1..=3))
  expect_separate([plate(edit rng, 0.0)])
}

test "two such plates stay separate across a gap that's plainly wider" {
  var rng = random.new(each(1..=3))
  expect_separate([plate(edit rng, 0.0), plate(edit rng, 2.7)])
}

test "two even grids stay separate across a gap of five spacings" {
  var rng = random.new(each(1..=3))
  tile = grid(vec3(-0.025, -0.025, 0.0), east * 0.05, 30, north * 0.05, 30)
  moved = tile.map(point => point + east * 1.7)
  expect_separate([noisy(edit rng, tile, up), noisy(edit rng, moved, up)])
}

test "lines are a face if there are three within 45 steps, and are left over otherwise" {
  (count, steps, patches) = each((3, 44.0, 1), (8, 46.0, 0), (2, 40.0, 0), (1, 0.0, 0))
  var rng = random.new(1)

  // These are too coarse to be thinned, which would lengthen their steps.
  places = lines(Point.zero(), north * (0.005 * steps), count, 400).map(place => place * 4.0)
  bars = noisy(edit rng, places, up)
  found = flatpatches.segment(bars, options)
  expect found.patches.size == patches
  expect 100 * found.leftovers.size <= bars.size or patches == 0
}

test "one missing line doesn't part a face, and two do" {
  (missing, patches) = each((1.0, 1), (2.0, 2))
  var rng = random.new(1)
  points = lines(Point.zero(), north * 0.07, 12, 200)
    .filter(point => not 4.5 < point.y / 0.07 < 4.5 + missing)
  expect flatpatches.segment(noisy(edit rng, points, up), options).patches.size == patches
}

test "lines that are each other's neighbors keep a gap of one missing line" {
  var rng = random.new(1)
  apart = each(0.0225, 0.025, 0.0275)
  faces = [0.0, 13.0].map(first => lines(north * (first * apart), north * apart, 12, 200))
  expect_separate(faces.map(face => noisy(edit rng, face.map(point => point * 4.0), up)))
}

// How a face is measured. `step` is the distance between the points of a line, and `apart` that
// between the lines. `noise` has a standard deviation for each of x, y and the face's normal.
data Scanner { step: F64, apart: F64, noise: Point }

// The lines are from 1 to 600 tolerances apart. Many are drawn at the limit of twenty steps.
fn any_scanner(edit rng: random.Rng) -> Scanner {
  step = 0.002 * 90.0.pow(rng.float().powi(2))
  apart = step * min(between(edit rng, 3.0, 24.0), 20.0)
  deviation = min(between(edit rng, 0.0, 0.003), 0.002)
  Scanner { step, apart, noise: [Point.zero(), up, east + north + up][rng.below(3)] * deviation }
}

fn Scanner.measured(self, edit rng: random.Rng, places: [Point]) -> List<Point> {
  places.map(place => place + vec3(rng.normal(), rng.normal(), rng.normal()) * @noise)
}

// Returns places from x = 0 to `length`, on a line at each y. No two lines are in step.
fn Scanner.lines_at(self, edit rng: random.Rng, ys: [F64], length: F64) -> List<Point> {
  count = (length / @step).to_int() else panic("no step")
  ys.flat_map(y => {
    grid(vec3(@step * (rng.float() - 0.5), y, 0.0), east * @step, count, Point.zero(), 1)
  })
}

fn Scanner.level_face(self, edit rng: random.Rng, count: Size, length: F64) -> List<Point> {
  @lines_at(edit rng, List.filled_by(count, i => F64(i) * @apart), length)
}

// Turns the faces together, and returns what's found in them.
fn found_in(edit rng: random.Rng, faces: [List<Point>]) -> Segmentation {
  flatpatches.segment(turned(edit rng, faces.flatten()), options)
}

type Pattern = straight | spreading | uneven | arcs | waves

fn expect_one_face(seed: Int) {
  var rng = random.new(seed)
  scanner = any_scanner(edit rng)
  (step, apart, count) = (scanner.step, scanner.apart, rng.between(6, 12))
  length = 200.0 * step
  places = match Pattern.all[rng.below(Pattern.all.size)] {
    :straight => scanner.level_face(edit rng, count, length)
    :spreading => {
      growth = between(edit rng, 1.05, 1.3)
      ys = List.filled_by(count, i => apart * growth.powi(-i) / (1.0 - 1.0 / growth))
      scanner.lines_at(edit rng, ys, length)
    }
    :uneven => {
      ys = List.filled_by(count, i => apart * (F64(i) * 0.85 + 0.15 * rng.float()))
      scanner.lines_at(edit rng, ys, length)
    }
    :arcs => {
      inner = step * between(edit rng, 40.0, 400.0)
      scanner.level_face(edit rng, count, length).map(place => {
        radius = inner + place.y
        angle = (place.x - length / 2.0) / radius
        vec3(angle.sin(), angle.cos(), 0.0) * radius
      })
    }
    :waves => {
      scanner.level_face(edit rng, count, length)
        .map(place => place + north * (5.0 * step * (place.x / (15.0 * step)).sin()))
    }
  }

  face = scanner.measured(edit rng, places)
  expect_faces(found_in(edit rng, [face]), [face])
}

test "a face is one patch, whatever lines it's measured by" (seed: u32) { expect_one_face(seed) }

// The second face is beside the first, or its lines carry on from the first's. README.md's limits
// let noise bridge a gap of under seven tolerances.
fn expect_gap_kept(seed: Int) {
  var rng = random.new(seed)
  scanner = any_scanner(edit rng)
  length = 150.0 * scanner.step
  gap = max(scanner.apart * between(edit rng, 2.5, 6.0), 0.06)
  shift = if rng.chance(0.5) { north * (6.0 * scanner.apart + gap) } else { east * (length + gap) }
  faces = [Point.zero(), shift].map(corner => {
    places = scanner.level_face(edit rng, 7, length).map(place => place + corner)
    scanner.measured(edit rng, places)
  })

  found = found_in(edit rng, faces)
  expect_faces(found, faces)
  expect found.creases.is_empty()
}

test "a gap that's plainly wider than the space between lines keeps two faces apart" (seed: u32) {
  expect_gap_kept(seed)
}

// The cable is alone, or in the face's plane beyond a gap, or hangs over the face.
fn expect_cable_left_over(seed: Int) {
  var rng = random.new(seed)
  scanner = any_scanner(edit rng)
  length = 200.0 * scanner.step
  places = scanner.level_face(edit rng, 9, length)
  face = scanner.measured(edit rng, places)

  // README.md's limits let wide links reach a cable whose noise is about as large as its step.
  // And a close link between the ends of two lines can be twelve steps long.
  least_gap = if scanner.step < 2.0 * scanner.noise.z {
    0.18
  } else {
    max(0.06, 13.0 * scanner.step)
  }

  shift = match rng.below(3) {
    0 => north * -max(scanner.apart * between(edit rng, 2.5, 6.0), least_gap)
    1 => north * (scanner.apart * between(edit rng, 3.0, 5.0))
      + up * (max(0.03, 2.0 * scanner.step) + scanner.apart * rng.float())
    else => up * (1000.0 * length)
  }

  line = scanner.lines_at(edit rng, [0.0], length).map(place => place + shift)
  cable = scanner.measured(edit rng, line)
  found = found_in(edit rng, [face, cable])
  expect_faces(found, [face])
  expect found.leftovers.count(index => index >= face.size) == cable.size
}

test "a cable is left over, and doesn't cut the face that it hangs over" (seed: u32) {
  expect_cable_left_over(seed)
}

// Returns a level face from (0, 0) to (side, side), whose lines are at an angle to the x axis.
fn Scanner.slanted_face(self, edit rng: random.Rng, side: F64, angle: F64) -> List<Point> {
  (along, across) = (vec3(angle.cos(), angle.sin(), 0.0), vec3(-angle.sin(), angle.cos(), 0.0))
  count = (2.0 * side / @apart).to_int() else panic("no lines")
  corner = (east + north) * (side / 2.0) - along * side - across * (side + @apart * rng.float())
  places = @level_face(edit rng, count, 2.0 * side)
    .map(place => corner + along * place.x + across * place.y)
    .filter(place => 0.0 < place.x < side and 0.0 < place.y < side)
  @measured(edit rng, places)
}

// Stands a level face up on the x axis.
fn upright(face: [Point]) -> List<Point> { face.map(point => vec3(point.x, -point.z, point.y)) }

// Returns where the creases start and end along x, in order. Each has to be near that axis.
fn ends_of(found: Segmentation) -> List<F64> {
  ends = found.creases.flat_map(crease => [crease.start, crease.end])
  expect ends.all(end => end.y.abs() + end.z.abs() < 0.01)
  ends.map(end => end.x).sorted_by(x => x)
}

// A floor's lines meet a wall at any angle. The wall has such lines too, or else an even grid.
fn expect_creased_edge(seed: Int) {
  var rng = random.new(seed)
  scanner = any_scanner(edit rng)
  side = max(14.0 * scanner.apart, 0.4)
  angles = [0.0, pi / 2.0, pi * rng.float(), pi * rng.float()]
  floor = scanner.slanted_face(edit rng, side, angles[rng.below(3)])
  spacing = max(scanner.step * between(edit rng, 0.3, 3.0), 0.002)
  wall = if rng.chance(0.6) {
    scanner.slanted_face(edit rng, side, angles[rng.below(4)])
  } else {
    columns = (side / spacing).to_int() else panic("no spacing")
    scanner.measured(edit rng, grid(Point.zero(), east * spacing, columns, north * spacing, 20))
  }

  found = flatpatches.segment(floor + upright(wall), options)
  expect found.patches.size == 2
  expect 100 * found.leftovers.size <= floor.size + wall.size
  [start, end] = ends_of(found) else panic("not one crease")
  margin = 2.0 * scanner.apart + 0.02
  expect start < margin and end > side - margin
}

test "a face's lines have a crease with the wall that they come up to" (seed: u32) {
  expect_creased_edge(seed)
}

// The wall's lines are level or upright, and so are finely or coarsely spaced along its foot.
fn expect_doorway_kept(seed: Int) {
  var rng = random.new(seed)
  scanner = any_scanner(edit rng)

  // README.md's limits let a crease cross an opening that's under sixteen steps wide.
  unit = max(max(scanner.apart, 4.0 * scanner.step), 0.03)
  (side, from, to) = (16.0 * unit, 6.0 * unit, between(edit rng, 10.0, 11.0) * unit)
  floor = scanner.slanted_face(edit rng, side, [0.0, pi / 2.0][rng.below(2)])
  wall = scanner.slanted_face(edit rng, side, [0.0, pi / 2.0][rng.below(2)])
    .filter(point => not (from < point.x < to and point.y < 4.0 * unit))

  found = flatpatches.segment(floor + upright(wall), options)
  expect found.patches.size == 2
  [_, left, right, _] = ends_of(found) else panic("not two creases")
  expect left.is_near(from, 1.5 * unit) and right.is_near(to, 1.5 * unit)
}

test "a crease stops at a doorway in a wall of scan lines" (seed: u32) { expect_doorway_kept(seed) }

// Returns a floor and a wall with 25 lines each, which start some way from their edge.
fn corner(edit rng: random.Rng, y: F64, z: F64) -> List<List<Point>> {
  floor = noisy(edit rng, lines(north * y, north * 0.04, 25, 400), up)
  wall = noisy(edit rng, lines(up * z, up * 0.04, 25, 400), north)
  [floor, wall]
}

test "the last lines on each side of a sharp edge don't make a bevel" {
  var rng = random.new(each(1..=3))
  faces = corner(edit rng, y: 0.015, z: 0.02)
  found = flatpatches.segment(faces.flatten(), options)
  expect_faces(found, faces)
  [start, end] = ends_of(found) else panic("not one crease")
  expect start.is_near(0.0, 0.05) and end.is_near(2.0, 0.05)
}

test "a real bevel is a patch, with a crease on each side" {
  var rng = random.new(each(1..=3))
  bevel = lines(vec3(0.0, 0.015, 0.105), (north - up) * 0.03, 4, 400)
  faces = corner(edit rng, y: 0.14, z: 0.14) + [noisy(edit rng, bevel, (north + up) / 2.0.sqrt())]
  found = flatpatches.segment(faces.flatten(), options)
  expect_faces(found, faces)
  expect found.creases.map(crease => crease.patches) == [(0, 2), (1, 2)]
}

// Stands a level face up on the x axis, turning it by an angle.
fn tilted(face: [Point], angle: F64) -> List<Point> {
  (away, normal) = (north * angle.cos() + up * angle.sin(), up * angle.cos() - north * angle.sin())
  face.map(point => east * point.x + away * point.y + normal * point.z)
}

// Returns a level face whose first line is at y = `start`.
fn Scanner.face_from(self, edit rng: random.Rng, start: F64, count: Size) -> List<Point> {
  places = @level_face(edit rng, count, 200.0 * @step)
  @measured(edit rng, places.map(place => place + north * start))
}

// Each face's last line is anywhere from right on the edge to a whole space away.
fn expect_sharp_edge(seed: Int) {
  var rng = random.new(seed)
  scanner = any_scanner(edit rng)
  count = if scanner.apart < 0.02 { 20 } else { 8 }
  angle = if rng.chance(0.5) { 90.0 } else { between(edit rng, 60.0, 140.0) }
  floor = scanner.face_from(edit rng, scanner.apart * rng.float().powi(2), count)
  wall = scanner.face_from(edit rng, scanner.apart * rng.float().powi(2), count)
  found = flatpatches.segment(floor + tilted(wall, angle.to_radians()), options)
  expect found.patches.size == 2
  expect 100 * found.leftovers.size <= floor.size + wall.size
  [start, end] = ends_of(found) else panic("not one crease")
  expect start < 10.0 * scanner.step and end > 190.0 * scanner.step
}

test "an edge that lines run along has one crease, and no patch of its own" (seed: u32) {
  expect_sharp_edge(seed)
}

test "an edge keeps its crease if the last line is on it, and the next is among its neighbors" {
  expect_sharp_edge(6488080)
}

// These lines are too noisy to have many line links, and the last two are nearly on the edge.
fn expect_noisy_edge(seed: Int) {
  var rng = random.new(seed)
  scanner = Scanner { step: 0.001, apart: between(edit rng, 0.012, 0.02), noise: up * 0.002 }
  floor = scanner.face_from(edit rng, between(edit rng, 0.002, 0.01), 8)
  wall = scanner.face_from(edit rng, between(edit rng, 0.002, 0.01), 8)
  found = flatpatches.segment(floor + upright(wall), options)
  expect found.patches.size == 2 and found.creases.size == 1
  expect 100 * found.leftovers.size <= floor.size + wall.size
}

test "a strip that fits two faces goes to them, though few of its points are linked there" (
  seed: u32,
) {
  expect_noisy_edge(seed)
}

test "such a strip is neither kept nor left over" { expect_noisy_edge(each(15, 456, 717)) }

// The bevel has two lines or more. They're half a space from its sides, and well off both faces.
fn expect_real_bevel(seed: Int) {
  var rng = random.new(seed)
  drawn = any_scanner(edit rng)
  scale = max(1.0, 0.04 / drawn.apart)
  scanner = Scanner { ..drawn, step: drawn.step * scale, apart: drawn.apart * scale }

  // Two lines that are under six steps apart are too narrow a face for README.md's limits.
  count = max(rng.between(2, 5), if scanner.apart < 6.0 * scanner.step { 3 } else { 2 })
  leg = F64(count) * scanner.apart / 2.0.sqrt()
  floor = scanner.face_from(edit rng, leg + scanner.apart * between(edit rng, 0.1, 0.9), 8)
  wall = scanner.face_from(edit rng, leg + scanner.apart * between(edit rng, 0.1, 0.9), 8)
  bevel = tilted(scanner.face_from(edit rng, scanner.apart / 2.0, count), 0.75 * pi)
  found = found_in(edit rng, [floor, upright(wall), bevel.map(point => point + north * leg)])
  expect found.patches.size == 3
  expect 10 * found.patches[2].members.count(member => member >= 2 * floor.size) >= 9 * bevel.size
  expect found.creases.map(crease => crease.patches) == [(0, 2), (1, 2)]
}

test "a bevel that stands off both faces is a patch" (seed: u32) { expect_real_bevel(seed) }
