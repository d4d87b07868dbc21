// A face stays one solid patch when another scan's lines fall between the first's.

import flatpatches { Point }
import random
import ./faces { expect_equal_faces, expect_solid_face, options }
import ./scenes { between, blurred, east, grid, moved, north, stepped, turned, up }

test "a floor is one patch when a second set of lines is near the first" {
  (shift, area) = each((0.04, 4.08), (0.03, 4.06), (0.05, 4.1), (0.06, 4.12))
  lines = stepped(2.0, 0.02, 0.2)
  expect_equal_faces(lines + moved(lines, north * shift), count: 1, holes: 0, area)
}

test "two such floors stay separate" {
  lines = stepped(2.0, 0.02, 0.2)
  floor = lines + moved(lines, north * 0.04)
  expect_equal_faces(floor + moved(floor, north * 3.0), count: 2, holes: 0, area: 4.08)
}

// How a scan measures a level face. Its lines run along x, and the first is at y = `start`.
data Scan { step: F64, apart: F64, start: F64 }

fn Scan.ys(self, width: F64) -> List<F64> {
  count = ((width - @start) / @apart).ceil().to_int() else panic("no lines")
  List.filled_by(count, i => @start + F64(i) * @apart)
}

fn Scan.of_face(self, edit rng: random.Rng, length: F64, width: F64) -> List<Point> {
  count = (length / @step).to_int() else panic("no step")
  @ys(width).flat_map(y => {
    grid(east * (@step * (rng.float() - 0.5)) + north * y, east * @step, count, Point.zero(), 1)
  })
}

// The second scan is like the first, or up to twice as coarse. It starts anywhere.
fn any_two_scans(edit rng: random.Rng) -> [Scan; 2] {
  step = 0.006 * 10.0.pow(rng.float())
  apart = step * between(edit rng, 5.0, 20.0)
  scale = if rng.chance(0.5) { 1.0 } else { between(edit rng, 1.0, 2.0) }
  [
    Scan { step, apart, start: 0.0 },
    Scan { step: step * scale, apart: apart * scale, start: apart * rng.float() },
  ]
}

fn measured(edit rng: random.Rng, places: [Point]) -> List<Point> {
  noise = [Point.zero(), up, east + north + up][rng.below(3)] * between(edit rng, 0.0, 0.002)
  noisy = blurred(edit rng, places, noise)
  turned(edit rng, noisy)
}

fn expect_solid_from_two_scans(seed: u32) {
  var rng = random.new(seed)
  scans = any_two_scans(edit rng)
  (length, width) = (100.0 * scans[0].step, 7.5 * scans[0].apart)
  var places = List<Point>()
  for scan in scans { places += scan.of_face(edit rng, length, width) }

  last = scans.flat_map(scan => scan.ys(width)).max() else panic("no lines")
  expect_solid_face(measured(edit rng, places), length * last)
}

test "a face is one solid patch, wherever a second scan's lines fall" (seed: u32) {
  expect_solid_from_two_scans(seed)
}

test "a last line joins its face when the group after next is close to lines on both sides" {
  expect_solid_from_two_scans(20)
}

test "two such faces stay separate across a gap that's plain in either scan" (seed: u32) {
  var rng = random.new(seed)
  scans = any_two_scans(edit rng)
  (length, width) = (60.0 * scans[0].step, 7.5 * scans[0].apart)
  var face = List<Point>()
  for scan in scans { face += scan.of_face(edit rng, length, width) }

  shift = north * (width + scans[1].apart * between(edit rng, 2.5, 6.0))
  found = flatpatches.segment(measured(edit rng, face + moved(face, shift)), options)
  expect found.patches.size == 2
  expect found.patches.all(patch => {
    patch.members.all(member => member / face.size == patch.members[0] / face.size)
  })
}

test "a wall keeps its crease if its last two lines are close, and far from the edge" {
  lines = moved(stepped(1.4, 0.01, 0.14), north * each(0.06, 0.09))
  face = lines + moved(lines, north * each(0.02, 0.035, 0.048))
  found = flatpatches.segment(face + face.map(point => east * point.x + up * point.y), options)
  expect found.patches.size == 2 and found.creases.size == 1
  expect (found.creases[0].end - found.creases[0].start).length() > 1.3
}

// Lines that end at a hole's side are level with some points beside it only by chance. The few that
// such a point sees mustn't pass for groups.
test "a hole stays open with only two lines beyond each of its ends" (seed: u32) {
  var rng = random.new(seed)
  (step, apart) = (0.02, between(edit rng, 0.08, 0.14))
  lines = Scan { step, apart, start: 0.0 }.of_face(edit rng, 64.0 * step, 8.5 * apart)
  places = lines.filter(place => not (16.0 < place.x / step < 48.0 and 1.5 < place.y / apart < 6.5))
  found = flatpatches.segment(measured(edit rng, places), options)
  expect found.patches.size == 1 and found.patches[0].boundary.holes.size == 1
}

test "slats of four even lines or more stay separate, however many there are" {
  (lines, steps_apart, gap) = (each(4, 5, 8), each(1.0, 5.0), each(5.0, 10.0))
  apart = north * (0.02 * steps_apart)
  slat = grid(Point.zero(), east * 0.02, 40, apart, lines)
  slats = List.filled_by(4, i => moved(slat, apart * (F64(i) * (F64(lines - 1) + gap))))
  expect flatpatches.segment(slats.flatten(), options).patches.size == 4
}
