// Runs densely measured faces through the built package, at full size and with three draws of
// noise.

import flatpatches { Options, Patch, Point, Segmentation }
import random
import vectors { vec3 }

data WrongAnswers { count: Int }

type Scan = room | ceiling | exact_ceiling | fine_plate | five_passes | two_plates | step

// The points of a fine plate.
const plate_size = 90_000

// Returns a box that's scanned from a tripod, with a ray every quarter of a degree.
fn room(edit rng: random.Rng) -> List<Point> {
  (tripod, size) = (vec3(3.5, 2.2, 1.5), vec3(8.0, 5.0, 2.7))
  List.filled_by(1440 * 600, i => {
    around = (F64(i % 1440) * 0.25).to_radians()
    above = (F64(i / 1440) * 0.25 - 60.0).to_radians()
    ray = vec3(above.cos() * around.cos(), above.cos() * around.sin(), above.sin())
    var range = F64.infinity()
    for (along, start, end) in [
      (ray.x, tripod.x, size.x),
      (ray.y, tripod.y, size.y),
      (ray.z, tripod.z, size.z),
    ] {
      if along != 0.0 {
        range = min(range, max(-start / along, (end - start) / along))
      }
    }

    tripod + ray * (range + rng.normal() * 0.002)
  })
}

fn ceiling(edit rng: random.Rng, noise: F64) -> List<Point> {
  List.filled_by(1440 * 120, i => {
    around = (F64(i % 1440) * 0.25).to_radians()
    radius = 1.2 * (F64(i / 1440 + 1) * 0.25).to_radians().tan()
    vec3(radius * around.cos(), radius * around.sin(), rng.normal() * noise)
  })
}

fn fine_plate(edit rng: random.Rng, x: F64, z: F64) -> List<Point> {
  List.filled_by(
    plate_size,
    i => vec3(x + F64(i % 300) * 0.01, F64(i / 300) * 0.01, z + rng.normal() * 0.05),
  )
}

fn five_passes(edit rng: random.Rng) -> List<Point> {
  List.filled_by(5 * 900, i => {
    vec3(F64(i % 30), F64(i / 30 % 30), 0.0) + vec3(rng.normal(), rng.normal(), rng.normal()) * 0.01
  })
}

// Returns a scan's points, and the distance tolerance to use for them.
fn measured(edit rng: random.Rng, scan: Scan) -> (List<Point>, F64) {
  match scan {
    :room => (room(edit rng), 0.006)
    :ceiling => (ceiling(edit rng, 0.001), 0.006)
    :exact_ceiling => (ceiling(edit rng, 0.0), 0.006)
    :fine_plate => (fine_plate(edit rng, 0.0, 0.0), 0.15)
    :five_passes => (five_passes(edit rng), 0.05)
    :two_plates => (fine_plate(edit rng, 0.0, 0.0) + fine_plate(edit rng, 6.0, 0.0), 0.15)
    :step => (fine_plate(edit rng, 0.0, 0.0) + fine_plate(edit rng, 3.0, 0.75), 0.15)
  }
}

fn is_right(scan: Scan, found: Segmentation) -> Bool {
  match scan {
    :room => is_a_box(found) and left_over(found) < 0.005
    :ceiling | :five_passes => has_level_patches(found, 1) and left_over(found) <= 0.001
    :exact_ceiling => has_level_patches(found, 1) and found.leftovers.is_empty()
    :fine_plate => has_level_patches(found, 1) and left_over(found) <= 0.01
    :two_plates | :step => has_level_patches(found, 2) and found.patches.all(is_one_plate)
  }
}

fn left_over(found: Segmentation) -> F64 { F64(found.leftovers.size) / F64(found.labels().size) }

fn has_level_patches(found: Segmentation, count: Int) -> Bool {
  found.patches.size == count
    and found.patches.all(patch => patch.plane.normal.z > 0.9999)
    and found.creases.is_empty()
}

fn is_one_plate(patch: Patch) -> Bool {
  100 * patch.members.size >= 99 * plate_size
    and patch.members.all(member => member / plate_size == patch.members[0] / plate_size)
}

// Whether there are six faces, and one crease for each pair that isn't opposite.
fn is_a_box(found: Segmentation) -> Bool {
  found.patches.size == 6
    and found.creases.size == 12
    and Set.of(found.creases.map(crease => crease.patches)).size == 12
    and found.creases.all(crease => {
      (a, b) = crease.patches
      found.patches[a].plane.normal.dot(found.patches[b].plane.normal).abs() < 0.001
    })
}

fn main() {
  var wrong = 0
  for scan in Scan.all {
    for seed in 1..=3 {
      var rng = random.new(seed)
      (points, distance_tolerance) = measured(edit rng, scan)
      found = flatpatches.segment(points, Options {
        distance_tolerance,
        angle_tolerance_degrees: 15.0,
        min_patch_size: 100,
      })

      verdict = if is_right(scan, found) { "right" } else { "WRONG" }
      Console.print(
        "{scan.name}: {verdict}, {found.patches.size} patches, {found.creases.size} creases, {found.leftovers.size} left over"
      )
      wrong += Int(not is_right(scan, found))
    }
  }

  if wrong > 0 { fail WrongAnswers { count: wrong } }
}
