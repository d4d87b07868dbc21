// Runs clouds of a million points through the built package: a room, and shapes that could make a
// stage take quadratic time.

import flatpatches { Options, Point, Segmentation }
import random
import vectors { vec3 }
import ../demo/room

const million = 1_000_000

const options = Options {
  distance_tolerance: 0.01,
  angle_tolerance_degrees: 15.0,
  min_patch_size: 100,
}

// How many times as long as the room another cloud may take. The slowest take about three times.
const max_slowdown = 12

data WrongAnswer { cloud: Text }
data TooSlow { cloud: Text }

// Returns how long the call took.
fn try_cloud(name: Str, points: [Point], is_right: fn(Segmentation) -> Bool) -> ignorable Duration {
  start = Clock.monotonic()
  found = flatpatches.segment(points, options)
  time = Clock.monotonic() - start
  Console.print("{name}: {points.size} points, {found.patches.size} patches, {time}")
  if not is_right(found) { fail WrongAnswer { cloud: name } }
  time
}

fn main() {
  // The dust is a fiftieth of the points, and a few more are beyond the tolerance.
  room_time = try_cloud("room", room.scan(seed: 1, density: 11_200, noise: 0.003), found => {
    found.patches.size == 8 and found.creases.size == 12 and found.leftovers.size < million / 45
  })

  var rng = random.new(1)
  sphere =
    List.filled_by(million, _ => vec3(rng.normal(), rng.normal(), rng.normal()).normalize_or_zero())

  // A slab that's twice the tolerance thick holds at most a hundredth of the sphere.
  try_cloud(
    "sphere",
    sphere,
    found => found.patches.size >= 100 and found.leftovers.size < million / 100,
  )

  tiles = List.filled_by(
    million,
    i => vec3(F64(i % 10 + i / 10_000 * 30), F64(i / 10 % 10 + i / 100 % 100 * 30), 0.0),
  )
  try_cloud("tiles", tiles, found => found.patches.size == 10_000 and found.leftovers.is_empty())

  // Each anchor here is linked to about a hundred thousand points.
  fine =
    List.filled_by(million, _ => vec3(rng.float() * 0.2, rng.float() * 0.2, rng.normal() * 0.003))
  try_cloud(
    "fine plate",
    fine,
    found => found.patches.size == 1 and found.leftovers.size < million / 500,
  )

  // The two sides of a sheet are close enough to be linked all over, and each grows in scraps.
  sheet = List.filled_by(million, i => {
    vec3(rng.float() * 15.0, rng.float() * 15.0, F64(i % 2) * 0.03 + rng.normal() * 0.003)
  })

  sheet_time = try_cloud("thin sheet", sheet, found => {
    found.patches.size == 2 and found.leftovers.size < million / 100
  })

  if sheet_time > room_time * max_slowdown { fail TooSlow { cloud: "thin sheet" } }

  dust = List.filled_by(million, _ => vec3(rng.float(), rng.float(), rng.float()) * 10.0)
  try_cloud("dust", dust, found => found.patches.is_empty())

  line = List.filled_by(million, i => vec3(1.0, 2.0, 3.0) * F64(i))
  try_cloud("line", line, found => found.patches.is_empty())
  try_cloud("copies", List.filled(million, vec3(1.0, 2.0, 3.0)), found => found.patches.is_empty())
}
