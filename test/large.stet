// Runs clouds of a million points through the built package: a room, and shapes that could make a
// stage take quadratic time. Each is timed against the room, so the machine's speed doesn't matter.

import flatpatches { Options, Point, Segmentation }
import random
import vectors { vec3 }
import ../demo/room

const million = 1_000_000

const options = Options {
  distance_tolerance: 0.01,
  angle_tolerance_degrees: 15.0,
  min_patch_size: 100,
}

// How many times as long as the room another cloud may take. The slowest take about three times.
const max_slowdown = 12

data WrongAnswer { cloud: Text }
data TooSlow { cloud: Text }

fn try_cloud(
  edit times: Map<Text, Duration>,
  name: Str,
  points: [Point],
  is_right: fn(Segmentation) -> Bool,
) {
  start = Clock.monotonic()
  found = flatpatches.segment(points, options)
  times[name] = Clock.monotonic() - start
  Console.print("{name}: {points.size} points, {found.patches.size} patches, {times[name]}")
  if not is_right(found) { fail WrongAnswer { cloud: name } }
  if times[name] > times["room"] * max_slowdown { fail TooSlow { cloud: name } }
}

// Returns points at random on a square floor, at heights that depend on their place.
fn floor(
  edit rng: random.Rng,
  side: F64,
  noise: F64,
  height: fn(Int, Point) -> F64,
) -> List<Point> {
  List.filled_by(million, i => {
    place = vec3(rng.float(), rng.float(), 0.0)
    place * side + vec3(0.0, 0.0, height(i, place) + rng.normal() * noise)
  })
}

fn main() {
  var times = Map<Text, Duration>()

  // The dust is a fiftieth of the points, and a few more are beyond the tolerance.
  try_cloud(edit times, "room", room.scan(seed: 1, density: 11_200, noise: 0.003), found => {
    found.patches.size == 8
      and found.creases.size == 12
      and found.corners.size == 8
      and found.leftovers.size < million / 45
  })

  var rng = random.new(1)
  sphere =
    List.filled_by(million, _ => vec3(rng.normal(), rng.normal(), rng.normal()).normalize_or_zero())

  // A slab that's twice the tolerance thick holds at most a hundredth of the sphere.
  try_cloud(
    edit times,
    "sphere",
    sphere,
    found => found.patches.size >= 100 and found.leftovers.size < million / 100,
  )

  tiles = List.filled_by(
    million,
    i => vec3(F64(i % 10 + i / 10_000 * 30), F64(i / 10 % 10 + i / 100 % 100 * 30), 0.0),
  )
  try_cloud(
    edit times,
    "tiles",
    tiles,
    found => found.patches.size == 10_000 and found.leftovers.is_empty(),
  )

  // Each anchor here is linked to about a hundred thousand points.
  fine =
    List.filled_by(million, _ => vec3(rng.float() * 0.2, rng.float() * 0.2, rng.normal() * 0.003))
  try_cloud(
    edit times,
    "fine plate",
    fine,
    found => found.patches.size == 1 and found.leftovers.size < million / 500,
  )

  // The two sides of a sheet are close enough to be linked all over, and each grows in scraps.
  sheet = floor(edit rng, 15.0, 0.003, (i, _) => F64(i % 2) * 0.03)
  try_cloud(edit times, "thin sheet", sheet, found => {
    found.patches.size == 2 and found.leftovers.size < million / 100
  })

  // In these a large region has thousands of small ones on it, or a long and doubtful border.
  rough = floor(edit rng, 20.0, 0.01, (_, _) => 0.0)
  try_cloud(edit times, "rough floor", rough, found => found.patches[0].members.size > million / 2)

  doubled = floor(edit rng, 20.0, 0.003, (i, place) => F64(i % 2) * place.x * 0.05)
  try_cloud(edit times, "misaligned scans", doubled, found => found.leftovers.size < million / 20)

  sagging = floor(edit rng, 10.0, 0.003, (_, place) => place.length_squared() * 0.05)
  try_cloud(edit times, "sagging floor", sagging, found => found.leftovers.size < million / 20)

  // The tolerance is next to nothing here, as it may be for points that come from a drawing.
  studded = List.filled_by(million, i => {
    (x, y) = (i % 1000, i / 1000)
    vec3(F64(x), F64(y), if x % 15 >= 5 and y % 15 >= 5 { 0.5 } else { 0.0 }) * 1e4
  })

  // The studs that the edge cuts short are too small to be patches.
  try_cloud(edit times, "studded plate", studded, found => {
    found.patches.size == 1 + 66 * 66 and found.patches[0].boundary.holes.size == 66 * 66
  })

  // This boundary has thousands of teeth, each as long as the rest.
  var other = random.new(2)
  comb = List
    .filled_by(2 * million, _ => vec3(other.float() * 40_000.0, other.float() * 50.0, 0.0))
    .filter(point => point.y < 12.0 or point.x - (point.x / 30.0).floor() * 30.0 < 12.0)
  try_cloud(edit times, "comb", comb, found => {
    found.patches[0].net_area().is_near(F64(comb.size), 0.05 * F64(comb.size))
  })

  // One floor here has four creases and four corners for each of 900 boxes.
  var boxes = List
    .filled_by(760 * 760, i => vec3(F64(i % 760) + 0.5, F64(i / 760) + 0.5, 0.0))
    .filter(point => [point.x, point.y].any(at => at - (at / 25.0).floor() * 25.0 < 15.0))
  boxes += List.filled_by(900 * 400, i => {
    (box, side, along, height) = (i / 400, i / 100 % 4, F64(i % 10) + 0.5, F64(i / 10 % 10) + 0.5)
    (x, y) = [(along, 0.0), (along, 10.0), (0.0, along), (10.0, along)][side]
    vec3(F64(box % 30 * 25 + 15) + x, F64(box / 30 * 25 + 15) + y, height)
  })

  try_cloud(edit times, "boxes", boxes, found => {
    found.corners.size == 4 * 900 and found.patches[0].boundary.holes.size == 900
  })

  // Every point here looks across its line for flanks, and in the bundle it finds hundreds.
  lines = List.filled_by(
    million,
    i => vec3(F64(i % 4000) * 0.005, F64(i / 4000) * 0.1, rng.normal() * 0.003),
  )
  try_cloud(edit times, "scan lines", lines, found => {
    found.patches.size == 1 and found.leftovers.size < million / 500
  })

  bundle =
    List.filled_by(million, i => vec3(F64(i % 400), F64(i / 400 % 50 * 8), F64(i / 20_000 * 9)))
  try_cloud(edit times, "bundle of lines", bundle, found => found.patches.size == 50)

  dust = List.filled_by(million, _ => vec3(rng.float(), rng.float(), rng.float()) * 10.0)
  try_cloud(edit times, "dust", dust, found => found.patches.is_empty())

  line = List.filled_by(million, i => vec3(1.0, 2.0, 3.0) * F64(i))
  try_cloud(edit times, "line", line, found => found.patches.is_empty())
  try_cloud(
    edit times,
    "copies",
    List.filled(million, vec3(1.0, 2.0, 3.0)),
    found => found.patches.is_empty(),
  )
}
