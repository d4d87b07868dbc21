// Snaps full-sized noisy scans in the built package, and compares each with its unsnapped answer.

import flatpatches { Options, Point }
import random
import vectors { vec3 }
import ../demo/room
import ./rooms

// Snapping adds a few percent to the time. This leaves room for a busy machine.
const max_slowdown = 3

data WrongAnswer { scan: Text }
data TooSlow { scan: Text }

// `snapped` is how many patches have to come back level or upright.
fn try_scan(name: Str, points: [Point], tolerance: F64, snapped: Int) {
  options = Options { ..rooms.options, distance_tolerance: tolerance }
  start = Clock.monotonic()
  before = flatpatches.segment(points, options)
  middle = Clock.monotonic()
  found = flatpatches.segment(points, Options { ..options, snap_angle_degrees: 0.5 })
  (plain_time, time) = (middle - start, Clock.monotonic() - middle)

  count = found.patches.count(patch => {
    patch.plane.normal == vec3(0.0, 0.0, 1.0) or patch.plane.normal.z == 0.0
  })

  lost = found.leftovers.size - before.leftovers.size
  Console.print("{name}: {count} snapped, {lost} more left over, {time} against {plain_time}")
  is_right = count == snapped
    and lost <= points.size / 200
    and found.patches.size == before.patches.size
    and found.creases.size == before.creases.size
    and found.corners.size == before.corners.size
  if not is_right { fail WrongAnswer { scan: name } }
  if time > plain_time * max_slowdown + 1s { fail TooSlow { scan: name } }
}

// Turns points about the x axis.
fn tipped(points: [Point], degrees: F64) -> List<Point> {
  (sin, cos) = (degrees.to_radians().sin(), degrees.to_radians().cos())
  points.map(point => vec3(point.x, point.y * cos - point.z * sin, point.y * sin + point.z * cos))
}

// Returns twelve treads and twelve risers, with 1,000 points to the square meter.
fn stair(edit rng: random.Rng) -> List<Point> {
  var points = List<Point>()
  for step in 0..12 {
    foot = vec3(0.28, 0.0, 0.18) * F64(step)
    points += List.filled_by(
      180,
      _ => foot + vec3(0.002 * rng.normal(), rng.float(), 0.18 * rng.float()),
    )
    points += List.filled_by(
      280,
      _ => foot + vec3(0.28 * rng.float(), rng.float(), 0.18 + 0.002 * rng.normal()),
    )
  }

  points
}

fn main() {
  try_scan("room", tipped(room.scan(seed: 1, density: 11_200, noise: 0.003), 0.05), 0.01, 8)

  corridor = rooms.scan(rooms.corridor, [], seed: 1)
  try_scan("corridor", corridor, 0.006, 6)

  // Only the end walls are still upright, and the other four faces are too wide to be turned.
  try_scan("tipped corridor", tipped(corridor, 0.45), 0.006, 2)

  var rng = random.new(1)
  try_scan("stair", stair(edit rng), 0.006, 24)
}
