// Builds the point clouds that the tests use.

import random
import vectors { vec3 }
import extra/space { Quat }
import ../geometry/planes { Point }

pub const east: Point = vec3(1.0, 0.0, 0.0)
pub const north: Point = vec3(0.0, 1.0, 0.0)
pub const up: Point = vec3(0.0, 0.0, 1.0)

// Returns a point in the middle of each cell of a grid, whose cells have the sides u and v.
pub fn grid(corner: Point, u: Point, columns: Size, v: Point, rows: Size) -> List<Point> {
  List.filled_by(
    columns * rows,
    i => corner + u * (F64(i % columns) + 0.5) + v * (F64(i / columns) + 0.5),
  )
}

// Returns a level square of points that are 1 apart.
pub fn square(corner: Point, side: Size) -> List<Point> { grid(corner, east, side, north, side) }

// Returns points at random in a cube that has a corner at zero.
pub fn dust(edit rng: random.Rng, count: Size, side: F64) -> List<Point> {
  List.filled_by(count, _ => vec3(rng.float(), rng.float(), rng.float()) * side)
}

// Moves each point by up to `noise` along each axis.
pub fn shaken(edit rng: random.Rng, points: [Point], noise: F64) -> List<Point> {
  points.map(point => point + (vec3(rng.float(), rng.float(), rng.float()) - 0.5) * (2.0 * noise))
}

// Turns all the points by one random rotation.
pub fn turned(edit rng: random.Rng, points: [Point]) -> List<Point> {
  rotation = Quat.from_rotation_vector(vec3(rng.normal(), rng.normal(), rng.normal()))
  points.map(point => rotation.rotate(point))
}

// Returns the six faces of a cube that has a corner at zero, one face after another.
pub fn cube(side: Size) -> List<Point> {
  [(east, north, up), (north, up, east), (up, east, north)].flat_map(((u, v, normal)) => {
    grid(Point.zero(), u, side, v, side) + grid(normal * F64(side), u, side, v, side)
  })
}

pub fn indexes(from: Int, to: Int) -> List<Int> { List.filled_by(to - from, i => from + i) }

// Returns points at random on the parallelogram with the sides u and v, `density` to a unit of its
// area. They're off its plane by normal noise, whose standard deviation is `noise`.
pub fn scattered(
  edit rng: random.Rng,
  corner: Point,
  u: Point,
  v: Point,
  density: F64,
  noise: F64,
) -> List<Point> {
  count = (u.cross(v).length() * density).round().to_int() else panic("the density is too high")
  normal = u.cross(v).normalize_or_zero()
  List.filled_by(count, _ => {
    corner + u * rng.float() + v * rng.float() + normal * (rng.normal() * noise)
  })
}

// Returns a level grid with a point at zero, and at each step from there up to x = y = `side`.
pub fn stepped(side: F64, x_step: F64, y_step: F64) -> List<Point> {
  [columns, rows] = [x_step, y_step].map(step => (side / step + 1.5).to_int() else panic("no step"))
    else panic("there are two")
  grid(vec3(x_step, y_step, 0.0) / -2.0, east * x_step, columns, north * y_step, rows)
}

pub fn moved(points: [Point], shift: Point) -> List<Point> { points.map(point => point + shift) }

pub fn between(edit rng: random.Rng, low: F64, high: F64) -> F64 {
  low + (high - low) * rng.float()
}

// Adds normal noise, with a standard deviation for each axis.
pub fn blurred(edit rng: random.Rng, points: [Point], noise: Point) -> List<Point> {
  points.map(point => point + vec3(rng.normal(), rng.normal(), rng.normal()) * noise)
}
