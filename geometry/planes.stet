// Points, planes and lines in three dimensions.

import vectors { vec3 }

// Planes are taken to be parallel if the sine of their angle is less than this. Rounding would
// point their line anywhere, even out of both planes.
const least_sine = 1e-6

// How far from 1 a unit vector's squared length may be. A fit turns its axes up to sixty times, and
// each turn adds under 1e-15.
const max_unit_error = 1e-12

pub type Point = vectors.Vec3<F64>

// A position on a plane.
pub type Spot = vectors.Vec2<F64>

// The plane through `origin` that's at right angles to `normal`, whose length is 1. Unlike an
// offset, an origin near the points keeps distances accurate when the coordinates are large.
pub data Plane { origin: Point, normal: Point }

// Whether a vector's length is 1, apart from rounding. A NaN's isn't.
pub fn is_unit(vector: Point) -> Bool { (vector.dot(vector) - 1.0).abs() <= max_unit_error }

// Returns how far a point is above the plane, which is negative on the side away from the normal.
pub fn Plane.height_of(self, point: Point) -> F64 { (point - @origin).dot(@normal) }

pub fn Plane.distance_to(self, point: Point) -> F64 { @height_of(point).abs() }

// Returns the point of the plane that's nearest to the given one.
pub fn Plane.project(self, point: Point) -> Point { point - @normal * @height_of(point) }

// Returns the plane turned about its origin to be exactly level or upright, if it's within an angle
// of that. An angle of 0 leaves every plane as it is.
pub fn Plane.snapped(self, angle_degrees: F64) -> Plane {
  claim identical(result.origin, @origin)
  claim if angle_degrees == 0.0 { identical(result, self) }
  claim if is_unit(@normal) { is_unit(result.normal) }

  if angle_degrees == 0.0 { return self }

  sine = angle_degrees.to_radians().sin()
  run = @normal.x.hypot(@normal.y)
  if run <= sine {
    return Plane { origin: @origin, normal: vec3(0.0, 0.0, 1.0) }
  }

  if @normal.z.abs() > sine { return self }

  normal = vec3(@normal.x / run, @normal.y / run, 0.0)
  if not is_unit(normal) { panic("a wall's normal was divided by its length") }
  Plane { origin: @origin, normal }
}

// Returns the line that's in both planes, or none if they're parallel. Its origin is the point of
// it that's nearest to `near`.
pub fn intersection(a: Plane, b: Plane, near: Point) -> Line? {
  across = a.normal.cross(b.normal)
  sine = across.length()
  if sine < least_sine { return none }
  direction = across / sine

  // Drop onto one plane, and then slide along it to the other.
  start = a.project(near)
  slope = direction.cross(a.normal)
  Line { origin: start - slope * (b.height_of(start) / sine), direction }
}

// Returns the point with the least sum of squared distances to some planes, which is where they
// cross if there are three. Returns none if they're all parallel to one line. `near` is any point
// nearby.
pub fn nearest_point(planes: [Plane], near: Point) -> Point? {
  var x = Point.zero(), y = Point.zero(), z = Point.zero(), pull = Point.zero()
  for plane in planes {
    normal = plane.normal
    (x, y, z) = (x + normal * normal.x, y + normal * normal.y, z + normal * normal.z)
    pull -= normal * plane.height_of(near)
  }

  // Cramer's rule, for the matrix whose rows are x, y and z.
  determinant = x.dot(y.cross(z))
  if determinant < least_sine * least_sine { return none }
  near + (y.cross(z) * pull.x + z.cross(x) * pull.y + x.cross(y) * pull.z) / determinant
}

// `direction` has a length of 1.
pub data Line { origin: Point, direction: Point }

pub fn Line.at(self, position: F64) -> Point { @origin + @direction * position }

// Returns how far along the line a point is.
pub fn Line.position_of(self, point: Point) -> F64 { (point - @origin).dot(@direction) }

pub fn Line.distance_to(self, point: Point) -> F64 { (point - @origin).cross(@direction).length() }
