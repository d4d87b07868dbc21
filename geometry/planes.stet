// Points and planes in three dimensions.

import vectors

pub type Point = vectors.Vec3<F64>

// The plane through `origin` that's at right angles to `normal`, whose length is 1. Unlike an
// offset, an origin near the points keeps distances accurate when the coordinates are large.
pub data Plane { origin: Point, normal: Point }

// Returns how far a point is above the plane, which is negative on the side away from the normal.
pub fn Plane.height_of(self, point: Point) -> F64 { (point - @origin).dot(@normal) }

pub fn Plane.distance_to(self, point: Point) -> F64 { @height_of(point).abs() }

// Returns the point of the plane that's nearest to the given one.
pub fn Plane.project(self, point: Point) -> Point { point - @normal * @height_of(point) }
