// Coordinates on a plane, which are whole numbers so that spots can be triangulated exactly.

import vectors { vec2 }
import ./outlines { rounding }
import ./planes { Plane, Point, Spot }
import ./triangles { max_coordinate }

// Seen from the side that the plane's normal points to, y is a quarter turn counterclockwise from
// x.
pub type Frame {
  origin: Point,
  x_axis: Point,
  y_axis: Point,
  pub readonly scale: F64,  // How many of the frame's units make one of the points' own.
  pub readonly slack: F64,  // How far rounding can move a spot, with room to spare.
}

// Returns a frame for the points that are within `extent` of the plane's origin along each axis.
pub fn Frame.new(plane: Plane, extent: F64) -> Frame {
  x_axis = plane.normal.unit_perpendicular() else panic("a normal has a length of 1")
  y_axis = plane.normal.cross(x_axis)
  scale = max_coordinate / (2.0 * extent)

  // A level face's height has no part in where its points are on it.
  largest = (plane.origin * x_axis.abs().max(y_axis.abs())).max_abs_component()
  slack = (largest + extent) * scale * rounding
  Frame { origin: plane.origin, x_axis, y_axis, scale, slack }
}

// Returns where a point is, seen square to the plane.
pub fn Frame.spot_of(self, point: Point) -> Spot {
  offset = (point - @origin) * @scale
  vec2(offset.dot(@x_axis).round(), offset.dot(@y_axis).round())
}

pub fn Frame.point_at(self, spot: Spot) -> Point {
  @origin + (@x_axis * spot.x + @y_axis * spot.y) / @scale
}
