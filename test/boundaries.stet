// Runs rooms and parts through the built package, at full size and with three draws of noise, and
// checks their boundaries and corners against the shapes that they were drawn from.

import flatpatches { Options, Patch, Point, Segmentation }
import random
import vectors { vec3 }
import ./rooms { Room, hall, options }

data WrongAnswers { count: Int }

const east: Point = vec3(1.0, 0.0, 0.0)
const north: Point = vec3(0.0, 1.0, 0.0)
const up: Point = vec3(0.0, 0.0, 1.0)

// A parallelogram with the sides u and v.
data Face { corner: Point, u: Point, v: Point }

Face is Shown {
  fn text(self) -> Text {
    middle = @corner + (@u + @v) / 2.0
    "the face at ({middle.x}, {middle.y}, {middle.z})"
  }
}

// Returns points at random on some faces, `density` to a unit of their area.
fn even(edit rng: random.Rng, faces: [Face], density: F64, noise: F64 = 0.002) -> List<Point> {
  var points = List<Point>()
  for Face { corner, u, v } in faces {
    count = (u.cross(v).length() * density).round().to_int() else panic("the density is too high")
    normal = u.cross(v).normalize_or_zero()
    for _ in 0..count {
      points.push(corner + u * rng.float() + v * rng.float() + normal * (rng.normal() * noise))
    }
  }

  points
}

// The floor, the ceiling, the two walls along x and the two along y.
fn faces_of_box(size: Point) -> List<Face> {
  (x, y, z) = (east * size.x, north * size.y, up * size.z)
  [(x, y, z), (x, z, y), (y, z, x)].flat_map(((u, v, across)) => {
    [Face { corner: Point.zero(), u, v }, Face { corner: across, u, v }]
  })
}

fn corners_of_box(size: Point) -> List<Point> {
  List.filled_by(8, i => vec3(F64(i % 2), F64(i / 2 % 2), F64(i / 4)) * size)
}

// What's wrong with one answer.
type Report { found: Segmentation, faults: List<Text> = [] }

fn Report.new(points: [Point], chosen: Options = options) -> Report {
  Report { found: flatpatches.segment(points, chosen) catch e { panic("{e}") } }
}

fn Report.note(edit self, is_right: Bool, fault: Str) {
  if not is_right { @faults.push(fault) }
}

fn Report.check_corners(edit self, places: [Point]) {
  @note(@found.corners.size == places.size, "{@found.corners.size} corners")
  for place in places {
    is_found = @found.corners.any(corner => (corner.position - place).length() <= 0.006)
    @note(is_found, "no corner at {place}")
  }
}

// Returns the index of the patch that's at a face.
fn Report.index_of(self, face: Face) -> Int {
  middle = face.corner + (face.u + face.v) / 2.0
  @found.patches.find_min_by(patch => {
    (patch.plane.origin - middle).length() + 100.0 * patch.plane.distance_to(middle)
  }) else panic("no patches")
}

// Checks a face's holes, and that its net area is within some share of the right one.
fn Report.check_face(edit self, face: Face, holes: Int, area: F64, share: F64) -> Patch {
  patch = copy @found.patches[@index_of(face)]
  @note(patch.boundary.holes.size == holes, "{patch.boundary.holes.size} holes in {face}")
  @note(patch.net_area().is_near(area, share * area), "net area {patch.net_area()} for {area}")
  patch
}

// Checks that some rings of a face have as many vertices as they should, and that all are corners.
fn Report.check_vertices(edit self, face: Face, rings: [List<Point>], sizes: [Int]) {
  corners = @found.corners_of(@index_of(face))
  are_corners = rings.flatten().all(vertex => {
    corners.any(corner => (corner.position - vertex).length() < 1e-7)
  })

  found = rings.map(ring => ring.size)
  @note(are_corners and found == sizes, "rings of {found} vertices in {face}")
}

fn Report.check_rectangle(edit self, face: Face) {
  patch = @check_face(face, 0, face.u.cross(face.v).length(), 0.002)
  @check_vertices(face, [patch.boundary.outer], [4])
}

fn door_and_window(edit rng: random.Rng, shift: Point) -> Report {
  size = vec3(8.0, 5.0, 2.7)
  var faces = faces_of_box(size)
  wall = even(edit rng, [faces[2]], 2500.0).filter(point => {
    not (3.0 < point.x < 3.9 and point.z < 2.05)
      and not (5.0 < point.x < 6.5 and 0.9 < point.z < 2.1)
  })

  var report =
    Report((wall + even(edit rng, faces[..2] + faces[3..], 2500.0)).map(point => point + shift))
  for edit face in faces { face.corner += shift }
  report.check_corners(corners_of_box(size).map(corner => corner + shift))
  _ = report.check_face(faces[0], 0, 40.0, 0.002)
  for face in [faces[1]] + faces[3..] { report.check_rectangle(face) }

  patch = report.check_face(faces[2], 1, 17.955, 0.02)
  vertices = patch.boundary.outer + patch.boundary.holes.flatten()
  report.note(vertices.size <= 40, "{vertices.size} vertices")
  report.note(patch.area().is_near(21.66, 0.05), "outline of {patch.area()}")
  report
}

fn l_shaped_room(edit rng: random.Rng) -> Report {
  plans = [
    [(0.0, 0.0), (8.0, 0.0), (8.0, 3.0), (4.0, 3.0), (4.0, 6.0), (0.0, 6.0)].map(
      ((x, y)) => vec3(x, y, 0.0)
    ),
    [(2.0, 2.0), (2.4, 2.0), (2.4, 2.4), (2.0, 2.4)].map(((x, y)) => vec3(x, y, 0.0)),
  ]

  walls = plans.flat_map(plan => List.filled_by(plan.size, i => {
    Face { corner: plan[i], u: plan[(i + 1) % plan.size] - plan[i], v: up * 2.7 }
  }))

  levels = faces_of_box(vec3(8.0, 6.0, 2.7))[..2]
  inside = even(edit rng, levels, 2500.0).filter(point => {
    (point.x < 4.0 or point.y < 3.0) and not (2.0 < point.x < 2.4 and 2.0 < point.y < 2.4)
  })

  var report = Report(inside + even(edit rng, walls, 2500.0))
  report.check_corners(plans.flatten().flat_map(corner => [corner, corner + up * 2.7]))
  for wall in walls { report.check_rectangle(wall) }
  for level in levels {
    boundary = report.check_face(level, 1, 35.84, 0.002).boundary
    report.check_vertices(level, [boundary.outer] + boundary.holes, [6, 4])
  }

  report
}

fn scanned_hall(seed: Int) -> Report {
  var report = Report(rooms.scan(hall, [], seed))
  report.check_corners(corners_of_box(hall.size))
  faces = faces_of_box(hall.size)
  for face in faces[1..] { report.check_rectangle(face) }

  floor = report.check_face(faces[0], 1, 327.64, 0.002)
  report.check_vertices(faces[0], [floor.boundary.outer], [4])
  unseen = Patch {
    ..floor,
    boundary: flatpatches.Boundary { ..floor.boundary, holes: [] },
  }.net_area() - floor.net_area()

  report.note(unseen.is_near(2.356, 0.2356), "a hole of {unseen}")
  report
}

// In the second draw, a wall's last scan line gives it no crease with the far end.
fn long_corridor(seed: Int) -> Report {
  room = Room { size: vec3(26.0, 3.2, 2.5), tripod: vec3(4.0, 1.05, 1.33), step: 0.5 }
  var report = Report(rooms.scan(room, [], seed))
  report.check_corners(corners_of_box(room.size))
  for face in faces_of_box(room.size)[1..] { report.check_rectangle(face) }
  report
}

fn bore(edit rng: random.Rng) -> Report {
  plate = Face { corner: Point.zero(), u: east * 40.0, v: north * 30.0 }
  center = vec3(20.0, 15.0, 0.0)
  points =
    even(edit rng, [plate], 100.0, 0.05).filter(point => (point - center).xy().length() > 5.0)
  var report = Report(points, Options { ..options, distance_tolerance: 0.15 })
  for ring in report.check_face(plate, 1, 1121.5, 0.02).boundary.holes {
    for i, vertex in ring {
      radii = List.filled_by(
        10,
        step => (vertex.mix(ring[(i + 1) % ring.size], F64(step) / 10.0) - center).length(),
      )
      report.note(radii.all(radius => radius.is_near(5.0, 0.6)), "the bore is off at {vertex}")
    }
  }

  report
}

fn broken_corner(edit rng: random.Rng) -> Report {
  size = vec3(1.0, 1.0, 1.0)
  var report =
    Report(even(edit rng, faces_of_box(size), 10_000.0).filter(point => point.length() > 0.3))
  report.check_corners(corners_of_box(size)[1..])
  for face in faces_of_box(size) {
    (area, margin) = if face.corner == Point.zero() { (0.929, 0.015) } else { (1.0, 0.005) }
    outer = report.check_face(face, 0, area, margin / area).boundary.outer
    report.note(outer.all(vertex => vertex.length() > 0.25), "a vertex in the break")
  }

  report
}

fn pyramid(edit rng: random.Rng) -> Report {
  feet = [east + north, north - east, -east - north, east - north].map(foot => foot - up)
  faces = List.filled_by(4, i => Face { corner: up, u: feet[i], v: feet[(i + 1) % 4] })
  var report = Report(even(edit rng, faces, 2500.0).filter(point => point.z > 0.0))
  report.check_corners([up])
  report.note(
    report.found.corners.all(corner => corner.patches == [0, 1, 2, 3]),
    "a face is missing from the tip",
  )
  for face in faces { _ = report.check_face(face, 0, 1.414, 0.04) }
  report
}

type Scene =
  | door_and_window
  | surveyed
  | l_shaped_room
  | hall
  | corridor
  | bore
  | broken_corner
  | pyramid

fn faults_in(scene: Scene, seed: Int) -> List<Text> {
  var rng = random.new(seed)
  report = match scene {
    :door_and_window => door_and_window(edit rng, Point.zero())
    :surveyed => door_and_window(edit rng, vec3(512_345.0, 5_412_345.0, 230.0))
    :l_shaped_room => l_shaped_room(edit rng)
    :hall => scanned_hall(seed)
    :corridor => long_corridor(seed)
    :bore => bore(edit rng)
    :broken_corner => broken_corner(edit rng)
    :pyramid => pyramid(edit rng)
  }

  report.faults
}

fn main() {
  var wrong = 0
  for scene in Scene.all {
    for seed in 1..=3 {
      faults = faults_in(scene, seed)
      verdict = if faults.is_empty() { "right" } else { "WRONG, {faults.join("; ")}" }
      Console.print("{scene.name}, draw {seed}: {verdict}")
      wrong += Int(not faults.is_empty())
    }
  }

  if wrong > 0 { fail WrongAnswers { count: wrong } }
}
