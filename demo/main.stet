// Finds the floor, ceiling, walls and table tops in a noisy scan of a room.

import flatpatches { Options, Point }
import ./room

fn describe(point: Point) -> Text {
  rounded = point.map(x => x.round_to(2))
  "({rounded.x}, {rounded.y}, {rounded.z})"
}

fn main() {
  points = room.scan(seed: 1, density: 200, noise: 0.005)
  options = Options { distance_tolerance: 0.015, angle_tolerance_degrees: 15.0, min_patch_size: 50 }
  found = flatpatches.segment(points, options)

  meetings = "{found.creases.size} creases, {found.corners.size} corners"
  Console.print(
    "{points.size} points: {found.patches.size} patches, {meetings} and {found.leftovers.size} leftovers"
  )
  for index, patch in found.patches {
    place = "at {describe(patch.plane.origin)}, facing {describe(patch.plane.normal)}"
    areas = "{patch.area().to_fixed(1)} m² in outline and {patch.net_area().to_fixed(1)} m² net"
    Console.print("patch {index}: {patch.members.size} points, {areas}, {place}")
    Console.print("  boundary {patch.boundary.outer.map(describe).join(" ")}")
    for hole in patch.boundary.holes { Console.print("  hole {hole.map(describe).join(" ")}") }
  }

  for crease in found.creases {
    (a, b) = crease.patches
    Console.print("{a} meets {b} from {describe(crease.start)} to {describe(crease.end)}")
  }

  for corner in found.corners {
    Console.print("{corner.patches} have a corner at {describe(corner.position)}")
  }
}
