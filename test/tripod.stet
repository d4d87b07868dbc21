// Runs tripod scans of empty rooms through the built package, at full size. Their scan lines spread
// out with distance, and every face and edge has to be found all the same.

import flatpatches { Point, Segmentation }
import vectors { vec3 }
import ./rooms { Range, Room, corridor, hall, options, scan }

data WrongAnswers { count: Int }

// `margin` is how far from its corner a crease may end. The creases at the foot of the wall at
// y = 0 should stop at each of the `openings`.
data Case { name: Text, room: Room, margin: F64, doorways: List<Range>, openings: List<Range> }

// Returns what's wrong with the answer for one draw of noise.
fn Case.faults(self, seed: Int) -> List<Text> {
  points = scan(@room, @doorways, seed)
  found = flatpatches.segment(points, options)
  var faults = List<Text>()
  if found.patches.size != 6 { faults.push("{found.patches.size} patches") }
  if found.creases.size != 12 + @openings.size { faults.push("{found.creases.size} creases") }
  for level in [0.0, @room.size.z] {
    if not is_whole(points, found, level) { faults.push("the face at z = {level} is broken up") }
  }

  for axis in 0..3 {
    for (u, v) in [(0.0, 0.0), (0.0, 1.0), (1.0, 0.0), (1.0, 1.0)] {
      corner = [vec3(0.0, u, v), vec3(u, 0.0, v), vec3(u, v, 0.0)][axis] * @room.size
      ends = ends_on_edge(found, corner, axis)
      openings = if (axis, u, v) == (0, 0.0, 0.0) { @openings[..] } else { [] }
      expected = [(0.0, @margin)]
        + openings.flat_map(each => [(each.from, 0.1), (each.to, 0.1)])
        + [(@room.size.component(axis), @margin)]
      if not are_near(ends, expected) { faults.push("axis {axis} from {corner} has {ends}") }
    }
  }

  faults
}

// Whether one patch has 99% of the points at a level.
fn is_whole(points: [Point], found: Segmentation, level: F64) -> Bool {
  count = points.count(point => point.z.is_near(level, 0.004))
  found.patches.any(patch => {
    100 * patch.members.count(member => points[member].z.is_near(level, 0.004)) >= 99 * count
  })
}

// Returns where the creases on an edge start and end, in order.
fn ends_on_edge(found: Segmentation, corner: Point, axis: Int) -> List<F64> {
  direction = [vec3(1.0, 0.0, 0.0), vec3(0.0, 1.0, 0.0), vec3(0.0, 0.0, 1.0)][axis]
  found.creases
    .map(crease => [crease.start, crease.end])
    .filter(ends => ends.all(end => (end - corner).cross(direction).length() < 0.02))
    .flat_map(ends => ends.map(end => end.component(axis).round_to(2)))
    .sorted_by(at => at)
}

// Each place that's expected comes with how far off it may be.
fn are_near(ends: [F64], expected: [(F64, F64)]) -> Bool {
  if ends.size != expected.size { return false }
  for i, (place, margin) in expected {
    if not ends[i].is_near(place, margin) { return false }
  }

  true
}

fn main() {
  door = Range { from: 15.0, to: 15.9 }
  by_a_wall = Room { size: vec3(8.0, 5.0, 2.7), tripod: vec3(5.3, 0.6, 1.8), step: 0.2 }
  unseen = Range { from: 4.45, to: 6.15 }
  cases = [
    Case { name: "hall", room: hall, margin: 1.2, doorways: [], openings: [] },
    Case { name: "hall with a door", room: hall, margin: 1.2, doorways: [door], openings: [door] },
    Case { name: "corridor", room: corridor, margin: 0.6, doorways: [], openings: [] },
    Case { name: "by a wall", room: by_a_wall, margin: 0.3, doorways: [], openings: [unseen] },
  ]

  var wrong = 0
  for case in cases {
    for seed in 1..=3 {
      faults = case.faults(seed)
      verdict = if faults.is_empty() { "right" } else { "WRONG, {faults.join("; ")}" }
      Console.print("{case.name}, draw {seed}: {verdict}")
      wrong += Int(not faults.is_empty())
    }
  }

  if wrong > 0 { fail WrongAnswers { count: wrong } }
}
