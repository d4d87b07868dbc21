// Runs tripod scans of a corridor and a hall through the built package, at full size and with four
// draws of noise, and checks the creases at the foot of the wall that has the doorways.

import flatpatches { Segmentation }
import ./rooms { Range, Room, corridor, hall, options, scan }

data WrongAnswers { count: Int }

// Returns the creases where the floor meets the wall at y = 0, in order of x.
fn on_the_foot(found: Segmentation) -> List<Range> {
  found.creases
    .filter(crease => [crease.start, crease.end].all(end => end.y.abs() + end.z.abs() < 0.02))
    .map(crease => between(min(crease.start.x, crease.end.x), max(crease.start.x, crease.end.x)))
    .sorted_by(range => range.from)
}

fn between(from: F64, to: F64) -> Range { Range { from, to } }

// Whether the creases run from one end of `foot` to the other, and stop just for the doorways.
fn is_right(name: Str, room: Room, seed: Int, foot: Range, doorways: [Range]) -> Bool {
  creases = on_the_foot(flatpatches.segment(scan(room, doorways, seed), options))
  ends = creases.flat_map(each => [each.from, each.to])
  expected = [foot.from] + doorways.flat_map(each => [each.from, each.to]) + [foot.to]
  var is_near = ends.size == expected.size
  for i, end in ends { is_near = is_near and end.is_near(expected[i], 0.1) }

  shown = creases.map(each => "{each.from.to_fixed(2)} to {each.to.to_fixed(2)}").join(", ")
  Console.print("{name}, draw {seed}: {if is_near { "right" } else { "WRONG" }}, {shown}")
  is_near
}

fn main() {
  (corridor_foot, hall_foot) = (between(0.05, 11.61), between(0.22, 29.8))
  var answers = List<Bool>()
  for seed in 1..=4 {
    answers += [
      is_right("corridor", corridor, seed, corridor_foot, [between(3.0, 3.9)]),
      is_right("two doors", corridor, seed, corridor_foot, [between(1.5, 2.4), between(3.0, 3.9)]),
      is_right("no door", corridor, seed, corridor_foot, []),
      is_right("hall", hall, seed, hall_foot, [between(15.0, 15.9)]),
      is_right("hall with no door", hall, seed, hall_foot, []),
    ]
  }

  if answers.has(false) { fail WrongAnswers { count: answers.count(each => not each) } }
}
