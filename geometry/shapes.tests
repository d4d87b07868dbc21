import random
import vectors { vec2 }
import ../tests/rings { distance_to_rings, is_covered, is_valid }

fn ring(corners: [(Int, Int)]) -> Ring { corners.map(((x, y)) => vec2(F64(x), F64(y))) }

fn square(x: Int, y: Int, side: Int) -> Ring {
  ring([(x, y), (x + side, y), (x + side, y + side), (x, y + side)])
}

fn hole(x: Int, y: Int, side: Int) -> Ring { square(x, y, side).reversed() }
fn is_accepted(rings: [Ring]) -> Bool { faults(rings, [], 0.0, 1e-9).is_empty() }

test "a ring may not cross or touch itself, double back or turn the wrong way" {
  expect is_accepted([ring([(0, 0), (2, 0), (4, 0), (4, 4), (2, 1), (0, 4)])])
  expect not is_accepted([
    each(
      ring([(0, 0), (4, 0), (4, 4), (2, 0), (0, 4)]),
      ring([(0, 0), (4, 0), (4, 4), (2, -1), (0, 4)]),
      ring([(0, 0), (6, 0), (4, 0), (4, 4)]),
      ring([(0, 0), (4, 0), (4, 0), (4, 4)]),
      ring([(0, 0), (4, 0)]),
      hole(0, 0, 4),
    ),
  ])
}

test "a hole has to be inside the outer ring, and clear of it and the other holes" {
  expect is_accepted([square(0, 0, 9), hole(1, 1, 4), hole(6, 6, 2)])
  bad = each(hole(10, 1, 2), hole(7, 6, 2), hole(5, 5, 2), hole(2, 2, 1), square(6, 6, 2))
  expect not is_accepted([square(0, 0, 9), hole(1, 1, 4), bad])
}

test "the nearest side is blamed for a spot that's left out by more than the margin" {
  rings = [square(0, 0, 9), hole(2, 2, 4)]
  expect faults(rings, ring([(1, 1), (10, 4), (3, 4)]), 1.0, 1e-9).is_empty()
  expect faults(rings, ring([(1, 1), (10, 4), (3, 4)]), 0.9, 1e-9)
    == [Place { ring: 0, vertex: 1 }, Place { ring: 1, vertex: 3 }]
}

test "the check agrees with a plain one, on rings that are nearly right" (seed: u32) {
  var rng = random.new(seed)
  var rings: List<Ring> = [square(0, 0, 16)]
  for _ in 0..rng.below(4) {
    rings.push(hole(rng.below(14), rng.below(14), 1 + rng.below(4)))
  }

  for _ in 0..rng.below(3) {
    edit chosen = rings[rng.below(rings.size)]
    chosen.insert(rng.below(chosen.size), vec2(F64(rng.below(17)), F64(rng.below(17))))
  }

  (center, spread) = (vec2(rng.float(), rng.float()) * 18.0, rng.float() * 4.0)
  spots = List.filled_by(rng.below(40), _ => center + vec2(rng.float(), rng.float()) * spread)
  expect is_accepted(rings) == is_valid(rings, 1e-9)
  if not is_accepted(rings) { return }
  expect faults(rings, spots, 0.5, 1e-9).size
    == spots.count(spot => not is_covered(rings, spot) and distance_to_rings(rings, spot) > 0.5)
}

test "spots that are in a row with a shape's sides and vertices are told apart too" (seed: u32) {
  var rng = random.new(seed)
  turn = vec2(0.6, 0.8)
  rings = [square(0, 0, 12), hole(2, 2, 4), hole(7, 6, 3)].map(
    each => each.map(spot => spot.rotate(turn))
  )
  spots =
    List.filled_by(100, _ => vec2(F64(rng.between(-1, 13)), F64(rng.between(-1, 13))).rotate(turn))
  expect faults(rings, spots, 1e-9, 1e-9).size
    == spots.count(spot => not is_covered(rings, spot) and distance_to_rings(rings, spot) > 1e-9)
}

test "no spot is overlooked when there are enough to share between cores" {
  spots = List.filled_by(3 * part_size, i => vec2(if i % 10_000 == 0 { 3.0 } else { 1.0 }, 4.0))
  expect faults([square(0, 0, 9), hole(2, 2, 4)], spots, 0.5, 1e-9).size == 10
}
