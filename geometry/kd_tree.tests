import random
import vectors { vec3 }

fn expect_same_as_sorting(points: [Point], count: Size) {
  tree = Tree(points)
  expect tree.sources.sorted() == List.filled_by(points.size, i => i)
  expect tree.points == tree.sources.map(source => points[source])

  var nearest = List.filled(count, Neighbor { index: 0, distance_squared: 0.0 })
  for index in 0..points.size by 7 {
    tree.find_nearest(index, edit nearest)
    distances = tree.points.map(point => (point - tree.points[index]).length_squared())

    // The first in order is the point's distance from itself.
    expected = distances.sorted_by(distance => distance)[1..count + 1]
    expect nearest.map(found => found.distance_squared) == expected
    expect nearest.map(found => distances[found.index]) == expected
    expect tree.find_within(tree.points[index], 2.0).sorted()
      == List.filled_by(points.size, i => i).filter(other => distances[other] <= 4.0)
    expect Set.of(nearest.map(found => found.index) + [index]).size == count + 1
  }
}

test "a search finds what sorting by distance does" (seed: u32, extra: u8) {
  var rng = random.new(seed)
  points = List.filled_by(17 + Int(extra), _ => vec3(rng.normal(), rng.normal() * 9.0, rng.float()))
  expect_same_as_sorting(points, each(1, 16))
}

test "ties and repeated points don't confuse it" (seed: u32) {
  var rng = random.new(seed)
  points = List.filled_by(150, _ => vec3(F64(rng.below(6)), F64(rng.below(6)), 0.0))
  expect_same_as_sorting(points, each(5, 149))
}

test "a tree may have one point, or none" {
  expect_same_as_sorting([vec3(1.0, 2.0, 3.0)], 0)
  expect Tree([]).points.is_empty()
}

test "a search of a slab finds what trying every point does" (seed: u32) {
  var rng = random.new(seed)
  tree = Tree(List.filled_by(500, _ => vec3(rng.normal(), rng.normal(), rng.normal())))
  (center, axis) = (tree.points[0], tree.points[250].normalize_or_zero())
  (radius, depth) = (3.0 * rng.float(), rng.float())
  expect tree.find_in(Slab { center, radius, axis, depth }).sorted()
    == List.filled_by(500, i => i).filter(i => {
      (tree.points[i] - center).length() <= radius
        and tree.points[i].dot(axis).is_near(center.dot(axis), depth)
    })
}
