// A k-d tree, for finding the points that are nearest to a given one.

import parallel
import sorted
import extra/space { Bounds }
import ./planes { Point }

const leaf_size = 24

// The tree is complete, so it needs no pointers. Node 1 is the root, and node n's children are 2n
// and 2n + 1. Building it reorders the points, and `points` is the order that searches refer to.
pub type Tree {
  pub readonly points: List<Point>,
  // Where each point was in the list that the tree was built from.
  pub readonly sources: List<Int>,
  boxes: List<Bounds<F64>>,
  leaf_starts: List<Int>,  // Ends with the number of points.
}

pub data Neighbor { index: Int, distance_squared: F64 }

data Entry { point: Point, source: Int }

pub fn Tree.new(points: [Point]) -> Tree {
  var entries = List.filled_by(points.size, source => Entry { point: points[source], source })
  var boxes: List<Bounds<F64>> = [Bounds.empty()]
  var starts: List<Int> = [0, points.size]

  // Each pass splits all the nodes of one level, whose sizes are within 1 of each other.
  while starts[1] > leaf_size {
    boxes.append(parallel.map_parts(edit entries, starts, (_, edit node) => split(edit node)))
    starts = with_midpoints(starts)
  }

  boxes.append(parallel.map_parts(edit entries, starts, (_, edit leaf) => box_around(leaf)))
  Tree {
    points: entries.map(entry => entry.point),
    sources: entries.map(entry => entry.source),
    boxes,
    leaf_starts: starts,
  }
}

// Moves the lower half along the node's longest axis to the front, and returns the node's box.
fn split(edit node: [Entry]) -> Bounds<F64> {
  box = box_around(node)
  axis = box.size().dominant_axis()
  sorted.select_nth(
    edit node,
    node.size / 2,
    (a, b) => a.point.component(axis) < b.point.component(axis),
  )
  box
}

fn box_around(entries: [Entry]) -> Bounds<F64> {
  var box = Bounds<F64>.empty()
  for entry in entries { box = box.expand_to_point(entry.point) }
  box
}

fn with_midpoints(starts: [Int]) -> List<Int> {
  var finer: List<Int> = [0]
  for i in 1..starts.size {
    finer.push(starts[i - 1] + (starts[i] - starts[i - 1]) / 2)
    finer.push(starts[i])
  }

  finer
}

// Fills `nearest` with the other points that are nearest to the one at `index`, nearest first.
pub fn Tree.find_nearest(self, index: Int, edit nearest: [Neighbor]) {
  require nearest.size < @points.size

  if nearest.is_empty() { return }
  nearest.fill(Neighbor { index, distance_squared: F64.infinity() })
  @search(1, index, edit nearest)
}

fn Tree.search(self, node: Int, index: Int, edit nearest: [Neighbor]) {
  require node >= 1
  decreases @boxes.size - node

  target = @points[index]
  last = nearest.size - 1
  leaf = node - @boxes.size / 2
  if leaf >= 0 {
    for other in @leaf_starts[leaf]..@leaf_starts[leaf + 1] {
      distance_squared = (@points[other] - target).length_squared()
      if distance_squared < nearest[last].distance_squared and other != index {
        insert(edit nearest, Neighbor { index: other, distance_squared })
      }
    }

    return
  }

  var near = 2 * node, far = 2 * node + 1
  var near_gap = gap_squared(@boxes[near], target), far_gap = gap_squared(@boxes[far], target)
  if far_gap < near_gap {
    (near, far, near_gap, far_gap) = (far, near, far_gap, near_gap)
  }

  // allow(deep-input): each level halves the points, so there are fewer than 64.
  if near_gap < nearest[last].distance_squared { @search(near, index, edit nearest) }
  if far_gap < nearest[last].distance_squared { @search(far, index, edit nearest) }
}

// Returns the indexes of the points that are no more than `radius` from a target.
pub fn Tree.find_within(self, target: Point, radius: F64) -> List<Int> {
  @find_in(Slab { center: target, radius, axis: Point.zero(), depth: 0.0 })
}

// The part of a ball that's no more than `depth` from its center along an axis, either way. The
// axis has a length of 1, or is zero for the whole ball.
pub data Slab { center: Point, radius: F64, axis: Point, depth: F64 }

fn Slab.has(self, point: Point) -> Bool {
  offset = point - @center
  offset.dot(@axis).abs() <= @depth and offset.length_squared() <= @radius * @radius
}

fn Slab.may_touch(self, box: Bounds<F64>) -> Bool {
  (from_low, from_high) = ((box.low - @center) * @axis, (box.high - @center) * @axis)
  (least, most) = (from_low.min(from_high), from_low.max(from_high))
  least.x + least.y + least.z <= @depth
    and most.x + most.y + most.z >= -@depth
    and gap_squared(box, @center) <= @radius * @radius
}

// Returns the indexes of the points that are in a slab.
pub fn Tree.find_in(self, slab: Slab) -> List<Int> {
  var found = List<Int>()
  @gather(1, slab, edit found)
  found
}

fn Tree.gather(self, node: Int, slab: Slab, edit found: List<Int>) {
  require node >= 1
  decreases @boxes.size - node

  leaf = node - @boxes.size / 2
  if leaf >= 0 {
    for index in @leaf_starts[leaf]..@leaf_starts[leaf + 1] {
      if slab.has(@points[index]) { found.push(index) }
    }

    return
  }

  for child in 2 * node..=2 * node + 1 {
    if slab.may_touch(@boxes[child]) {
      // allow(deep-input): each level halves the points, so there are fewer than 64.
      @gather(child, slab, edit found)
    }
  }
}

fn gap_squared(box: Bounds<F64>, point: Point) -> F64 {
  (box.closest_point(point) - point).length_squared()
}

// Puts a neighbor in its place in the order, and drops the farthest one.
inline fn insert(edit nearest: [Neighbor], neighbor: Neighbor) {
  var at = nearest.size - 1
  while at > 0 and neighbor.distance_squared < nearest[at - 1].distance_squared {
    nearest[at] = nearest[at - 1]
    at -= 1
  }

  nearest[at] = neighbor
}
