// Checks that some rings on a plane make a valid shape, and that it covers some spots.

import parallel
import sorted
import ./planes { Spot }

const leaf_size = 4

// How many spots share one search for the sides that are near them.
const batch_size = 24

// How many spots a core takes at a time.
const part_size = 32_768

// A closed path, whose last vertex leads back to its first. A shape's first ring is the outer one,
// and goes counterclockwise. The rest are holes, and go clockwise.
pub type Ring = List<Spot>

pub data Segment { start: Spot, end: Spot }

pub fn Segment.length(self) -> F64 { (@end - @start).length() }

// Returns the unit vector from the start to the end, or zero if they're the same.
pub fn Segment.way(self) -> Spot { (@end - @start).normalize_or_zero() }

pub fn Segment.nearest_to(self, spot: Spot) -> Spot {
  way = @end - @start
  along = (spot - @start).dot(way)
  if along <= 0.0 { return @start }
  if along >= way.length_squared() { return @end }
  @start + way * (along / way.length_squared())
}

pub fn Segment.distance_to(self, spot: Spot) -> F64 { (spot - @nearest_to(spot)).length() }

// Positive if a spot is to the left, which is the side that a shape is on.
pub fn Segment.turn_to(self, spot: Spot) -> F64 { (@end - @start).cross(spot - @start) }

// Returns the area inside a ring, which is negative if it goes clockwise.
pub fn signed_area(ring: [Spot]) -> F64 {
  var twice = 0.0
  for i in 2..ring.size { twice += (ring[i - 1] - ring[0]).cross(ring[i] - ring[0]) }
  twice / 2.0
}

// The side of a ring that starts at one of its vertices.
pub data Place { ring: Int, vertex: Int }

// Returns some sides that are to blame, or none if the rings make a valid shape that has each of
// the spots inside it or within `margin`. Sides touch if they're within `slack`, which allows for
// rounding.
pub fn faults(rings: [Ring], spots: [Spot], margin: F64, slack: F64) -> List<Place> {
  require not rings.is_empty() and rings.all(ring => not ring.is_empty())

  sides = Sides(rings)
  var found =
    parallel.filter(sides.all, side => sides.is_touched(side, rings[side.place.ring].size, slack))
  if found.is_empty() {
    is_reversed = List.filled_by(rings.size, i => (signed_area(rings[i]) > 0.0) != (i == 0))
    found = sides.all.filter(side => is_reversed[side.place.ring])
  }

  if found.is_empty() {
    for hole in 1..rings.size {
      spot = rings[hole][0]
      if not sides.surround(spot, hole) { found.push(sides.nearest(spot, without: hole)) }
    }
  }

  if found.is_empty() {
    parts = parallel.map(spots.chunks(part_size).list(), part => sides.left_out(part, margin))
    found = parts.flatten().map(spot => sides.nearest(spot))
  }

  found.map(side => side.place)
}

data Area { low: Spot, high: Spot }

fn Area.around(spots: [Spot]) -> Area {
  var low = spots[0], high = spots[0]
  for spot in spots { (low, high) = (low.min(spot), high.max(spot)) }

  Area { low, high }
}

fn Area.gap_to(self, other: Area) -> F64 {
  (@low - other.high).max(other.low - @high).max(Spot.zero()).length()
}

data Side { place: Place, segment: Segment }

fn Side.area(self) -> Area { Area.around([@segment.start, @segment.end]) }

// A node of the tree has the sides from `from` to `to`. Its children follow it, up to `after`.
data Node { area: Area, from: Int, to: Int, after: Int }

// All the sides of some rings, in a tree of the areas that they're in.
type Sides { all: List<Side>, nodes: List<Node> }

fn Sides.new(rings: [Ring]) -> Sides {
  var sides = Sides { all: [], nodes: [] }
  for index, ring in rings {
    for vertex, start in ring {
      segment = Segment { start, end: ring[(vertex + 1) % ring.size] }
      sides.all.push(Side { place: Place { ring: index, vertex }, segment })
    }
  }

  sides.add_node(0, sides.all.size)
  sides
}

fn Sides.add_node(edit self, from: Int, to: Int) {
  decreases to - from

  area = Area.around(@all[from..to].flat_map(side => [side.segment.start, side.segment.end]))
  node = @nodes.size
  @nodes.push(Node { area, from, to, after: 0 })
  if to - from > leaf_size {
    (axis, half) = ((area.high - area.low).dominant_axis(), (to - from) / 2)
    sorted.select_nth(edit @all[from..to], half, (a, b) => {
      a.segment.start.component(axis) < b.segment.start.component(axis)
    })

    // allow(deep-input): each level halves the sides, so there are fewer than 64.
    @add_node(from, from + half)
    @add_node(from + half, to)
  }

  @nodes[node].after = @nodes.size
}

// Returns the sides whose areas are within some distance of another.
fn Sides.near(self, area: Area, distance: F64) -> List<Side> {
  var found = List<Side>(), at = 0
  while at < @nodes.size {
    node = @nodes[at]
    if node.area.gap_to(area) > distance {
      at = node.after
      continue
    }

    at += 1
    if node.after > at { continue }
    for side in @all[node.from..node.to] {
      if side.area().gap_to(area) <= distance { found.push(side) }
    }
  }

  found
}

// `without` is a ring to ignore. There has to be some other.
fn Sides.nearest(self, spot: Spot, without: Int? = none) -> Side {
  var nearest = @all[0], least = F64.infinity(), at = 0
  while at < @nodes.size {
    node = @nodes[at]
    if node.area.gap_to(Area { low: spot, high: spot }) > least {
      at = node.after
      continue
    }

    at += 1
    if node.after > at { continue }
    for side in @all[node.from..node.to] {
      distance = side.segment.distance_to(spot)
      if distance < least and side.place.ring != without { (nearest, least) = (side, distance) }
    }
  }

  nearest
}

// Whether a side meets any other, apart from sharing an end with those before and after it.
fn Sides.is_touched(self, side: Side, ring_size: Int, slack: F64) -> Bool {
  ring_size < 3 or @near(side.area(), slack).any(other => {
    (a, b) = (side.segment, other.segment)
    ahead = (other.place.vertex - side.place.vertex).floor_mod(ring_size)
    if other.place.ring != side.place.ring or 1 < ahead < ring_size - 1 {
      a.comes_near(b, slack) or b.comes_near(a, slack) or (a.straddles(b) and b.straddles(a))
    } else if ahead == 1 {
      a.folds_onto(b, slack)
    } else {
      ahead > 0 and b.folds_onto(a, slack)
    }
  })
}

fn Segment.comes_near(self, other: Segment, slack: F64) -> Bool {
  other.distance_to(@start) <= slack or other.distance_to(@end) <= slack
}

fn Segment.straddles(self, other: Segment) -> Bool {
  (other.turn_to(@start) > 0.0) != (other.turn_to(@end) > 0.0)
}

fn Segment.folds_onto(self, next: Segment, slack: F64) -> Bool {
  next.distance_to(@start) <= slack or @distance_to(next.end) <= slack
}

// Whether a spot is inside the outer ring and in no other hole, going by the sides due east of it.
fn Sides.surround(self, spot: Spot, hole: Int) -> Bool {
  ray = Area { low: spot, high: Spot { ..spot, x: F64.infinity() } }
  var windings = 0
  for Side { place, segment } in @near(ray, 0.0) {
    rise = Int(segment.end.y > spot.y) - Int(segment.start.y > spot.y)
    if place.ring != hole and F64(rise) * segment.turn_to(spot) > 0.0 { windings += rise }
  }

  windings == 1
}

// Returns the spots that are outside a valid shape by more than a margin. It walks from outside to
// each spot in turn, and counts the sides that it crosses.
fn Sides.left_out(self, spots: [Spot], margin: F64) -> List<Spot> {
  whole = @nodes[0].area
  var last = whole.high * 2.0 - whole.low, is_inside = false, found = List<Spot>()
  for batch in spots.chunks(batch_size) {
    own = Area.around(batch)
    area = Area { low: own.low.min(last), high: own.high.max(last) }
    (center, radius) = (area.low.mix(area.high, 0.5), (area.high - area.low).length() / 2.0)
    near = @near(area, margin).filter(side => side.segment.distance_to(center) <= radius + margin)
    for spot in batch {
      if near.any(side => side.segment.distance_to(spot) <= margin) { continue }

      step = Segment { start: last, end: spot }
      if near.count(side => step.is_crossed_by(side.segment)) % 2 == 1 { is_inside = not is_inside }
      if not is_inside { found.push(spot) }
      last = spot
    }
  }

  found
}

// The other segment has to be clear of this one's ends. If rounding decides which side of this one
// a ring's vertex is on, it does so alike for both of the segments that end there.
fn Segment.is_crossed_by(self, other: Segment) -> Bool {
  (first, second) = (@turn_to(other.start), @turn_to(other.end))
  if (first > 0.0) == (second > 0.0) { return false }

  crossing = other.start.mix(other.end, first / (first - second))
  (crossing - @start).dot(crossing - @end) < 0.0
}
