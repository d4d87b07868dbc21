// The Delaunay triangulation of spots on a plane.
//
// Which side of a line a spot is on is worked out exactly, so the triangles never overlap, however
// many spots are in a row. Spots that are on one circle, apart from rounding, are joined either
// way.

import vectors { vec2 }
import ./planes { Spot }

// A spot's coordinates are whole numbers, up to this size.
pub const max_coordinate = 2.0.powi(52)

// All the spots are inside a triangle of three far vertices, which come first.
pub const far_vertices = 3
const far = 64.0 * max_coordinate

// How far rounding can move a determinant, as a share of the sum of its terms' sizes.
const rounding = 16.0 * F64.epsilon()

// An index into a Mesh's spots.
pub type Vertex = u32

// One side of a triangle, going counterclockwise. Triangle t has the edges 3t, 3t + 1 and 3t + 2.
pub type Edge = Int

// `twin` is the same side of the next triangle. A side of the far triangle is its own twin.
data Side { start: Vertex, twin: u32 }

pub type Mesh {
  pub readonly spots: List<Spot>,
  sides: List<Side>,
  recent: Edge,           // Where the next search starts.
  unchecked: List<Edge>,  // Scratch space for `restore_circles`.
}

// Spot i becomes vertex `far_vertices + i`, and is in no triangle if it repeats another. This is
// fastest if spots that are near each other in the list are near each other on the plane.
pub fn Mesh.new(spots: [Spot]) -> Mesh {
  var mesh = Mesh {
    spots: [vec2(-far, -far), vec2(far, -far), vec2(0.0, far)],
    sides: List.filled_by(3, i => Side { start: Vertex(i), twin: u32(i) }),
    recent: 0,
    unchecked: [],
  }

  mesh.spots.extend(spots)
  mesh.sides.reserve(6 * spots.size)

  // Taking a row of spots in order could take quadratic time, so ever larger samples go first.
  for round in reverse 0..=last_round {
    for vertex in far_vertices..mesh.spots.size {
      if round_of(vertex) == round { _ = mesh.insert(Vertex(vertex)) }
    }
  }

  mesh
}

const last_round = 7

// Each round has an eighth as many vertices as the one below it.
fn round_of(vertex: Int) -> Int { min(Int(scrambled(vertex).leading_zeros()) / 3, last_round) }

fn scrambled(number: Int) -> u64 {
  once = u64.wrap(number) *% 0x9e37_79b9_7f4a_7c15
  (once ^ (once >> 32)) *% 0x9e37_79b9_7f4a_7c15
}

// Adds a spot, and returns an edge that starts there. If a vertex is there already, it's kept.
pub fn Mesh.add(edit self, spot: Spot) -> Edge {
  @spots.push(spot)
  @insert(Vertex(@spots.size - 1))
}

pub fn Mesh.edge_count(self) -> Int { @sides.size }
pub fn Mesh.start(self, edge: Edge) -> Vertex { @sides[edge].start }
pub fn Mesh.end(self, edge: Edge) -> Vertex { @sides[next(edge)].start }
pub fn Mesh.twin(self, edge: Edge) -> Edge { @sides[edge].twin }

// Returns the next edge counterclockwise that starts at the same vertex, which can't be a far one.
pub fn Mesh.turned(self, edge: Edge) -> Edge { @twin(previous(edge)) }

// Returns all the edges that start where this one does.
pub fn Mesh.fan(self, first: Edge) -> List<Edge> {
  var edges: List<Edge> = [first], edge = @turned(first)
  while edge != first {
    edges.push(edge)
    edge = @turned(edge)
  }

  edges
}

pub fn next(edge: Edge) -> Edge {
  if edge % 3 == 2 { edge - 2 } else { edge + 1 }
}

pub fn previous(edge: Edge) -> Edge {
  if edge % 3 == 0 { edge + 2 } else { edge - 1 }
}

// Splits the triangle that a vertex is in, and returns an edge that starts there.
fn Mesh.insert(edit self, vertex: Vertex) -> Edge {
  spot = @spots[vertex]
  (ab, is_on_edge) = @locate(spot)
  (bc, ca) = (next(ab), previous(ab))
  if is_on_edge {
    for edge in [ab, bc] {
      if @spots[@start(edge)] == spot { return edge }
    }
  }

  (a, b, c) = (@sides[ab], @sides[bc], @sides[ca])
  added = @sides.size
  for start in [b.start, c.start, vertex, c.start, a.start, vertex] {
    @sides.push(Side { start, twin: 0 })
  }

  @sides[ca].start = vertex
  @join(added, if b.twin == bc { added } else { b.twin })
  @join(added + 3, if c.twin == ca { added + 3 } else { c.twin })
  @join(bc, added + 2)
  @join(added + 1, added + 5)
  @join(added + 4, ca)

  // A spot on an edge has left a triangle with no area.
  if is_on_edge { @flip(ab) } else { @unchecked.push(ab) }
  @unchecked.push(added)
  @unchecked.push(added + 3)
  @restore_circles()

  // A flip leaves the new vertex opposite the same edge.
  @recent = ca
  ca
}

// Returns an edge of the triangle that has a spot, and whether the spot is on that edge.
fn Mesh.locate(self, spot: Spot) -> (Edge, Bool) {
  var edge = @recent, steps = 0
  if @side_of(edge, spot) < 0 { edge = @twin(edge) }
  loop {
    // A walk that always tried the same side first could go round in a circle.
    steps += 1
    (one, other) = if scrambled(steps) >> 63 == 0 {
      (next(edge), previous(edge))
    } else {
      (previous(edge), next(edge))
    }

    first = @side_of(one, spot)
    if first < 0 {
      edge = @twin(one)
      continue
    }

    second = @side_of(other, spot)
    if second < 0 {
      edge = @twin(other)
      continue
    }

    if first == 0 { return (one, true) }
    if second == 0 { return (other, true) }
    return (edge, @side_of(edge, spot) == 0)
  }
}

inline fn Mesh.side_of(self, edge: Edge, spot: Spot) -> Int {
  turn_of(@spots[@start(edge)], @spots[@end(edge)], spot)
}

// Flips the edges opposite a new vertex, until no triangle's circle has another vertex inside.
fn Mesh.restore_circles(edit self) {
  while @unchecked.pop() is some(edge) {
    twin = @twin(edge)
    (a, b) = (@spots[@start(edge)], @spots[@start(twin)])
    (c, d) = (@spots[@start(previous(edge))], @spots[@start(previous(twin))])

    // This measures from the new vertex, since d may be a far one.
    if twin != edge and is_surely_in_circle(b, a, d, c) { @flip(edge) }
  }
}

// Replaces the triangles abc and bad with dbc and adc, and notes that db and ad need checking.
inline fn Mesh.flip(edit self, ab: Edge) {
  ba = @twin(ab)
  (ca, db) = (previous(ab), previous(ba))
  (c, d) = (@sides[ca], @sides[db])
  @sides[ab].start = d.start
  @sides[ba].start = c.start
  @join(ab, if d.twin == db { ab } else { d.twin })
  @join(ba, c.twin)
  @join(ca, db)
  @unchecked.push(ab)
  @unchecked.push(next(ba))
}

inline fn Mesh.join(edit self, edge: Edge, twin: Edge) {
  @sides[edge].twin = u32(twin)
  @sides[twin].twin = u32(edge)
}

// Returns 1 if a, b and c turn counterclockwise, -1 if clockwise and 0 if they're in a row.
inline fn turn_of(a: Spot, b: Spot, c: Spot) -> Int {
  (left, right) = ((b.x - a.x) * (c.y - a.y), (b.y - a.y) * (c.x - a.x))
  if (left - right).abs() > rounding * (left.abs() + right.abs()) {
    return if left > right { 1 } else { -1 }
  }

  exact_turn_of(a, b, c)
}

fn exact_turn_of(a: Spot, b: Spot, c: Spot) -> Int {
  (x, y) = (whole(a.x), whole(a.y))
  Int(((whole(b.x) - x) * (whole(c.y) - y) - (whole(b.y) - y) * (whole(c.x) - x)).sign())
}

fn whole(coordinate: F64) -> i128 { coordinate.to_int() else panic("a spot is out of range") }

// Whether d is inside the circle through a, b and c, which turn counterclockwise, by more than
// rounding could account for. Only flipping for such a spot is safe, and sure to come to an end.
inline fn is_surely_in_circle(a: Spot, b: Spot, c: Spot, d: Spot) -> Bool {
  (p, q, r) = (a - d, b - d, c - d)
  (pp, qq, rr) = (p.length_squared(), q.length_squared(), r.length_squared())
  pp * q.cross(r) + qq * r.cross(p) + rr * p.cross(q)
    > rounding * (pp * cross_size(q, r) + qq * cross_size(r, p) + rr * cross_size(p, q))
}

inline fn cross_size(a: Spot, b: Spot) -> F64 { (a.x * b.y).abs() + (a.y * b.x).abs() }
