// Traces the rings around a patch's empty places, one of which is the outside.
//
// An edge of the mesh is *open* if it's too long to be the ordinary space between two members, or
// goes from one seam to another. An empty place is some triangles that open edges join. The other
// edges hold every member in one piece, so each place has a single ring, and no ring crosses
// another or cuts a member off.

import parallel
import ../geometry/planes { Spot }
import ../geometry/shapes
import ../geometry/triangles { Edge, Vertex, far_vertices, previous }
import ./layouts { Layout, Oval }
import ./seams { Seams }

// The least area of a hole, in sizes of the largest oval around it. Among points at random, that's
// room for about forty.
const least_hole_in_ovals = 3.5

// How far a ring stands off a vertex that it would otherwise touch, as a share of its shorter side.
const standoff = 1.0 / 16.0

// How many edges a core takes at a time.
const batch_size = 16_384

// A ring's vertex, which is at or beside one of the mesh's. If it has a `goal`, it should be moved
// there, onto a seam. `corner` says which of the patch's corners that is, if any.
pub data Post {
  vertex: Vertex,
  vertex_spot: Spot,
  spot: Spot,
  oval: Oval,
  goal: Spot? = none,
  corner: Int? = none,
}

// Returns the outer ring and then the holes, each with the patch on its left.
pub fn trace(layout: Layout, seams: Seams) -> List<List<Post>> {
  var places = Places(layout, seams)
  var walks = List<List<Vertex>>(), visits = Map<Vertex, Int>()
  for triangle in places.empty_triangles(layout, seams) {
    for edge in 3 * triangle..3 * triangle + 3 {
      if places.is_passed[edge] { continue }
      walks.push(places.walk_from(layout, edge))
      for vertex in walks[walks.size - 1] { visits.increment(vertex) }
    }
  }

  walks.map(walk => {
    List.filled_by(walk.size, i => {
      spot_at = [i - 1, i, i + 1].map(j => layout.mesh.spots[walk[j.floor_mod(walk.size)]])
      spot = if visits.get(walk[i]) == 1 { spot_at[1] } else { stood_off(spot_at) }
      Post { vertex: walk[i], vertex_spot: spot_at[1], spot, oval: layout.oval_at(walk[i]) }
    })
  })
}

// Moves the middle one of three spots a little way into the empty place on their right. That gives
// some width to a patch where it's only one vertex or one row of them wide.
fn stood_off(spots: [Spot]) -> Spot {
  (before, after) = (spots[1] - spots[0], spots[2] - spots[1])
  (a, b) = (before.normalize_or_zero(), after.normalize_or_zero())
  way = (a - b) * a.cross(b).sign() - (a + b).perpendicular()
  spots[1] + way.normalize_or_zero() * (standoff * min(before.length(), after.length()))
}

// Sets of triangles (a union-find). `joined` has each triangle that's beside an open edge.
type Places {
  parents: List<u32>,
  joined: List<Int>,
  is_open: List<Bool>,
  is_passed: List<Bool>,  // Whether an edge is open, or a walk has been along it.
}

// The longest edges are opened first. One that has the same place on both sides by then is left
// shut, since it's the shortest way to some members that would be cut off.
fn Places.new(layout: Layout, seams: Seams) -> Places {
  mesh = layout.mesh
  var long = long_edges(layout, seams)
  long.sort_by(edge => -(mesh.spots[mesh.end(edge)] - mesh.spots[mesh.start(edge)]).length())

  var places = Places {
    parents: List.filled_by(mesh.edge_count() / 3, triangle => u32(triangle)),
    joined: [],
    is_open: List.filled(mesh.edge_count(), false),
    is_passed: [],
  }

  for edge in long {
    twin = mesh.twin(edge)
    (one, other) = (places.root_of(edge / 3), places.root_of(twin / 3))
    if one == other and not is_far(layout, edge) { continue }

    places.parents[one] = u32(other)
    (places.is_open[edge], places.is_open[twin]) = (true, true)
    places.joined.extend([edge / 3, twin / 3])
  }

  places.is_passed = places.is_open
  places
}

fn is_far(layout: Layout, edge: Edge) -> Bool {
  min(layout.mesh.start(edge), layout.mesh.end(edge)) < far_vertices
}

// Returns the edges that may be opened, without their twins.
fn long_edges(layout: Layout, seams: Seams) -> List<Edge> {
  mesh = layout.mesh
  batches = parallel.filled_by(mesh.edge_count().ceil_div(batch_size), batch => {
    var long = List<Edge>()
    for edge in batch * batch_size..min((batch + 1) * batch_size, mesh.edge_count()) {
      if mesh.twin(edge) >= edge and is_long(layout, seams, edge) { long.push(edge) }
    }

    long
  })

  batches.flatten()
}

// Whether an edge goes beyond the ovals at both of its ends, or from one seam to another.
fn is_long(layout: Layout, seams: Seams, edge: Edge) -> Bool {
  (a, b) = (layout.mesh.start(edge), layout.mesh.end(edge))
  way = layout.mesh.spots[b] - layout.mesh.spots[a]
  is_far(layout, edge)
    or not (layout.oval_at(a).has(way) or layout.oval_at(b).has(way))
    or seams.are_spanned(layout, a, b)
}

fn Places.root_of(edit self, triangle: Int) -> Int {
  var at = triangle
  while @parents[at] != at {
    @parents[at] = @parents[@parents[at]]
    at = @parents[at]
  }

  at
}

// What's known of a place: its area, the size of the largest oval around it, and whether it has
// seams all round.
data Measure {
  area: F64 = 0.0,
  oval_size: F64 = 0.0,
  is_outside: Bool = false,
  is_on_seams: Bool = true,
  spans_seams: Bool = false,
}

// Returns the triangles of the outside, and then those of the places that are holes.
fn Places.empty_triangles(edit self, layout: Layout, seams: Seams) -> List<Int> {
  var measures = Map<Int, Measure>(), roots = List<(Int, Int)>()
  @joined.sort()
  @joined.dedup()
  for triangle in copy @joined {
    root = @root_of(triangle)
    roots.push((triangle, root))
    edit measure = measures.get_or_insert(root, Measure {})
    vertices = [0, 1, 2].map(side => layout.mesh.start(3 * triangle + side))
    if vertices.any(vertex => vertex < far_vertices) {
      measure.is_outside = true
      continue
    }

    measure.area += shapes.signed_area(vertices.map(vertex => layout.mesh.spots[vertex]))
    for i, vertex in vertices {
      measure.oval_size = max(measure.oval_size, layout.oval_at(vertex).size())
      measure.is_on_seams &= seams.has(layout, vertex)
      measure.spans_seams |= seams.are_plainly_spanned(layout, vertex, vertices[(i + 1) % 3])
    }
  }

  var outside = List<Int>(), holes = List<Int>()
  for (triangle, root) in roots {
    measure = measures.get(root) else panic("every root was measured")
    if measure.is_outside {
      outside.push(triangle)
    } else if (measure.is_on_seams and measure.spans_seams)
        or measure.area > least_hole_in_ovals * measure.oval_size {
      holes.push(triangle)
    }
  }

  outside + holes
}

// Returns the vertices around the place that's on an edge's left, with the place on their right.
fn Places.walk_from(edit self, layout: Layout, first: Edge) -> List<Vertex> {
  var walk = List<Vertex>(), edge = first
  while not @is_passed[edge] {
    @is_passed[edge] = true
    walk.push(layout.mesh.start(edge))
    edge = previous(edge)
    while @is_open[edge] { edge = previous(layout.mesh.twin(edge)) }
  }

  // Where it starts then doesn't depend on how rounding joined the spots.
  lowest = walk.find_min_by(vertex => vertex) else panic("the first edge wasn't passed")
  walk[lowest..] + walk[..lowest]
}
