import math { tau }
import random

// Triangles that all turn counterclockwise, and fit together inside the far one, tile it.
fn expect_delaunay(mesh: Mesh) {
  var used = Set<Vertex>()
  for edge in 0..mesh.edge_count() {
    (a, b) = (mesh.spots[mesh.start(edge)], mesh.spots[mesh.end(edge)])
    c = mesh.spots[mesh.start(previous(edge))]
    expect exact_turn_of(a, b, c) == 1
    used.add(mesh.start(edge))

    twin = mesh.twin(edge)
    if twin == edge {
      expect mesh.start(edge) < far_vertices and mesh.end(edge) < far_vertices
      continue
    }

    expect mesh.twin(twin) == edge and mesh.start(twin) == mesh.end(edge)

    // The angles opposite an edge of a Delaunay triangulation add up to half a turn at most.
    d = mesh.spots[mesh.start(previous(twin))]
    expect angle_at(c, a, b) + angle_at(d, b, a) <= tau / 2.0 + 1e-9
  }

  expect mesh.edge_count() == 3 + 6 * (used.size - far_vertices)
  expect mesh.spots.all(spot => used.any(vertex => mesh.spots[vertex] == spot))
}

fn angle_at(tip: Spot, a: Spot, b: Spot) -> F64 {
  (a - tip).cross(b - tip).abs().atan2((a - tip).dot(b - tip))
}

type Step = Int where -3 <= it <= 3

test "spots on a small lattice are joined up, though they repeat and are in rows" (
  cells: List<(Step, Step)>,
) {
  (scale, shift) = each((1.0, 0.0), (1.0, max_coordinate - 3.0), (max_coordinate / 4.0, 0.0))
  expect_delaunay(Mesh(cells.map(((x, y)) => vec2(F64(x), F64(y)) * scale + vec2(shift, shift))))
}

test "so are spots that only rounding keeps off a line or a circle" (seed: u32) {
  var rng = random.new(seed)
  is_round = each(false, true)
  spots = List.filled_by(40, _ => {
    turn = rng.float() * tau
    spot = if is_round { vec2(turn.cos(), turn.sin()) } else { vec2(0.1, 0.07) * turn }
    (spot * max_coordinate).map(x => x.round())
  })

  expect_delaunay(Mesh(spots))
}

test "a spot that's added later has an edge that starts there" (cells: List<(Step, Step)>) {
  var mesh = Mesh([])
  for (x, y) in cells {
    edge = mesh.add(vec2(F64(x), F64(y)))
    expect mesh.fan(edge).all(each => mesh.spots[mesh.start(each)] == vec2(F64(x), F64(y)))
  }

  expect_delaunay(mesh)
}

test "a spot is only in a circle if it's nearer than the radius" {
  (a, b, c) = (vec2(5.0, 0.0), vec2(3.0, 4.0), vec2(-5.0, 0.0))
  expect is_surely_in_circle(a, b, c, vec2(0.0, -4.0))
  expect not is_surely_in_circle(a, b, c, vec2(0.0, each(-5.0, -6.0)))
}
