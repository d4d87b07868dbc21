// Fits a patch's traced rings to its *seams*, which are its creases, drawn out to their corners.
//
// A row of vertices is added to the mesh along each seam, so the patch fills the strip between that
// and its last members. Noise puts a few members beyond the row, and a ring that goes round those
// is pulled back onto the seam.

import vectors { vec3 }
import ../geometry/kd_tree { Tree }
import ../geometry/planes { Spot }
import ../geometry/shapes { Segment }
import ../geometry/triangles { Vertex, far_vertices }
import ./empty_places { Post }
import ./layouts { Layout, Oval }
import ./openings { range_of }

// A member is only taken to be right on a seam if it's within both of these. One of a narrow face's
// own rows could be any farther.
const max_flush_in_margins = 0.5
const max_flush_in_ovals = 0.25

// In those limits, how far apart two seams have to be for there to be a hole between them.
const least_plain_span = 3.0

// Noise can take a member farther beyond a seam than its oval is long, if the patch is dense.
const max_stray_in_ovals = 4.0

// Otherwise a row would never get past a member that's right on it, if the tolerance were 0.
const least_step_in_ovals = 0.01

// `seam_of` has the nearest seam to each vertex, if that's within the margin and a few ovals.
pub type Seams { segments: List<Segment>, margin: F64, seam_of: List<u32?> }

// Adds the seams' rows to a layout. `margin` is how far outside the boundary a member may be.
pub fn Seams.new(edit layout: Layout, take segments: List<Segment>, margin: F64) -> Seams {
  var rows = List<List<Vertex>>()
  for segment in segments { rows.push(add_row(edit layout, segment, margin)) }

  var seams = Seams { segments, margin, seam_of: List.filled(layout.mesh.spots.size, none) }
  if rows.is_empty() { return seams }

  var edge_from = List.filled(layout.mesh.spots.size, u32(0))
  for edge in 0..layout.mesh.edge_count() { edge_from[layout.mesh.start(edge)] = u32(edge) }
  for seam, row in rows { seams.claim_near(layout, edge_from, seam, row) }
  seams
}

// The vertices are at most half an oval apart, so the edges between them are never open. They're no
// farther apart than the nearest member either, unless that's flush, so no edge crosses the row.
fn add_row(edit layout: Layout, segment: Segment, margin: F64) -> List<Vertex> {
  var row = List<Vertex>(), at = 0.0
  while at < segment.length() {
    (vertex, clearance) = layout.add(spot_along(segment, at))
    oval = layout.oval_at(vertex)
    least_step = max(flush_limit(oval, margin), least_step_in_ovals * oval.length)
    row.push(vertex)
    at += max(min(clearance, oval.length / 2.0), least_step)
  }

  row + [layout.add(segment.end).0]
}

fn flush_limit(oval: Oval, margin: F64) -> F64 {
  min(max_flush_in_margins * margin, max_flush_in_ovals * oval.length)
}

// Spreads from a seam's row over the vertices that are near it.
fn Seams.claim_near(edit self, layout: Layout, edge_from: [u32], seam: Int, row: [Vertex]) {
  var seen = Set.of(row), pending = copy row
  while pending.pop() is some(vertex) {
    spot = layout.mesh.spots[vertex]
    distance = @segments[seam].distance_to(spot)
    if distance > min(@margin, max_stray_in_ovals * layout.oval_at(vertex).length) { continue }

    if not (@seam_of[vertex] is some(other) and @segments[other].distance_to(spot) <= distance) {
      @seam_of[vertex] = u32(seam)
    }

    for edge in layout.mesh.fan(edge_from[vertex]) {
      next = layout.mesh.end(edge)
      if next >= far_vertices and seen.add(next) { pending.push(next) }
    }
  }
}

// Whether a vertex is right on a seam.
pub fn Seams.has(self, layout: Layout, vertex: Vertex) -> Bool {
  @seam_of[vertex] is some(seam) and @offset_from(seam, layout, vertex) <= 1.0
}

// Whether an edge goes from one seam to another, as it does through a column or a partition.
pub inline fn Seams.are_spanned(self, layout: Layout, a: Vertex, b: Vertex) -> Bool {
  @span(layout, a, b) > 1.0
}

// Whether it's well clear of where they meet, too. Members on both can close off a scrap there.
pub fn Seams.are_plainly_spanned(self, layout: Layout, a: Vertex, b: Vertex) -> Bool {
  @span(layout, a, b) > least_plain_span
}

// Returns the least offset of two vertices from each other's seams, or 0 if either isn't on one.
inline fn Seams.span(self, layout: Layout, a: Vertex, b: Vertex) -> F64 {
  (one, other) = (@seam_of[a] else return 0.0, @seam_of[b] else return 0.0)
  if not (@has(layout, a) and @has(layout, b)) { return 0.0 }
  min(@offset_from(other, layout, a), @offset_from(one, layout, b))
}

// Returns how far a vertex is from a seam, in units that make it flush up to 1.
fn Seams.offset_from(self, seam: Int, layout: Layout, vertex: Vertex) -> F64 {
  @segments[seam].distance_to(layout.mesh.spots[vertex])
    / flush_limit(layout.oval_at(vertex), @margin)
}

// A crease may run across a doorway that's only a few points wide, and its row then closes that off
// as a hole. Returns the seams without their stretches beside such holes, if there are any.
pub fn Seams.without_sills(self, layout: Layout, rings: [List<Post>]) -> List<Segment>? {
  travels = @travels(rings)
  var sills = List.filled(@segments.size, List<(F64, F64)>())
  for hole in rings[1..] {
    on_rows = hole.filter(post => not layout.is_member(post.vertex))
    for seam in Set.of(on_rows.filter_map(post => @seam_of[post.vertex])) {
      segment = @segments[seam]
      near = hole.filter(post => segment.distance_to(post.spot) <= post.oval.length)

      // A column's hole is on the other side of the seam from the patch.
      if near.map(post => segment.turn_to(post.spot)).sum() * travels[seam] > 0.0 {
        sills[seam].push(range_of(near.map(post => (post.spot - segment.start).dot(segment.way()))))
      }
    }
  }

  if sills.all(ranges => ranges.is_empty()) { return none }
  List.filled_by(sills.size, seam => pieces_of(@segments[seam], sills[seam])).flatten()
}

// Returns what's left of a segment without some ranges along it. Its ends stay, as they may be
// corners.
fn pieces_of(segment: Segment, ranges: [(F64, F64)]) -> List<Segment> {
  var pieces = List<Segment>(), start = segment.start, reached = 0.0
  for (from, to) in ranges.sorted_by(range => range) {
    if pieces.is_empty() or from > reached {
      pieces.push(Segment { start, end: spot_along(segment, from) })
    }

    reached = max(reached, to)
    start = spot_along(segment, reached)
  }

  pieces + [Segment { start, end: segment.end }]
}

fn spot_along(segment: Segment, distance: F64) -> Spot {
  segment.nearest_to(segment.start + segment.way() * distance).map(x => x.round())
}

// Gives a goal on its seam to each post where the patch ends at one, and then gives each corner to
// the nearest post on a seam, if one's oval has it.
pub fn Seams.attract(self, edit rings: [List<Post>], corners: [Spot]) {
  travels = @travels(rings)
  var places = List<(Int, Int)>()
  for index, posts in rings {
    for i, post in posts {
      if @seam_of[post.vertex] is not none { places.push((index, i)) }
    }
  }

  for (index, i) in places {
    (post, next) = (rings[index][i], rings[index][(i + 1) % rings[index].size])
    seam = @seam_of[post.vertex] else panic("it had a seam")
    segment = @segments[seam]
    if travels[seam].abs() < min(segment.length() / 4.0, 2.0 * @margin) { continue }

    // Where a patch is no wider than the row itself, only one of its sides can be on the seam.
    if post.spot != post.vertex_spot and @travel(seam, post, next) * travels[seam] < 0.0 {
      continue
    }

    goal = segment.nearest_to(post.vertex_spot)
    is_beyond = segment.turn_to(post.vertex_spot) * travels[seam] < 0.0
    is_abreast = goal != segment.start and goal != segment.end
    if (is_beyond and is_abreast) or (goal - post.vertex_spot).length() <= post.oval.length {
      rings[index][i].goal = goal
    }
  }

  pin(edit rings, places, corners)
}

// Returns how far the rings go along each seam, which is positive if the patch is on its left. It's
// next to nothing if the patch goes on past it.
fn Seams.travels(self, rings: [List<Post>]) -> List<F64> {
  var travels = List.filled(@segments.size, 0.0)
  for posts in rings {
    for i, post in posts {
      seam = @seam_of[post.vertex] else continue
      next = posts[(i + 1) % posts.size]
      if @seam_of[next.vertex] == seam { travels[seam] += @travel(seam, post, next) }
    }
  }

  travels
}

fn Seams.travel(self, seam: Int, from: Post, to: Post) -> F64 {
  (to.spot - from.spot).dot(@segments[seam].way())
}

// Each place has the indexes of a ring and a post.
fn pin(edit rings: [List<Post>], places: [(Int, Int)], corners: [Spot]) {
  posts = places.map(((index, i)) => rings[index][i])
  tree = Tree(posts.map(post => vec3(post.spot.x, post.spot.y, 0.0)))
  reach = posts.map(post => post.oval.length).max() else return
  for corner, spot in corners {
    near = tree.find_within(vec3(spot.x, spot.y, 0.0), reach).map(found => tree.sources[found])
    nearest = near
        .filter(
          at => rings[places[at].0][places[at].1].corner is none
            and posts[at].oval.has(spot - posts[at].spot)
        )
        .min_by(at => (spot - posts[at].spot).length())
      else continue
    edit post = rings[places[nearest].0][places[nearest].1]
    (post.goal, post.corner) = (spot, corner)
  }
}
