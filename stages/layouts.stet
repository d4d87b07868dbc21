// Lays a patch's members out on its plane, and says how finely it's measured at each.
//
// A member's *oval* is the ordinary space around it. That's a circle among scattered points, but
// it's drawn out across scan lines. README.md has the rule.

import parallel
import vectors { vec2 }
import ../geometry/frames { Frame }
import ../geometry/planes { Spot }
import ../geometry/triangles { Mesh, Vertex, far_vertices }
import ./clouds { Cloud, Site }
import ./openings { Rims }
import ./regions { Regions }
import ./scan_lines { max_link_in_spaces }

// All of a sparse point's links are about as long as each other, if they lead to a dense line
// nearby.
const least_radius_in_links = 2.5

// This allows for lines that spread out, and for gaps that go across at a slant.
const least_radius_in_spaces = 1.25

// If this were less, a stretch that's missing from just one line could make a hole.
const least_width_in_spaces = 0.5

// Rounding mustn't decide between two equal lengths in a grid, or the order of the points would
// matter.
pub const plainly_more = 1.0 + 1e-6

// `length` is the oval's radius along its axis, which is a unit vector, and `width` is across that.
pub data Oval { axis: Spot, length: F64, width: F64 }

pub fn Oval.round(radius: F64) -> Oval {
  Oval { axis: vec2(1.0, 0.0), length: radius, width: radius }
}

// Whether the oval has a spot that's at some offset from its center.
pub fn Oval.has(self, offset: Spot) -> Bool {
  (offset.dot(@axis) / @length).powi(2) + (offset.cross(@axis) / @width).powi(2) <= plainly_more
}

// Returns how far the oval extends to each side of a line through its center, along a unit vector.
pub fn Oval.radius_across(self, way: Spot) -> F64 {
  vec2(way.cross(@axis) * @length, way.dot(@axis) * @width).length()
}

// Returns the area that counts as 1 when an empty place is measured.
pub fn Oval.size(self) -> F64 { @length * @width }

pub fn layout_of(
  cloud: Cloud,
  regions: Regions,
  rims: Rims,
  sites: [Site],
  frame: Frame,
) -> Layout {
  mesh = Mesh(sites.map(site => frame.spot_of(cloud.positions[site])))
  spaces = spaces_by_anchor(cloud, sites, mesh)
  Layout(mesh, ovals_of(cloud, regions, rims, sites, frame, spaces))
}

// Where wide links join lines or clumps, a stride may be shorter than the space between those.
// Returns that space, which is the gap that three quarters of the pools nearby are beside. Too few
// are beside a hole for that to count.
fn spaces_by_anchor(cloud: Cloud, sites: [Site], mesh: Mesh) -> Map<Site, F64> {
  var gaps = Map<Site, F64>()
  if not sites.any(site => cloud.has_wide_links(site)) { return gaps }

  var longest_squared = List.filled(mesh.spots.size, 0.0)
  for edge in 0..mesh.edge_count() {
    (from, to) = (mesh.start(edge), mesh.end(edge))
    if to < far_vertices { continue }
    edit longest = longest_squared[from]
    longest = max(longest, (mesh.spots[to] - mesh.spots[from]).length_squared())
  }

  for at, site in sites {
    if not cloud.has_wide_links(site) { continue }
    edit gap = gaps.get_or_insert(cloud.anchor_of[site], 0.0)
    gap = max(gap, longest_squared[far_vertices + at].sqrt())
  }

  spaces = parallel.map(gaps.keys(), anchor => {
    others = Set.of(cloud.linked_to(anchor).filter(other => cloud.is_anchor(other)))
    nearby = others.filter_map(other => gaps.get(other)).sorted_by(gap => gap)
    (anchor, nearby.get(nearby.size / 4) else 0.0)
  })

  Map.of_pairs(spaces)
}

// Returns each member's own oval, in the frame's units.
fn ovals_of(
  cloud: Cloud,
  regions: Regions,
  rims: Rims,
  sites: [Site],
  frame: Frame,
  spaces: Map<Site, F64>,
) -> List<Oval> {
  parallel.map(sites, site => {
    stride = rims.stride_at(site) * dilution_at(cloud, regions, site).sqrt()
    least = if rims.is_stray[site] {
      0.0
    } else {
      least_radius_in_links * shortest_link(cloud, site)
    }

    space = spaces.get(cloud.anchor_of[site]) else 0.0
    spanned = min(least_radius_in_spaces * space, rims.reach_at(site) * frame.scale)
    radius = max(max(max(stride, least) * frame.scale, spanned), frame.slack)

    guide = guide_of(cloud, regions, site)
    flank = openings.telling_flank(cloud, regions, guide) else return Oval.round(radius)
    way = frame.spot_of(cloud.positions[flank]) - frame.spot_of(cloud.positions[guide])
    Oval {
      axis: way.normalize() else return Oval.round(radius),
      length: max(radius, max_link_in_spaces * way.length()),
      width: max(radius, least_width_in_spaces * way.length()),
    }
  })
}

// Returns the site whose flanks a member's oval goes by. The last pools on a fine line have none.
fn guide_of(cloud: Cloud, regions: Regions, site: Site) -> Site {
  if cloud.is_on_line[site] or not cloud.has_wide_links(site) { return site }

  cloud.linked_to(site)
      .filter(
        other => cloud.is_on_line[other]
          and cloud.is_anchor(other)
          and regions.labels[other] == regions.labels[site]
      )
      .min_by(other => (cloud.positions[other] - cloud.positions[site]).length_squared())
    else site
}

// Links are shorter than the space between members if other points are mixed in with those, as on a
// rough face. Returns how many of a site's links stay on its surface, for each that's in its patch.
fn dilution_at(cloud: Cloud, regions: Regions, site: Site) -> F64 {
  label = regions.labels[site] else panic("it's a member")
  var own = 0, mixed_in = 0
  for other in cloud.linked_to(site) {
    theirs = regions.labels[other]
    if theirs == label {
      own += 1
    } else if not (theirs is some(patch) and not regions.face_the_same_way(label, patch)) {
      mixed_in += 1
    }
  }

  F64(own + mixed_in) / F64(own)
}

fn shortest_link(cloud: Cloud, site: Site) -> F64 {
  var least = F64.infinity()
  for other in cloud.linked_to(site) {
    least = min(least, (cloud.positions[other] - cloud.positions[site]).length_squared())
  }

  least.sqrt()
}

// `oval_indexes` says which of the ovals each of the mesh's vertices has.
pub type Layout {
  pub readonly mesh: Mesh,
  member_count: Int,
  ovals: List<Oval>,
  oval_indexes: List<u32>,
}

// A member takes the largest oval that reaches it from a neighbor, if that's larger than its own.
// One beside a denser part has only short links, and some others have by chance.
fn Layout.new(take mesh: Mesh, take ovals: List<Oval>) -> Layout {
  var indexes = List.filled_by(mesh.spots.size, vertex => u32(max(vertex - far_vertices, 0)))
  for edge in 0..mesh.edge_count() {
    (from, to) = (mesh.start(edge), mesh.end(edge))
    if from < far_vertices or to < far_vertices { continue }

    offered = ovals[from - far_vertices]
    if offered.size() > ovals[indexes[to]].size()
        and offered.has(mesh.spots[to] - mesh.spots[from]) {
      indexes[to] = from - far_vertices
    }
  }

  Layout { mesh, member_count: ovals.size, ovals, oval_indexes: indexes }
}

pub fn Layout.member_spots(self) -> [Spot] {
  @mesh.spots[far_vertices..far_vertices + @member_count]
}

pub fn Layout.is_member(self, vertex: Vertex) -> Bool {
  far_vertices <= vertex < far_vertices + @member_count
}

pub fn Layout.oval_at(self, vertex: Vertex) -> Oval {
  require vertex >= far_vertices

  @ovals[@oval_indexes[vertex]]
}

// Adds a vertex that isn't a member, unless there's one at the spot already, and returns it and
// its distance from the nearest member. Its oval is a circle that's as long as that member's, and
// at least reaches it.
pub fn Layout.add(edit self, spot: Spot) -> (Vertex, F64) {
  first = @mesh.add(spot)
  around = @mesh.fan(first).map(edge => @mesh.end(edge)).filter(vertex => vertex >= far_vertices)
  nearest = around.min_by(vertex => {
    (not @is_member(vertex), (@mesh.spots[vertex] - spot).length())
  }) else panic("the members are joined to each other")

  distance = (@mesh.spots[nearest] - spot).length()
  @oval_indexes.push(u32(@ovals.size))
  @ovals.push(Oval.round(max(@oval_at(nearest).length, distance)))
  (@mesh.start(first), distance)
}
