// Works out which points are neighbors, and which way the surface faces at each.
//
// The stages work on *sites*, which are the distinct positions among the caller's points. Otherwise
// a point that's repeated, as a mesh's vertices are, would have only its own copies for neighbors.

import parallel
import ../geometry/fitting { Moments }
import ../geometry/kd_tree { Neighbor, Tree }
import ../geometry/planes { Point }

// A link is at most this many times the spacing at each of its ends. On an evenly sampled surface,
// that reaches all the nearest points. But a stray point or a small cluster isn't linked to a
// distant surface just because nothing else is nearer.
const max_link_in_spacings = 3.0

// How many sites a core takes at a time.
const batch_size = 1024

// Links take most of the memory, so they're stored as narrow numbers.
pub type Site = u32

// The plane that fits a site and its nearest neighbors. `thickness` and `width` are as in a Fit.
pub data Surface { normal: Point, thickness: F64, width: F64 }

pub type Cloud {
  pub readonly site_of: List<Site>,  // For each of the caller's points. The rest are for each site.
  pub readonly positions: List<Point>,
  pub readonly surfaces: List<Surface?>,  // None if the site and its neighbors are on one line.
  link_starts: List<Int>,                 // Ends with the size of `links`.
  links: List<Site>,
}

pub fn Cloud.new(points: [Point], neighbor_count: Int) -> Cloud {
  (distinct, distinct_of) = without_repeats(points)
  tree = Tree(distinct)
  var site_of_distinct = List.filled(distinct.size, Site(0))
  for site, source in tree.sources { site_of_distinct[source] = Site(site) }

  nearest = Nearest(tree, neighbor_count)
  (link_starts, links) = nearest.links_both_ways()
  Cloud {
    site_of: distinct_of.map(index => site_of_distinct[index]),
    positions: tree.points,
    surfaces: parallel.filled_by(distinct.size, site => surface_at(tree.points, nearest, site)),
    link_starts,
    links,
  }
}

pub fn Cloud.size(self) -> Int { @positions.size }

// Returns the sites that are linked to this one. Every link goes both ways.
pub fn Cloud.linked_to(self, site: Int) -> [Site] {
  @links[@link_starts[site]..@link_starts[site + 1]]
}

// Returns the distinct points, and where each of the given ones is among them. They're sorted, so
// that the order of the caller's points can't decide any tie in a later stage.
fn without_repeats(points: [Point]) -> (List<Point>, List<Site>) {
  var entries = List.filled_by(points.size, index => (points[index], index))
  parallel.sort_with(edit entries, ((a, _), (b, _)) => (a.x, a.y, a.z) < (b.x, b.y, b.z))

  var distinct = List<Point>(), distinct_of = List.filled(points.size, Site(0))
  for (point, index) in entries {
    if distinct.last() != point { distinct.push(point) }
    distinct_of[index] = Site(distinct.size - 1)
  }

  (distinct, distinct_of)
}

// A table with a row of `width` places for each site. A row's first `counts[site]` places have
// those of the site's nearest neighbors that are close enough to be linked to it.
type Nearest { width: Size, rows: List<Site>, counts: List<u32> }

fn Nearest.new(tree: Tree, neighbor_count: Int) -> Nearest {
  size = tree.points.size
  width = min(neighbor_count, size - 1)
  if width <= 0 {
    return Nearest { width: 0, rows: [], counts: List.filled(size, u32(0)) }
  }

  // A site's spacing is the distance to this neighbor, so that one close pair doesn't set it.
  spacing_rank = min(max(neighbor_count.ceil_div(4), 4), width)
  var rows = List.filled(size * width, Site(0)), reach_squared = List.filled(size, 0.0)
  parallel.each_index(size.ceil_div(batch_size), batch => {
    edit batch_rows = rows.chunk_up_to(batch, batch_size * width)
    var found = List.filled(width, Neighbor { index: 0, distance_squared: 0.0 })
    for i, edit reach in reach_squared.chunk_up_to(batch, batch_size) {
      tree.find_nearest(batch * batch_size + i, edit found)
      reach = found[spacing_rank - 1].distance_squared * max_link_in_spacings * max_link_in_spacings
      for place, neighbor in found { batch_rows[i * width + place] = Site(neighbor.index) }
    }
  })

  var counts = List.filled(size, u32(0))
  parallel.each_index(size, site => {
    counts[site] = keep_within_reach(edit rows.chunk(site, width), site, tree.points, reach_squared)
  })

  Nearest { width, rows, counts }
}

// Moves the neighbors that may be linked to the front of a site's row, and returns their number.
fn keep_within_reach(edit row: [Site], site: Int, positions: [Point], reach_squared: [F64]) -> u32 {
  var count: u32 = 0
  for place in 0..row.size {
    other = row[place]
    length_squared = (positions[other] - positions[site]).length_squared()
    if length_squared <= reach_squared[site] and length_squared <= reach_squared[other] {
      row[count] = other
      count += 1
    }
  }

  count
}

fn Nearest.of(self, site: Int) -> [Site] { @rows[site * @width..site * @width + @counts[site]] }

// Returns each site's own neighbors and the sites that have it for one, as a Cloud stores them.
fn Nearest.links_both_ways(self) -> (List<Int>, List<Site>) {
  size = @counts.size
  one_way = parallel.filled_by(size.ceil_div(batch_size), batch => {
    var pairs = List<(Site, Site)>()
    for site in batch * batch_size..min((batch + 1) * batch_size, size) {
      for other in @of(site) {
        if not @of(other).has(Site(site)) { pairs.push((Site(site), other)) }
      }
    }

    pairs
  })

  var starts = List.filled(size + 1, 0)
  for pairs in one_way {
    for (_, to) in pairs { starts[Int(to) + 1] += 1 }
  }

  for site, count in @counts { starts[site + 1] += starts[site] + count }

  var links = List.filled(starts[size], Site(0))
  var ends = List.filled_by(size, site => starts[site] + @counts[site])
  for site in 0..size { links[starts[site]..ends[site]].copy_from(@of(site)) }
  for pairs in one_way {
    for (from, to) in pairs {
      links[ends[to]] = from
      ends[to] += 1
    }
  }

  (starts, links)
}

// This uses only the site's own nearest neighbors, and not all of its links. A stray point above a
// surface is linked to many sites, and would tilt them all.
fn surface_at(positions: [Point], nearest: Nearest, site: Int) -> Surface? {
  around = Moments.of(nearest.of(site), other => positions[other])
  fit = try around.joined(Moments.of([site], own => positions[own])).fit()
  Surface { normal: fit.plane.normal, thickness: fit.thickness, width: fit.width }
}
