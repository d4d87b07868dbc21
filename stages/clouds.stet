// Works out which points are neighbors, and which way the surface faces at each.
//
// The stages work on *sites*, which are the distinct places among the caller's points. Otherwise a
// point that's repeated or read again would have only its own copies for neighbors.

import parallel
import ../geometry/fitting { Fit, Moments }
import ../geometry/kd_tree { Neighbor, Tree }
import ../geometry/planes { Point }
import ./readings
import ./scan_lines { LineSite }

// A link is at most this many times the spacing at each of its ends. On an evenly sampled surface,
// that reaches all the nearest points. But a stray point or a small cluster isn't linked to a
// distant surface just because nothing else is nearer.
const max_link_in_spacings = 3.0

// A few stray points can lie in a plane by chance, but seldom a site and this many others.
const least_links_on_a_surface = 6

// A site is crowded if its spacing is at most this many times the distance tolerance.
const crowded_spacing_in_tolerances = 3.0

// An anchor stands for the sites within this many times the distance tolerance. If it were less,
// the noise on a face would have anchors in several layers. More would bridge wider gaps.
pub const anchor_radius_in_tolerances = 1.5

// How many sites a core takes at a time.
const batch_size = 1024

// Links take most of the memory, so they're stored as narrow numbers.
pub type Site = u32

// The plane that fits a site and its nearest neighbors. `thickness` and `width` are as in a Fit.
pub data Surface { normal: Point, thickness: F64, width: F64 }

pub fn Surface.of(fit: Fit) -> Surface {
  Surface { normal: fit.plane.normal, thickness: fit.thickness, width: fit.width }
}

// Links from each of some sites to each of some others.
pub data Bundle { from: List<Site>, to: List<Site> }

pub type Cloud {
  pub readonly site_of: List<Site>,  // For each of the caller's points. The rest are for each site.
  pub readonly positions: List<Point>,
  pub readonly surfaces: List<Surface?>,  // None if its neighbors give the site no direction.
  pub readonly spacings: List<F64>,
  pub readonly is_crowded: List<Bool>,
  pub readonly is_on_line: List<Bool>,  // Whether its own flanks gave the site line links.
  pub readonly anchor_of: List<Site>,   // The site itself, unless thinning would remove it.
  link_starts: List<Int>,               // Ends with the size of `links`.
  links: List<Site>,
  // A site's close and surface links come first, then its line links, and then its wide ones.
  first_line_links: List<u32>,
  first_wide_links: List<u32>,
}

pub fn Cloud.new(points: [Point], neighbor_count: Int, distance_tolerance: F64) -> Cloud {
  var (tree, site_of) = without_repeats(points)
  var nearest = Nearest(tree, neighbor_count)
  if readings.at_their_places(tree.points, nearest, distance_tolerance) is some(places) {
    (fewer, place_of) = without_repeats(places)
    tree = fewer
    site_of = site_of.map(reading => place_of[reading])
    nearest = Nearest(tree, neighbor_count)
  }

  nearest.keep_close(tree.points)
  crowded_squared = (crowded_spacing_in_tolerances * distance_tolerance).powi(2)
  is_crowded = nearest.spacing_squared.map(spacing => spacing <= crowded_squared)
  anchor_radius = anchor_radius_in_tolerances * distance_tolerance

  // Thinning can only use one core, and so can much of the linking.
  ((link_starts, links), anchor_of) = parallel.both_complete(
    () => nearest.links_both_ways(),
    () => anchors_of(tree, nearest, is_crowded, anchor_radius),
  )

  var cloud = Cloud {
    site_of,
    positions: tree.points,
    surfaces: surfaces_of(tree.points, nearest),
    spacings: nearest.spacing_squared.map(square => square.sqrt()),
    is_crowded,
    is_on_line: List.filled(tree.points.size, false),
    anchor_of,
    link_starts,
    links,
    first_line_links: [],
    first_wide_links: [],
  }

  cloud.add_links(cloud.links_into_denser_parts(nearest, distance_tolerance))
  cloud.first_line_links = cloud.link_counts()

  on_lines = scan_lines.line_sites(tree, nearest, cloud.surfaces, distance_tolerance)
  cloud.add_line_links(on_lines.map(each => Bundle { from: [each.site], to: each.flanks }))
  for each in on_lines {
    cloud.surfaces[each.site] = each.fit.map(fit => Surface.of(fit))
  }

  cloud
}

// Links sites to their flanks. That has to be done before any wide links are added.
pub fn Cloud.add_line_links(edit self, bundles: [Bundle]) {
  @add_links(bundles)
  @first_wide_links = @link_counts()
  for bundle in bundles {
    for site in bundle.from { @is_on_line[site] |= not bundle.to.is_empty() }
  }
}

fn Cloud.link_counts(self) -> List<u32> {
  List.filled_by(@size(), site => u32(@linked_to(site).size))
}

pub fn Cloud.size(self) -> Int { @positions.size }

// Returns the sites that are linked to this one. Wide links only count once they've been added.
// Every link goes both ways.
pub fn Cloud.linked_to(self, site: Int) -> [Site] {
  claim every other: Site { result.has(other) == @has_link(site, other) }

  @links[@link_starts[site]..@link_starts[site + 1]]
}

pub spec fn Cloud.has_link(self, site: Int, other: Site) -> Bool {
  opaque

  0 <= site < @link_starts.size - 1
    and 0 <= @link_starts[site] <= @link_starts[site + 1] <= @links.size
    and @links[@link_starts[site]..@link_starts[site + 1]].has(other)
}

// A narrow link is a close one or a surface one.
pub type LinkKind = narrow | line | wide

// Returns the kind of the link at a place in `linked_to(site)`.
pub fn Cloud.kind_of_link(self, site: Int, place: Int) -> LinkKind {
  if place < @first_line_links[site] {
    :narrow
  } else if place < @first_wide_links[site] {
    :line
  } else {
    :wide
  }
}

// Returns the sites that this one has close or surface links to.
pub fn Cloud.narrow_links_from(self, site: Int) -> [Site] {
  @linked_to(site)[..@first_line_links[site]]
}

// Returns the sites that this one has line links to.
pub fn Cloud.across_lines_from(self, site: Int) -> [Site] {
  @linked_to(site)[@first_line_links[site]..@first_wide_links[site]]
}

pub fn Cloud.has_wide_links(self, site: Int) -> Bool {
  @first_wide_links[site] < @linked_to(site).size
}

pub fn Cloud.is_anchor(self, site: Int) -> Bool { @anchor_of[site] == site }

pub fn Cloud.set_surface(edit self, site: Int, surface: Surface?) { @surfaces[site] = surface }

// Adds links both ways. One that's there already is then listed twice. Those that are added after
// the last line links are the wide ones.
pub fn Cloud.add_links(edit self, bundles: [Bundle]) {
  if bundles.is_empty() { return }

  var unfilled = List.filled(@size(), 0)
  for bundle in bundles {
    for site in bundle.from { unfilled[site] += bundle.to.size }
    for site in bundle.to { unfilled[site] += bundle.from.size }
  }

  // Working from the end, each site's links move up to leave room behind them for its new ones.
  var shift = unfilled.sum()
  @links.grow_by(shift, Site(0))
  for site in reverse 0..@size() {
    end = @link_starts[site + 1]
    @link_starts[site + 1] += shift
    shift -= unfilled[site]
    for at in reverse @link_starts[site]..end { @links[at + shift] = @links[at] }
  }

  for bundle in bundles {
    for a in bundle.from {
      for b in bundle.to {
        for (site, other) in [(a, b), (b, a)] {
          @links[@link_starts[Int(site) + 1] - unfilled[site]] = other
          unfilled[site] -= 1
        }
      }
    }
  }
}

// Where a surface gets much denser, the spacing on the dense side rules out every link between the
// two parts. So a site that's plainly on a surface, as a stray point isn't, goes by its own spacing
// for the neighbors that are on that surface too.
fn Cloud.links_into_denser_parts(self, nearest: Nearest, distance_tolerance: F64) -> List<Bundle> {
  batches = parallel.filled_by(@size().ceil_div(batch_size), batch => {
    var bundles = List<Bundle>()
    for site in batch * batch_size..min((batch + 1) * batch_size, @size()) {
      unlinked = nearest.unlinked_of(site)
      if unlinked.is_empty() or @linked_to(site).size < least_links_on_a_surface { continue }
      fit = fit_around(@positions, site, @linked_to(site)) else continue
      if fit.thickness > distance_tolerance { continue }

      to = unlinked.filter(other => {
        length_squared = (@positions[other] - @positions[site]).length_squared()
        is_within_reach(length_squared, nearest.spacing_squared[site])
          and fit.plane.distance_to(@positions[other]) <= distance_tolerance
      })

      if not to.is_empty() { bundles.push(Bundle { from: [Site(site)], to }) }
    }

    bundles
  })

  batches.flatten()
}

// The anchors, and which site each point of their tree is.
pub type Thinned { tree: Tree, sites: List<Site> }

pub fn Cloud.thinned(self) -> Thinned {
  anchors = List.filled_by(@size(), site => Site(site)).filter(site => @is_anchor(site))
  tree = Tree(anchors.map(site => @positions[site]))
  Thinned { sites: tree.sources.map(source => anchors[source]), tree }
}

// Returns the anchors that are on the thinned cloud's scan lines, with their flanks there.
pub fn Thinned.line_sites(self, neighbor_count: Int, distance_tolerance: F64) -> List<LineSite> {
  var nearest = Nearest(@tree, neighbor_count)
  nearest.keep_close(@tree.points)
  surfaces = surfaces_of(@tree.points, nearest)
  scan_lines.line_sites(@tree, nearest, surfaces, distance_tolerance).map(each => LineSite {
    site: @sites[each.site],
    flanks: each.flanks.map(flank => @sites[flank]),
    fit: each.fit,
  })
}

// An anchor, and those of its nearest anchors that it has wide links to.
pub data WideNeighbors { anchor: Site, others: List<Site> }

// Returns the neighbors that the chosen anchors have in the thinned cloud. Only the spacing at the
// far end limits these links, so that a dense spot reaches the sparse surface around it.
pub fn Thinned.wide_neighbors(self, is_chosen: [Bool], neighbor_count: Int) -> List<WideNeighbors> {
  Thinned { tree, sites } = self
  width = min(neighbor_count, sites.size - 1)
  chosen = List.filled_by(sites.size, index => index).filter(index => is_chosen[sites[index]])
  parallel.map(chosen, index => {
    var found = List.filled(width, Neighbor { index: 0, distance_squared: 0.0 })
    var beyond = copy found[..spacing_rank(neighbor_count, width)], others = List<Site>()
    tree.find_nearest(index, edit found)
    for neighbor in found {
      tree.find_nearest(neighbor.index, edit beyond)
      if is_within_reach(neighbor.distance_squared, beyond[beyond.size - 1].distance_squared) {
        others.push(sites[neighbor.index])
      }
    }

    WideNeighbors { anchor: sites[index], others }
  })
}

// Thins the crowded sites, and returns each site's anchor. The most crowded go first, since they're
// in the middle of the noise, where the surface is.
fn anchors_of(tree: Tree, nearest: Nearest, is_crowded: [Bool], radius: F64) -> List<Site> {
  var anchor_of = List.filled_by(tree.points.size, site => Site(site))
  var order = anchor_of
    .filter(site => is_crowded[site])
    .map(site => (nearest.spacing_squared[site], Site(tree.sources[site]), site))
  parallel.sort_with(edit order, (a, b) => a < b)

  for (_, _, site) in order {
    if anchor_of[site] != site { continue }

    // The tree is slower, and is only needed if all of the nearest neighbors are within the radius.
    center = tree.points[site]
    row = nearest.rows.chunk(site, nearest.width)
    var near =
      row.filter(other => (tree.points[other] - center).length_squared() <= radius * radius)
    if near.size == row.size {
      near = tree.find_within(center, radius).map(other => Site(other))
    }

    for other in near {
      if anchor_of[other] == other { anchor_of[other] = site }
    }
  }

  anchor_of
}

// Returns a tree of the distinct points, and where each of the given ones is in it. They're sorted
// first, so that the order of the caller's points can't decide any tie in a later stage.
fn without_repeats(points: [Point]) -> (Tree, List<Site>) {
  var entries = List.filled_by(points.size, index => (points[index], index))
  parallel.sort_with(edit entries, ((a, _), (b, _)) => (a.x, a.y, a.z) < (b.x, b.y, b.z))

  var distinct = List<Point>(), distinct_of = List.filled(points.size, Site(0))
  for (point, index) in entries {
    if distinct.last() != point { distinct.push(point) }
    distinct_of[index] = Site(distinct.size - 1)
  }

  tree = Tree(distinct)
  var site_of_distinct = List.filled(distinct.size, Site(0))
  for site, source in tree.sources { site_of_distinct[source] = Site(site) }

  (tree, distinct_of.map(index => site_of_distinct[index]))
}

// A table with a row of `width` places for each site. A row's first `counts[site]` places have
// its nearest neighbors, or after `keep_close`, those that are close enough to be linked to it.
pub type Nearest { width: Size, rows: List<Site>, counts: List<u32>, spacing_squared: List<F64> }

// A site's spacing is the distance to this neighbor, so that one close pair doesn't set it.
fn spacing_rank(neighbor_count: Int, width: Int) -> Int {
  min(max(neighbor_count.ceil_div(4), 4), width)
}

fn is_within_reach(length_squared: F64, spacing_squared: F64) -> Bool {
  length_squared <= spacing_squared * max_link_in_spacings * max_link_in_spacings
}

fn Nearest.new(tree: Tree, neighbor_count: Int) -> Nearest {
  size = tree.points.size
  width = min(neighbor_count, size - 1)
  if width <= 0 {
    return Nearest {
      width: 0,
      rows: [],
      counts: List.filled(size, u32(0)),
      spacing_squared: List.filled(size, F64.infinity()),
    }
  }

  rank = spacing_rank(neighbor_count, width)
  var rows = List.filled(size * width, Site(0)), spacing_squared = List.filled(size, 0.0)
  parallel.each_index(size.ceil_div(batch_size), batch => {
    edit batch_rows = rows.chunk_up_to(batch, batch_size * width)
    var found = List.filled(width, Neighbor { index: 0, distance_squared: 0.0 })
    for i, edit spacing in spacing_squared.chunk_up_to(batch, batch_size) {
      tree.find_nearest(batch * batch_size + i, edit found)
      spacing = found[rank - 1].distance_squared
      for place, neighbor in found { batch_rows[i * width + place] = Site(neighbor.index) }
    }
  })

  Nearest { width, rows, counts: List.filled(size, u32(width)), spacing_squared }
}

// Leaves each site only the neighbors that it has close links to.
fn Nearest.keep_close(edit self, positions: [Point]) {
  width = @width
  if width == 0 { return }

  edit counts = @counts[..]
  edit rows = @rows[..]
  parallel.each_index(positions.size, site => {
    counts[site] =
      keep_within_reach(edit rows.chunk(site, width), site, positions, @spacing_squared)
  })
}

// Moves the neighbors that may be linked to the front of a site's row, and returns their number.
fn keep_within_reach(
  edit row: [Site],
  site: Int,
  positions: [Point],
  spacing_squared: [F64],
) -> u32 {
  var count: u32 = 0
  for place in 0..row.size {
    other = row[place]
    length_squared = (positions[other] - positions[site]).length_squared()
    if is_within_reach(length_squared, min(spacing_squared[site], spacing_squared[other])) {
      row.swap(count, place)
      count += 1
    }
  }

  count
}

// Returns a site's neighbors, nearest first.
pub fn Nearest.of(self, site: Int) -> [Site] { @rows[site * @width..site * @width + @counts[site]] }

pub fn Nearest.spacing_of(self, site: Int) -> F64 { @spacing_squared[site].sqrt() }

fn Nearest.unlinked_of(self, site: Int) -> [Site] {
  @rows[site * @width + @counts[site]..(site + 1) * @width]
}

// Returns each site's own neighbors and the sites that have it for one, as a Cloud stores them.
fn Nearest.links_both_ways(self) -> (List<Int>, List<Site>) {
  size = @counts.size
  one_way = parallel.filled_by(size.ceil_div(batch_size), batch => {
    var pairs = List<(Site, Site)>()
    for site in batch * batch_size..min((batch + 1) * batch_size, size) {
      for other in @of(site) {
        if not @of(other).has(Site(site)) { pairs.push((Site(site), other)) }
      }
    }

    pairs
  })

  var starts = List.filled(size + 1, 0)
  for pairs in one_way {
    for (_, to) in pairs { starts[Int(to) + 1] += 1 }
  }

  for site, count in @counts { starts[site + 1] += starts[site] + count }

  var links = List.filled(starts[size], Site(0))
  var ends = List.filled_by(size, site => starts[site] + @counts[site])
  for site in 0..size { links[starts[site]..ends[site]].copy_from(@of(site)) }
  for pairs in one_way {
    for (from, to) in pairs {
      links[ends[to]] = from
      ends[to] += 1
    }
  }

  (starts, links)
}

// This uses only each site's own nearest neighbors, and not all of its links. A stray point above a
// surface is linked to many sites, and would tilt them all.
fn surfaces_of(positions: [Point], nearest: Nearest) -> List<Surface?> {
  parallel.filled_by(positions.size, site => {
    fit_around(positions, site, nearest.of(site)).map(fit => Surface.of(fit))
  })
}

pub fn fit_around(positions: [Point], site: Int, others: [Site]) -> Fit? {
  moments_around(positions, site, others).fit()
}

pub fn moments_around(positions: [Point], site: Int, others: [Site]) -> Moments {
  around = Moments.of(others, other => positions[other])
  around.joined(Moments.of([site], own => positions[own]))
}
