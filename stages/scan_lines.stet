// Links scan lines that are too far apart for a point's neighbors to leave its own line.
//
// A site's *run* is the stretch of line that it's on. Its *flanks* are the nearest sites on each
// side of that line, which are on the next lines if it's part of a face. README.md has the rule.

part bars, line_groups

import graph { UnionFind }
import parallel
import ../geometry/fitting { Fit, LineFit, Moments }
import ../geometry/kd_tree { Slab, Tree }
import ../geometry/planes { Plane, Point }
import ./clouds { Nearest, Site, Surface }

// Fewer neighbors than this would often be in a row by chance.
pub const short_run = 6

// A run that's off its line by more than the tolerance has to be this many times as long as that.
// Otherwise a narrow strip of an even grid would pass for a line.
const least_length_in_offsets = 8.0

// How far along the line a flank may be, since the next line may miss a point or have fewer.
const max_lead_in_steps = 2.0

// A link to a first flank may be this many times the wider space beside it, so that lines can
// spread out, or one can be missing.
pub const max_link_in_spaces = 2.25

// Lines that are under this many steps apart are joined by close links, which keep a gap of one
// missing line. The limit beside such a space is less, so that line links keep it too.
const least_wide_space_in_steps = 6.0
const max_link_in_narrow_spaces = 1.8

// This goes by the narrower space. A second flank is usually the line after next, and a link to
// that would only make a crease's rim deeper.
const max_second_link_in_spaces = 1.5

// Lines may be twenty steps apart.
const max_flank_in_steps = 20.0 * max_link_in_spaces

// A space only counts if the lines on its two sides are within 30 degrees.
const max_parallel_sine = 0.5

// How far a flank's line may be from a run's plane. Any more, and a region that grew from the run
// might not take that line's points.
const max_bend_in_tolerances = 0.5

// `size` says how many of the site's neighbors are in the run. The moments include the site.
data Run { site: Site, size: Int, direction: Point, step: F64, moments: Moments }

// The flanks on one side. The second is there so that a cable can't hide the next line.
data Side { first: Site? = none, second: Site? = none }

// What a site sees from its line.
data Outlook { run: Run, sides: [Side; 2] }

// Why a site looks for flanks, if it does. In most clouds, few do.
type Stance = in_a_run | on_an_edge | inside

// `index_of` says where each site's outlook is, and `edge_index_of` where its edge and that
// edge's flanks are.
type Lines {
  tree: read Tree,
  positions: [Point],
  nearest: read Nearest,
  distance_tolerance: F64,
  index_of: List<u32?>,
  outlooks: List<Outlook>,
  edge_index_of: List<u32?>,
  edges: List<Run>,
  edge_flanks: List<List<Site>> = [],
}

// A site on a line, the flanks that it's linked to, and the plane that those show.
pub data LineSite { site: Site, flanks: List<Site>, fit: Fit? }

// Returns the sites that have line links, and those whose neighbors are all on their own line, and
// so only show how the noise fell.
pub fn line_sites(
  tree: Tree,
  nearest: Nearest,
  surfaces: [Surface?],
  distance_tolerance: F64,
) -> List<LineSite> {
  stances = parallel.filled_by(tree.points.size, site => {
    stance_at(tree.points, Site(site), nearest.of(site), surfaces[site], distance_tolerance)
  })

  (sites, index_of) = sites_with(stances, :in_a_run)
  (on_edges, edge_index_of) = sites_with(stances, :on_an_edge)

  // Finding the runs again takes less memory than gathering them above.
  outlooks = parallel.map(sites, site => {
    neighbors = nearest.of(site)
    run = run_at(tree.points, site, neighbors, distance_tolerance) else panic("it had a run")
    Outlook { run, sides: sides_of(tree, run, neighbors[..run.size]) }
  })

  edges = parallel.map(on_edges, site => {
    edge_at(tree.points, site, nearest.of(site), surfaces[site]) else panic("it was on an edge")
  })

  var lines = Lines {
    tree,
    positions: tree.points,
    nearest,
    distance_tolerance,
    index_of,
    outlooks,
    edge_index_of,
    edges,
  }

  var found = parallel.map(lines.outlooks, outlook => lines.line_site(outlook))
  lines.edge_flanks = parallel.map(lines.edges, run => if lines.is_backed(run) {
    []
  } else {
    lines.flanks_across_gaps(run)
  })

  found.append(
    parallel.filled_by(lines.edges.size, index => lines.edge_site(index)).filter_map(each => each)
  )
  lines.keep_panes_open(edit found)
  found.retain(
    each => not each.flanks.is_empty()
      or lines.run_of(each.site)?.size == nearest.of(each.site).size
  )
  found
}

fn stance_at(
  positions: [Point],
  site: Site,
  neighbors: [Site],
  surface: Surface?,
  distance_tolerance: F64,
) -> Stance {
  if run_at(positions, site, neighbors, distance_tolerance) is some(run) {
    return if run.is_hemmed_in(positions, neighbors[run.size..]) { :inside } else { :in_a_run }
  }

  if edge_at(positions, site, neighbors, surface) is none { :inside } else { :on_an_edge }
}

// Returns the sites that have a stance, and where each site is among those.
fn sites_with(stances: [Stance], wanted: Stance) -> (List<Site>, List<u32?>) {
  var sites = List<Site>(), index_of = List<u32?>.filled(stances.size, none)
  for site, stance in stances {
    if stance != wanted { continue }
    index_of[site] = u32(sites.size)
    sites.push(Site(site))
  }

  (sites, index_of)
}

fn run_at(positions: [Point], site: Site, neighbors: [Site], distance_tolerance: F64) -> Run? {
  run_with(positions, site, neighbors, distance_tolerance)
    else run_with(positions, site, neighbors.first_items(short_run), distance_tolerance)
}

// Whether a site and some others are enough to make a run, and are in a row.
pub fn are_in_a_row(
  positions: [Point],
  site: Site,
  others: [Site],
  distance_tolerance: F64,
) -> Bool {
  run_with(positions, site, others, distance_tolerance) is not none
}

// Returns the line of some points, however few, if they're in a row.
pub fn row_fit(moments: Moments, distance_tolerance: F64) -> LineFit? {
  fit = try moments.line_fit()
  if fit.offset <= max(distance_tolerance, fit.length / least_length_in_offsets) {
    fit
  } else {
    none
  }
}

fn run_with(positions: [Point], site: Site, others: [Site], distance_tolerance: F64) -> Run? {
  if others.size < short_run { return none }

  moments = clouds.moments_around(positions, site, others)
  fit = try row_fit(moments, distance_tolerance)

  var low = 0.0, high = 0.0
  for other in others {
    along = (positions[other] - positions[site]).dot(fit.direction)
    (low, high) = (min(low, along), max(high, along))
  }

  step = (high - low) / F64(others.size)
  Run { site, size: others.size, direction: fit.direction, step, moments }
}

// Returns an offset as it's seen along the line.
fn Run.across(self, offset: Point) -> Point { offset - @direction * offset.dot(@direction) }

// Whether two offsets are over a step apart, seen along the line.
fn Run.are_apart(self, a: Point, b: Point) -> Bool {
  @across(a - b).length_squared() > @step * @step
}

fn Run.is_parallel_to(self, other: Run) -> Bool {
  other.direction.cross(@direction).length() <= max_parallel_sine
}

// Whether a site's other neighbors are on both sides of its line, so that it needs no more links.
fn Run.is_hemmed_in(self, positions: [Point], others: [Site]) -> Bool {
  ways = others
    .map(other => @across(positions[other] - positions[@site]))
    .filter(way => way.length() > @step)
  ways.any(way => ways.any(other => way.dot(other) < 0.0))
}

// A site that's level with another, and its offset from that one.
data Candidate { site: Site, offset: Point }

fn level_with(tree: Tree, run: Run, members: [Site]) -> List<Candidate> {
  center = tree.points[run.site]
  slab = Slab {
    center,
    radius: max_flank_in_steps * run.step,
    axis: run.direction,
    depth: max_lead_in_steps * run.step,
  }

  tree.find_in(slab).filter_map(other => {
    if other == run.site or members.has(Site(other)) { return none }
    some(Candidate { site: Site(other), offset: tree.points[other] - center })
  })
}

fn sides_of(tree: Tree, run: Run, members: [Site]) -> [Side; 2] {
  level = level_with(tree, run, members)
  toward = run.across(nearest_of(level, _ => true)?.offset else Point.zero())
  [
    run.side_among(level, offset => offset.dot(toward) > 0.0),
    run.side_among(level, offset => offset.dot(toward) <= 0.0),
  ]
}

fn Run.side_among(self, level: [Candidate], is_on_side: fn(Point) -> Bool) -> Side {
  first = nearest_of(level, is_on_side) else return Side {}
  second = nearest_of(level, offset => is_on_side(offset) and @are_apart(offset, first.offset))
  Side { first: first.site, second: second?.site }
}

fn nearest_of(candidates: [Candidate], is_wanted: fn(Point) -> Bool) -> Candidate? {
  var nearest: Candidate? = none, least = F64.infinity()
  for each in candidates {
    if each.offset.length_squared() < least and is_wanted(each.offset) {
      (nearest, least) = (each, each.offset.length_squared())
    }
  }

  nearest
}

// The run of a site that's hemmed in is seldom needed, so it isn't kept.
fn Lines.run_of(self, site: Site) -> Run? {
  if @index_of[site] is some(index) { return @outlooks[index].run }
  run_at(@positions, site, @nearest.of(site), @distance_tolerance)
}

// Returns the moments of a site's run, or else of the site alone.
fn Lines.moments_at(self, site: Site) -> Moments {
  @run_of(site)?.moments else clouds.moments_around(@positions, site, [])
}

// Returns the way from a line to a site. It goes by the means of runs, or noise would now and then
// narrow a gap and widen the space beside it.
fn Run.way_to(self, other: Moments) -> Point { @across(other.mean - @moments.mean) }

// Returns how far it is from a site's line to the next, on the side that's away from another site.
fn Lines.space_behind(self, site: Site, other: Moments) -> F64? {
  Outlook { run, sides } = @outlooks[try @index_of[site]]
  var space: F64? = none
  for side in sides {
    next = @run_of(side.first else continue) else continue
    way = run.way_to(next.moments)
    if run.is_parallel_to(next) and way.dot(run.way_to(other)) < 0.0 {
      space = max(space else 0.0, way.length())
    }
  }

  space
}

fn Lines.is_linked(self, run: Run, flank: Site, is_first: Bool) -> Bool {
  theirs = @moments_at(flank)
  (near, far) = (@space_behind(run.site, theirs), @space_behind(flank, run.moments))
  (one, other) = ((near else far) else return false, (far else near) else return false)
  wider = max(one, other)
  limit = if not is_first {
    max_second_link_in_spaces * min(one, other)
  } else if wider < least_wide_space_in_steps * run.step {
    max_link_in_narrow_spaces * wider
  } else {
    max_link_in_spaces * wider
  }

  run.way_to(theirs).length() <= limit
}

fn Lines.linked_flanks(self, run: Run, side: Side) -> List<Site> {
  var linked = List<Site>()
  if side.first is some(flank) and @is_linked(run, flank, is_first: true) { linked.push(flank) }
  if side.second is some(flank) and @is_linked(run, flank, is_first: false) { linked.push(flank) }
  linked
}

fn Lines.line_site(self, outlook: Outlook) -> LineSite {
  Outlook { run, sides } = outlook
  var left = @linked_flanks(run, sides[0]), right = @linked_flanks(run, sides[1])
  if sides[0].first is some(nearest)
      and (not left.has(nearest) or (sides[1].first is some(first) and not right.has(first))) {
    center = @positions[run.site]
    toward = run.across(@positions[nearest] - center)
    for flank in @flanks_across_gaps(run) {
      edit side = if toward.dot(@positions[flank] - center) > 0.0 { left } else { right }
      side.push_unique(flank)
    }
  }

  fits = left.flat_map(a => right.filter_map(b => @fit_across(run, a, b)))
  flattest = fits.min_by(fit => fit.thickness / fit.width)
  LineSite { site: run.site, flanks: left + right, fit: flattest }
}

// Returns the plane of a run and a flank on each side, if they're in one. Any two parallel lines
// are, such as a cable and the scan line below it, so one side isn't enough.
fn Lines.fit_across(self, run: Run, left: Site, right: Site) -> Fit? {
  (a, b) = (@moments_at(left), @moments_at(right))
  fit = try run.moments.joined(a).joined(b).fit()
  plane = Plane { origin: run.moments.mean, normal: fit.plane.normal }
  bend = max(plane.distance_to(a.mean), plane.distance_to(b.mean))
  if bend <= max_bend_in_tolerances * @distance_tolerance { fit } else { none }
}
