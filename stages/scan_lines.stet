// Links scan lines that are too far apart for a point's neighbors to leave its own line.
//
// A site's *run* is the stretch of line that it's on. Its *flanks* are the nearest sites on each
// side of that line, which are on the next lines if it's part of a face. README.md has the rule.

import arrays
import parallel
import ../geometry/fitting { Fit, Moments }
import ../geometry/kd_tree { Slab, Tree }
import ../geometry/planes { Plane, Point }
import ./clouds { Nearest, Site, Surface, batch_size }

// Fewer neighbors than this would often be in a row by chance.
const short_run = 6

// A run that's off its line by more than the tolerance has to be this many times as long as that.
// Otherwise a narrow strip of an even grid would pass for a line.
const least_length_in_offsets = 8.0

// How far along the line a flank may be, since the next line may miss a point or have fewer.
const max_lead_in_steps = 2.0

// A link to a first flank may be this many times the wider space beside it, so that lines can
// spread out, or one can be missing.
pub const max_link_in_spaces = 2.25

// This goes by the narrower space. A second flank is usually the line after next, and a link to
// that would only make a crease's rim deeper.
const max_second_link_in_spaces = 1.5

// Lines may be twenty steps apart.
const max_flank_in_steps = 20.0 * max_link_in_spaces

// A space only counts if the lines on its two sides are within 30 degrees.
const max_parallel_sine = 0.5

// How far a flank's line may be from a run's plane. Any more, and a region that grew from the run
// might not take that line's points.
const max_bend_in_tolerances = 0.5

// `size` says how many of the site's neighbors are in the run. The moments include the site.
data Run { site: Site, size: Int, direction: Point, step: F64, moments: Moments }

// The flanks on one side. The second is there so that a cable can't hide the next line.
data Side { first: Site? = none, second: Site? = none }

// The runs in order of their sites, and the two sides of each.
type Lines { positions: [Point], runs: List<Run>, sides: List<[Side; 2]> }

// A site on a line, the flanks that it's linked to, and the surface that those show.
pub data LineSite { site: Site, flanks: List<Site>, surface: Surface? }

// Returns, in order, the sites that have line links, and those whose neighbors are all in their
// run, and so can only show how the noise fell.
pub fn line_sites(tree: Tree, nearest: Nearest, distance_tolerance: F64) -> List<LineSite> {
  size = tree.points.size
  batches = parallel.filled_by(size.ceil_div(batch_size), batch => {
    var found = List<Run>()
    for site in batch * batch_size..min((batch + 1) * batch_size, size) {
      run = run_at(tree.points, Site(site), nearest.of(site), distance_tolerance) else continue
      found.push(run)
    }

    found
  })

  runs = batches.flatten()
  sides = parallel.map(runs, run => sides_of(tree, run, nearest.of(run.site)[..run.size]))
  lines = Lines { positions: tree.points, runs, sides }
  var sites =
    parallel.filled_by(lines.runs.size, index => lines.line_site(index, distance_tolerance))
  sites.retain(
    each => not each.flanks.is_empty()
      or lines.run_of(each.site)?.size == nearest.of(each.site).size
  )
  sites
}

fn run_at(positions: [Point], site: Site, neighbors: [Site], distance_tolerance: F64) -> Run? {
  run_with(positions, site, neighbors, distance_tolerance)
    else run_with(positions, site, neighbors.first_items(short_run), distance_tolerance)
}

// Whether a site and some others are enough to make a run, and are in a row.
pub fn are_in_a_row(
  positions: [Point],
  site: Site,
  others: [Site],
  distance_tolerance: F64,
) -> Bool {
  run_with(positions, site, others, distance_tolerance) is not none
}

fn run_with(positions: [Point], site: Site, others: [Site], distance_tolerance: F64) -> Run? {
  if others.size < short_run { return none }

  moments = clouds.moments_around(positions, site, others)
  fit = try moments.line_fit()
  if fit.offset > max(distance_tolerance, fit.length / least_length_in_offsets) { return none }

  var low = 0.0, high = 0.0
  for other in others {
    along = (positions[other] - positions[site]).dot(fit.direction)
    (low, high) = (min(low, along), max(high, along))
  }

  step = (high - low) / F64(others.size)
  Run { site, size: others.size, direction: fit.direction, step, moments }
}

// Returns an offset as it's seen along the line.
fn Run.across(self, offset: Point) -> Point { offset - @direction * offset.dot(@direction) }

// A site that's level with another, and its offset from that one.
data Candidate { site: Site, offset: Point }

fn sides_of(tree: Tree, run: Run, members: [Site]) -> [Side; 2] {
  center = tree.points[run.site]
  slab = Slab {
    center,
    radius: max_flank_in_steps * run.step,
    axis: run.direction,
    depth: max_lead_in_steps * run.step,
  }

  level = tree.find_in(slab)
    .filter(other => other != run.site and not members.has(Site(other)))
    .map(other => Candidate { site: Site(other), offset: tree.points[other] - center })
  toward = run.across(nearest_of(level, _ => true)?.offset else Point.zero())
  arrays.map([true, false], is_toward => {
    beside = level.filter(each => (each.offset.dot(toward) > 0.0) == is_toward)
    first = nearest_of(beside, _ => true) else return Side {}
    second = nearest_of(beside, each => run.across(each.offset - first.offset).length() > run.step)
    Side { first: first.site, second: second?.site }
  })
}

fn nearest_of(candidates: [Candidate], is_wanted: fn(Candidate) -> Bool) -> Candidate? {
  candidates.filter(is_wanted).min_by(each => each.offset.length_squared())
}

fn Lines.index_of(self, site: Site) -> Int? {
  index = @runs.partition_point(run => run.site < site)
  if @runs.get(index)?.site == site { index } else { none }
}

fn Lines.run_of(self, site: Site) -> Run? { @runs[try @index_of(site)] }

// Returns the moments of a site's run, or else of the site alone.
fn Lines.moments_at(self, site: Site) -> Moments {
  @run_of(site)?.moments else clouds.moments_around(@positions, site, [])
}

// Returns the way from a line to a site. It goes by the means of runs, or noise would now and then
// narrow a gap and widen the space beside it.
fn Lines.way_to(self, run: Run, other: Site) -> Point {
  run.across(@moments_at(other).mean - run.moments.mean)
}

// Returns how far it is from a site's line to the next, on the side that's away from another site.
fn Lines.space_behind(self, site: Site, other: Site) -> F64? {
  index = try @index_of(site)
  run = @runs[index]
  ahead = @way_to(run, other)
  spaces = @sides[index].filter_map(side => {
    next = try @run_of(try side.first)
    way = @way_to(run, next.site)
    is_parallel = next.direction.cross(run.direction).length() <= max_parallel_sine
    if is_parallel and way.dot(ahead) < 0.0 { some(way.length()) } else { none }
  })

  spaces.max()
}

// Returns how wide a link would be, and the spaces beside its two ends.
fn Lines.gap_to(self, run: Run, flank: Site) -> (F64, List<F64>) {
  spaces = [@space_behind(run.site, flank), @space_behind(flank, run.site)]
  (@way_to(run, flank).length(), spaces.filter_map(space => space))
}

fn Lines.linked_flanks(self, run: Run, side: Side) -> List<Site> {
  var linked = List<Site>()
  if side.first is some(flank) {
    (width, spaces) = @gap_to(run, flank)
    if spaces.max() is some(space) and width <= max_link_in_spaces * space { linked.push(flank) }
  }

  if side.second is some(flank) {
    (width, spaces) = @gap_to(run, flank)
    if spaces.min() is some(space) and width <= max_second_link_in_spaces * space {
      linked.push(flank)
    }
  }

  linked
}

fn Lines.line_site(self, index: Int, distance_tolerance: F64) -> LineSite {
  run = @runs[index]
  [left, right] = arrays.map(@sides[index], side => @linked_flanks(run, side))
  fits = left.flat_map(a => right.filter_map(b => @fit_across(run, [a, b], distance_tolerance)))
  flattest = fits.min_by(fit => fit.thickness / fit.width)
  LineSite { site: run.site, flanks: left + right, surface: flattest.map(fit => Surface.of(fit)) }
}

// Returns the plane of a run and a flank on each side, if they're in one. Any two parallel lines
// are, such as a cable and the scan line below it, so one side isn't enough.
fn Lines.fit_across(self, run: Run, flanks: [Site], distance_tolerance: F64) -> Fit? {
  var moments = run.moments
  for flank in flanks { moments = moments.joined(@moments_at(flank)) }

  fit = try moments.fit()
  plane = Plane { origin: run.moments.mean, normal: fit.plane.normal }
  is_flat = flanks.all(flank => {
    plane.distance_to(@moments_at(flank).mean) <= max_bend_in_tolerances * distance_tolerance
  })

  if is_flat { fit } else { none }
}
