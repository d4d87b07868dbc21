// Links scan lines that come in groups, as they do where several scans are put together.
//
// The gap between two groups can be any number of times the space inside one. It's ordinary all the
// same if there's another like it beyond one of them. README.md has the rule.

part of scan_lines

// In the half of a neighborhood that's left at an edge, the points are about a step to each side of
// their mean. This spares most other sites the cost of finding their axes.
const max_edge_width_in_steps = 1.5

// A space parts two groups if the gap is at most this many times as wide. Two scans need 1.5, and
// at 2 the gap of one missing line would be closed.
const max_gap_in_partings = 1.7

// Any three lines are a group. More are only one if they're uneven and spread over most of a gap's
// width, as those between two of the finest scan's are. Otherwise they're a slat.
const small_group = 3
const large_group = 5
const least_uneven_ratio = 1.3
const least_spread_in_gaps = 0.6

// Rows that are up to this far apart are closer than any gap could part.
const max_solid_space_in_steps = 2.0

// Fewer could be a line that crosses the edge's own.
const least_points_in_a_row = 3

// Lines that end near a site are level with it or not by chance, so a gap has to be empty for
// farther along than that.
const clear_lead_in_steps = 2.0 * max_lead_in_steps

// Lines that are each other's neighbors have no runs. Returns what stands in for one on their outer
// side, where a site's neighbors stop within a step of it.
fn edge_at(positions: [Point], site: Site, neighbors: [Site], surface: Surface?) -> Run? {
  if neighbors.size < short_run { return none }

  center = positions[site]
  step = (positions[neighbors[neighbors.size - 1]] - center).length() / F64(neighbors.size).sqrt()
  if (try surface).width > max_edge_width_in_steps * step { return none }

  (direction, across) = try clouds.moments_around(positions, site, neighbors).long_axes()
  is_inside = [across, -across].all(way => {
    neighbors.any(other => (positions[other] - center).dot(way) > step)
  })

  if is_inside { return none }

  own = neighbors.filter(other => 2.0 * (positions[other] - center).dot(across).abs() <= step)
  Run { site, size: 0, direction, step, moments: clouds.moments_around(positions, site, own) }
}

// A site on an edge keeps the plane of its neighbors, since those are on several lines.
fn Lines.edge_site(self, index: Int) -> LineSite? {
  (run, flanks) = (@edges[index], @edge_flanks[index])
  if flanks.is_empty() { return none }

  fit = clouds.fit_around(@positions, run.site, @nearest.of(run.site))
  LineSite { site: run.site, flanks, fit }
}

// Whether an edge has more close rows behind it than any group. Most do, and are spared a search.
fn Lines.is_backed(self, run: Run) -> Bool {
  mean = clouds.moments_around(@positions, run.site, @nearest.of(run.site)).mean
  inward = run.across(mean - @positions[run.site]).normalize_or_zero() / run.step
  var site = run.site
  for _ in 0..large_group {
    from = @positions[site]
    row = @nearest.of(site).filter(other => {
      1.0 < (@positions[other] - from).dot(inward) <= max_solid_space_in_steps
    })

    if row.size < least_points_in_a_row { return false }
    site = row[0]
  }

  true
}

// Returns the nearest site on each side, if the gap to it is one of two between three groups.
fn Lines.flanks_across_gaps(self, run: Run) -> List<Site> {
  var level = level_with(@tree, run, [])
  level.retain(each => run.are_apart(each.offset, Point.zero()))
  toward = run.across(nearest_of(level, _ => true)?.offset else return [])
  [true, false].filter_map(side => {
    flank = (try nearest_of(level, offset => is_toward(offset, toward) == side)).site
    if @nearest.of(run.site).has(flank) { return none }

    gap = @row_at(run, flank).way
    own = Row { way: Point.zero(), is_parallel: true }
    behind =
      @groups_among(run, [own], level.filter(each => is_toward(each.offset, toward) != side), -gap)
    if behind == 0 { return none }

    ahead =
      @groups_among(run, [], level.filter(each => is_toward(each.offset, toward) == side), gap)
    if behind + ahead >= 3 and @is_clear(run, gap) { flank } else { none }
  })
}

fn is_toward(offset: Point, way: Point) -> Bool { offset.dot(way) > 0.0 }

// Whether the middle half of a gap is empty.
fn Lines.is_clear(self, run: Run, gap: Point) -> Bool {
  center = @positions[run.site] + gap / 2.0
  (width, depth) = (gap.length() / 4.0, clear_lead_in_steps * run.step)
  @tree.find_in(Slab { center, radius: width + depth, axis: run.direction, depth })
    .all(other => run.across(@positions[other] - center).length() >= width)
}

// A line that's level with a site, and the way there.
data Row { way: Point, is_parallel: Bool }

// Returns a site's run, or what stands in for one on an edge.
fn Lines.stand_of(self, site: Site) -> Run? {
  @edge_index_of[site].map(index => @edges[index]) else @run_of(site)
}

fn Lines.row_at(self, run: Run, site: Site) -> Row {
  theirs = @stand_of(site)
  Row {
    way: run.across((theirs?.moments.mean else @positions[site]) - run.moments.mean),
    is_parallel: theirs is some(known) and run.is_parallel_to(known),
  }
}

// Counts the groups on one side of a gap, up to two. `rows` has any that the first starts with.
fn Lines.groups_among(
  self,
  run: Run,
  take rows: List<Row>,
  take side: List<Candidate>,
  gap: Point,
) -> Int {
  var count = 0
  while rows.size <= large_group and nearest_of(side, _ => true) is some(next) {
    row = @row_at(run, next.site)
    side.retain(each => run.are_apart(each.offset, next.offset))
    if rows.last() is some(last) {
      // Noise can put two points of one line over a step apart, but not the means of their runs.
      space = row.way - last.way
      if space.length() <= run.step / 2.0 { continue }

      // Lines that turn away by 60 degrees are on the next face.
      if 2.0 * space.dot(gap) <= space.length() * gap.length() { break }

      // A gap that goes round an edge only counts for its length on this face.
      if max_gap_in_partings * space.length_squared() >= space.dot(gap) {
        if count == 1 or not is_group(rows, gap) { break }
        count += 1
        rows.clear()
      }
    }

    rows.push(row)
  }

  count + Int(is_group(rows, gap))
}

fn is_group(rows: [Row], gap: Point) -> Bool {
  if rows.size > large_group or not rows.any(row => row.is_parallel) { return false }
  if rows.size <= small_group { return true }

  spaces = List.filled_by(rows.size - 1, i => (rows[i + 1].way - rows[i].way).length())
  spaces.any(one => spaces.any(other => one > least_uneven_ratio * other))
    and spaces.sum() >= least_spread_in_gaps * gap.length()
}
