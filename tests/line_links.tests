// The README's definition of a line link, worked out by brute force. A tie may go either way, so
// this finds every link that's possible. With no ties, those are exactly the links.

import ../geometry/fitting { Moments }
import ../geometry/planes { Point }
import ./panes { Known, Line }
import ./scenes { indexes }

// A length that's within this many steps of a limit may be on either side of it.
const rounding = 1e-6

// The points that one may have as neighbors with close links, nearest first. The first few are
// sure, and there's room for `most`. The spacing is the point's own.
pub data Neighbors { possible: List<Int>, sure: Int, most: Int, spacing: F64 }

data Run { members: List<Int>, mean: Point, direction: Point, step: F64 }

// A run that a point may have, and the first and second flanks that may go with it.
// It has none if the point doesn't look for them.
data View { run: Run, firsts: List<Int>, seconds: List<Int>, has_tie: Bool }

// A point that may be among some, or surely is.
data Candidate { index: Int, is_sure: Bool }

// A point has several views or means only if there's a tie.
// `stands` has each run or edge that it may have, and none if it may have neither.
type Scan {
  points: [Point],
  neighbors: [Neighbors],
  views: List<List<View>> = [],
  means: List<List<Point>> = [],
  stands: List<List<Stand?>> = [],
}

data Stand { run: Run, is_edge: Bool = false, is_hemmed_in: Bool = false }

// Returns each point and flank that may be linked.
pub fn possible_line_links(
  points: [Point],
  neighbors: [Neighbors],
  tolerance: F64,
) -> Set<(Int, Int)> {
  var scan = Scan { points, neighbors }
  for a, own in neighbors {
    runs = possible_runs(points, a, own, tolerance)
    scan.views.push(runs.filter_map(run => run).flat_map(run => views_from(points, a, own, run)))
    scan.means.push(runs.map(run => run?.mean else points[a]))
    scan.stands.push(possible_stands(points, a, own, runs))
  }

  var links = Set<(Int, Int)>()
  for a, views in scan.views {
    for view in views {
      for b in view.firsts {
        if scan.may_link(a, view, b, is_first: true) { links.add((a, b)) }
      }

      for b in view.seconds {
        if scan.may_link(a, view, b, is_first: false) { links.add((a, b)) }
      }
    }

    for b in scan.possibly_across_gaps(a) { links.add((a, b)) }
  }

  // A walk may go anywhere, so after any tie it could take a pane for none.
  if scan.stands.any(stands => stands.size > 1) { return links }
  Set.of(panes.without_panes(indexes(0, points.size).map(a => scan.known(a)), links.keys()))
}

fn Scan.known(self, a: Int) -> Known {
  stand = @stands[a][0]
  is_edge = stand?.is_edge else false
  Known {
    at: @points[a],
    spacing: @neighbors[a].spacing,
    neighbors: @neighbors[a].possible,
    line: stand.map(own => Line { direction: own.run.direction, step: own.run.step }),
    run_size: if is_edge { 0 } else { stand?.run.members.size else 0 },
    leads: if is_edge { @possibly_across_gaps(a) } else { @views[a].flat_map(view => view.firsts) },
  }
}

fn possible_runs(points: [Point], a: Int, neighbors: Neighbors, tolerance: F64) -> List<Run?> {
  Neighbors { possible, sure, most, .. } = neighbors
  if min(possible.size, most) < 6 { return [none] }

  all = runs_among(points, a, neighbors, tolerance)
  if not all.has(none) { return all }

  length = (points[possible[5]] - points[a]).length_squared()
  nearest = possible.filter(b => (points[b] - points[a]).length_squared() <= length)
  nearer = nearest.count(b => (points[b] - points[a]).length_squared() < length)
  six = Neighbors {
    ..neighbors,
    possible: nearest,
    sure: if nearest.size == 6 { 6 } else { nearer },
    most: 6,
  }

  var runs = all.filter(run => run is not none) + runs_among(points, a, six, tolerance)
  if sure < 6 { runs.push(none) }
  runs
}

// Tries each choice among the tied neighbors. One that isn't in a row gives none.
fn runs_among(points: [Point], a: Int, neighbors: Neighbors, tolerance: F64) -> List<Run?> {
  Neighbors { possible, sure, most, .. } = neighbors

  // No choice helps if the sure ones are already too far from any line.
  reach = (points[possible[possible.size - 1]] - points[a]).length()
  if Moments.of(possible[..sure] + [a], b => points[b]).fit() is some(fit)
      and F64(sure + 1) * fit.width.powi(2) > F64(most + 1) * (reach / 3.0).powi(2) {
    return [none]
  }

  neighbors.choices()
    .map(chosen => if chosen.size < 6 { none } else { run_of(points, chosen + [a], tolerance) })
}

fn Neighbors.choices(self) -> List<List<Int>> {
  var choices: List<List<Int>> = [copy @possible[..@sure]]
  for tied in @possible[@sure..] {
    choices += choices.filter(chosen => chosen.size < @most).map(chosen => chosen + [tied])
  }

  choices
}

fn run_of(points: [Point], members: List<Int>, tolerance: F64) -> Run? {
  moments = Moments.of(members, member => points[member])
  fit = try moments.line_fit()
  if fit.offset > tolerance and fit.offset > fit.length / 8.0 { return none }

  places =
    members.map(member => (points[member] - moments.mean).dot(fit.direction)).sorted_by(at => at)
  step = (places[places.size - 1] - places[0]) / F64(members.size - 1)
  Run { members, mean: moments.mean, direction: fit.direction, step }
}

// Returns an offset in steps, as it's seen along the line and turned by a right angle.
fn Run.seen(self, offset: Point) -> Point { offset.cross(@direction) / @step }

// Keeps the candidates whose margin isn't plainly negative.
fn narrowed(candidates: [Candidate], margin: fn(Int) -> F64) -> List<Candidate> {
  candidates
    .filter(each => margin(each.index) >= -rounding)
    .map(each => Candidate { ..each, is_sure: each.is_sure and margin(each.index) > rounding })
}

fn possibly_nearest(points: [Point], a: Int, candidates: [Candidate]) -> List<Int> {
  lengths = candidates.map(each => (points[each.index] - points[a]).length_squared())
  var least = F64.infinity()
  for i, each in candidates {
    if each.is_sure { least = min(least, lengths[i]) }
  }

  indexes(0, candidates.size).filter(i => lengths[i] <= least).map(i => candidates[i].index)
}

fn views_from(points: [Point], a: Int, neighbors: Neighbors, run: Run) -> List<View> {
  var views = List<View>()
  if is_hemmed_in(points, a, neighbors.possible, run, rounding) {
    views.push(View { run, firsts: [], seconds: [], has_tie: false })
  }

  if not is_hemmed_in(points, a, neighbors.possible[..neighbors.sure], run, -rounding) {
    views.push(view_from(points, a, run))
  }

  views
}

fn is_hemmed_in(points: [Point], a: Int, neighbors: [Int], run: Run, slack: F64) -> Bool {
  ways = neighbors
    .filter(b => not run.members.has(b))
    .map(b => run.seen(points[b] - points[a]))
    .filter(way => way.length() + slack > 1.0)
  ways.any(one => ways.any(other => one.dot(other) < slack))
}

fn possibly_level(points: [Point], a: Int, run: Run) -> List<Candidate> {
  others = indexes(0, points.size).filter(b => not run.members.has(b))
  narrowed(others.map(index => Candidate { index, is_sure: true }), b => {
    offset = (points[b] - points[a]) / run.step
    min(2.0 - offset.dot(run.direction).abs(), 45.0 - offset.length())
  })
}

fn view_from(points: [Point], a: Int, run: Run) -> View {
  level = possibly_level(points, a, run)
  all_nearest = possibly_nearest(points, a, level)
  var view = View { run, firsts: [], seconds: [], has_tie: all_nearest.size > 1 }
  for nearest in all_nearest {
    for sign in [1.0, -1.0] {
      toward = run.seen(points[nearest] - points[a]) * sign
      side = narrowed(level, b => run.seen(points[b] - points[a]).dot(toward))
      firsts = possibly_nearest(points, a, side)
      if firsts.size > 1 or side.any(each => not each.is_sure) { view.has_tie = true }
      for first in firsts {
        view.firsts.push_unique(first)
        apart = narrowed(side, b => run.seen(points[b] - points[first]).length() - 1.0)
        view.seconds += possibly_nearest(points, a, apart)
      }
    }
  }

  view
}

fn Scan.may_link(self, a: Int, view: View, b: Int, is_first: Bool) -> Bool {
  ours = @spaces_beside(view, b)
  var theirs = @views[b].flat_map(each => @spaces_beside(each, a))
  if @views[b].is_empty() or @means[b].size > 1 { theirs.push(none) }

  limits = ours.flat_map(one => theirs.filter_map(other => {
    spaces = [one, other].filter_map(space => space)
    (narrower, wider) = (try spaces.min(), try spaces.max())
    factor = if wider / view.run.step < 6.0 - rounding { 1.8 } else { 2.25 }
    some(if is_first { factor * wider } else { 1.5 * narrower })
  }))

  @means[b].any(mean => {
    width = view.run.seen(mean - view.run.mean).length()
    limits.any(limit => width <= limit / view.run.step + rounding)
  })
}

// Returns how far a line may be from the next, on the side that's away from a point. That has none
// if there may be no such line.
fn Scan.spaces_beside(self, view: View, away_from: Int) -> List<F64?> {
  own = view.run
  var spaces = List<F64?>()
  for first in view.firsts {
    for next in @views[first].map(theirs => theirs.run) {
      way = own.seen(next.mean - own.mean)
      is_away = @means[away_from].any(mean => own.seen(mean - own.mean).dot(way) < rounding)
      is_parallel = own.direction.cross(next.direction).length() <= 0.5 + rounding
      if is_away and is_parallel { spaces.push(way.length() * own.step) }
    }
  }

  has_tie = view.has_tie or (view.firsts + [away_from]).any(b => @means[b].size > 1)
  if has_tie or spaces.is_empty() { spaces.push(none) }
  spaces
}

fn possible_stands(points: [Point], a: Int, neighbors: Neighbors, runs: [Run?]) -> List<Stand?> {
  var stands = List<Stand?>()
  for run in runs.filter_map(run => run) {
    if is_hemmed_in(points, a, neighbors.possible, run, rounding) {
      stands.push(Stand { run, is_hemmed_in: true })
    }

    if not is_hemmed_in(points, a, neighbors.possible[..neighbors.sure], run, -rounding) {
      stands.push(Stand { run })
    }
  }

  if runs.has(none) { stands += possible_edges(points, a, neighbors) }

  // Neighbors that are equally far away may be just at any limit, so the point counts as a tie.
  lengths = neighbors.possible.map(b => (points[b] - points[a]).length())
  if indexes(0, lengths.size).any(i => i > 0 and lengths[i] <= lengths[i - 1] * (1.0 + 1e-11)) {
    stands.push(none)
  }

  stands
}

fn possible_edges(points: [Point], a: Int, neighbors: Neighbors) -> List<Stand?> {
  Neighbors { possible, sure, most, .. } = neighbors
  if min(possible.size, most) < 6 { return [none] }

  // No choice helps if the sure ones are already too wide.
  reach = (points[possible[possible.size - 1]] - points[a]).length()
  if Moments.of(possible[..sure] + [a], b => points[b]).fit() is some(fit)
      and fit.width * F64(sure).sqrt() > (1.5 + rounding) * reach {
    return [none]
  }

  neighbors.choices().map(chosen => edge_of(points, a, chosen))
}

fn edge_of(points: [Point], a: Int, chosen: [Int]) -> Stand? {
  if chosen.size < 6 { return none }

  moments = Moments.of(chosen + [a], b => points[b])
  fit = try moments.fit()
  step = (try chosen.map(b => (points[b] - points[a]).length()).max()) / F64(chosen.size).sqrt()
  if fit.width > (1.5 + rounding) * step or fit.length <= 1.3.sqrt() * fit.width { return none }

  direction = (try moments.long_axes()).0
  offsets = chosen.map(b => (points[b] - points[a]).dot(direction.cross(fit.plane.normal)) / step)
  if min(try offsets.max(), -(try offsets.min())) > 1.0 + rounding { return none }

  own = indexes(0, chosen.size).filter(i => offsets[i].abs() <= 0.5).map(i => chosen[i])
  mean = Moments.of(own + [a], b => points[b]).mean
  Stand { run: Run { members: [a], mean, direction, step }, is_edge: true }
}

// Returns the points that one may be linked to across a gap between groups. The groups are only
// counted if there's no tie among the points that they depend on.
fn Scan.possibly_across_gaps(self, a: Int) -> List<Int> {
  var found = List<Int>()
  for stand in @stands[a].filter_map(stand => stand).filter(stand => not stand.is_hemmed_in) {
    run = stand.run
    all = possibly_level(@points, a, Run { ..run, members: [a] })
    level = narrowed(all, b => run.seen(@points[b] - @points[a]).length() - 1.0)
    has_tie = @stands[a].size > 1 or all.any(each => @stands[each.index].size > 1)
    is_fully_linked =
      @views[a].all(view => view.firsts.all(b => @may_link(a, view, b, is_first: true)))
    if is_fully_linked and not (stand.is_edge or has_tie) { continue }
    if stand.is_edge and not has_tie and @is_backed(a, run) { continue }

    for nearest in possibly_nearest(@points, a, level) {
      toward = run.seen(@points[nearest] - @points[a])
      sides = [toward, -toward].map(
        way => narrowed(level, b => run.seen(@points[b] - @points[a]).dot(way))
      )
      for i, side in sides {
        for b in possibly_nearest(@points, a, side) {
          if @neighbors[a].possible[..@neighbors[a].sure].has(b) { continue }
          if has_tie or @are_three_groups(a, run, side, sides[1 - i]) { found.push(b) }
        }
      }
    }
  }

  found
}

// With a tie among the neighbors on the way, the point may not be backed.
fn Scan.is_backed(self, a: Int, run: Run) -> Bool {
  mean = Moments.of(@neighbors[a].possible + [a], b => @points[b]).mean
  inward = run.direction.cross(run.seen(mean - @points[a])).normalize_or_zero()
  var at = a
  for _ in 0..5 {
    if @stands[at].size > 1 { return false }
    row = @neighbors[at].possible.filter(
      b => run.step < (@points[b] - @points[at]).dot(inward) <= 2.0 * run.step
    )
    if row.size < 3 { return false }
    at = row[0]
  }

  true
}

// The way to a row is in steps.
data Row { way: Point, is_parallel: Bool }

fn Scan.are_three_groups(self, a: Int, run: Run, ahead: [Candidate], behind: [Candidate]) -> Bool {
  theirs = @rows_among(a, run, ahead)
  ours = [Row { way: Point.zero(), is_parallel: true }] + @rows_among(a, run, behind)
  gap = theirs[0].way
  (near, far) = (leading_groups(ours, -gap), leading_groups(theirs, gap))
  is_blocked = @points.any(point => {
    offset = point - @points[a]
    offset.dot(run.direction).abs() < (4.0 - rounding) * run.step
      and (run.seen(offset) - gap / 2.0).length() < gap.length() / 4.0 - rounding
  })

  near >= 1 and far >= 1 and near + far >= 3 and not is_blocked
}

fn Scan.rows_among(self, a: Int, run: Run, side: [Candidate]) -> List<Row> {
  var firsts = List<Int>()
  for b in side.map(each => each.index).sorted_by(b => (@points[b] - @points[a]).length()) {
    if firsts.all(first => run.seen(@points[b] - @points[first]).length() > 1.0) { firsts.push(b) }
  }

  firsts.map(b => {
    stand = @stands[b][0]
      else return Row { way: run.seen(@points[b] - run.mean), is_parallel: false }
    sine = stand.run.direction.cross(run.direction).length()
    Row { way: run.seen(stand.run.mean - run.mean), is_parallel: sine <= 0.5 }
  })
}

// Returns how many groups there are before the first set of rows that isn't one.
fn leading_groups(rows: [Row], gap: Point) -> Int {
  var sets: List<List<Row>> = [[rows[0]]]
  var last = rows[0]
  for row in rows[1..] {
    space = row.way - last.way
    if space.length() <= 0.5 { continue }
    if space.normalize_or_zero().dot(gap.normalize_or_zero()) <= 0.5 { break }
    if gap.dot(space.normalize_or_zero()) <= 1.7 * space.length() { sets.push([]) }
    sets[sets.size - 1].push(row)
    last = row
  }

  are_groups = sets.map(set => {
    spaces = indexes(1, set.size).map(i => (set[i].way - set[i - 1].way).length())
    is_uneven = (spaces.max() else 0.0) > 1.3 * (spaces.min() else 0.0)
    set.any(row => row.is_parallel)
      and (set.size <= 3 or (set.size <= 5 and is_uneven and spaces.sum() >= 0.6 * gap.length()))
  })

  are_groups.find(false) else sets.size
}
