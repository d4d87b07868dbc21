// Tells a bar or two across an opening from the lines of a face.
//
// Seen along a bar, the sides of its opening look like the next lines. But each has a closely
// measured face behind it, which a walk outward from the link finds. The space beside such a bar is
// a *pane*. README.md has the rule.

part of scan_lines

// Any more may be scan lines.
const max_bars = 2

// This leaves room for a few strays among the bars.
const max_parts_each_way = 8

// Noise seldom puts two points of one row this far apart. A spacing counts for at least the link's
// step, or a lump of repeated readings would pass for a face.
const least_hop_in_spacings = 0.5

// A walk that could drift farther along would follow a slanting line, and take that for a face.
const max_drift_in_spacings = 1.5

// A face of scan lines that turns by over 30 degrees isn't the one that has the opening. The lines
// before it may be a bevel or a stair's tread.
const least_straight_cosine = 0.866

// Links that are this nearly as long as each other cross the same space.
const least_like_ratio = 0.8

// Drops the links across panes. A site then has no plane to go by, unless it's on an edge.
fn Lines.keep_panes_open(self, edit found: [LineSite]) {
  doubts = @links_in_doubt(found)
  if doubts.is_empty() { return }

  spaces = @spaces_along(found, doubts)
  for edit each in found {
    site = each.site
    dropped = (doubts.get(site) else continue).filter(flank => {
      @distance(site, flank) > max_link_in_spaces * spaces[site]
    })

    each.flanks.retain(flank => not dropped.has(flank))
    if not dropped.is_empty() and @index_of[site] is not none { each.fit = none }
  }
}

// Some flanks of each of some sites.
type Doubts = Map<Site, List<Site>>

// Now and then a walk goes astray, and one link would close a whole pane. So the links beside one
// that crosses a pane are in doubt too.
fn Lines.links_in_doubt(self, found: [LineSite]) -> Doubts {
  shortest = parallel.map(found, each => {
    run = @stand_of(each.site) else panic("it looked for flanks")
    across = each.flanks.filter(flank => @crosses_a_pane(run, flank))
    across.map(flank => @distance(each.site, flank)).min()
  })

  if shortest.all(length => length is none) { return Doubts() }

  var pane_at = List.filled(@positions.size, F64.infinity())
  for i, each in found { pane_at[each.site] = shortest[i] else continue }

  doubts = parallel.map(found, each => {
    var pane = pane_at[each.site]
    for other in @nearest.of(each.site) { pane = min(pane, pane_at[other]) }
    (each.site, each.flanks.filter(flank => @distance(each.site, flank) >= least_like_ratio * pane))
  })

  Map.of_pairs(doubts.filter(((_, flanks)) => not flanks.is_empty()))
}

// Returns, for each site in doubt, the longest link that isn't in doubt on its stretch of line or
// at the ends of that. A face's lines look like bars where they pass a dense spot, but not beyond.
fn Lines.spaces_along(self, found: [LineSite], doubts: Doubts) -> Map<Site, F64> {
  var longest = List.filled(@positions.size, 0.0)
  for each in found {
    for flank in each.flanks {
      if doubts.get(each.site) is some(flanks) and flanks.has(flank) { continue }
      longest[each.site] = max(longest[each.site], @distance(each.site, flank))
    }
  }

  var stretches = UnionFind.new(), spaces = Map<Int, F64>()
  for site, _ in doubts {
    for other in @nearest.of(site) {
      if doubts.has(other) { _ = stretches.union(site, other) }
    }
  }

  for site, _ in doubts {
    edit space = spaces.get_or_insert(stretches.find(site), 0.0)
    for other in @nearest.of(site) + [site] { space = max(space, longest[other]) }
  }

  Map.of(doubts.keys(), site => (site, spaces[stretches.find(site)]))
}

fn Lines.distance(self, a: Site, b: Site) -> F64 { (@positions[b] - @positions[a]).length() }

// Returns the offset from one site to another, as it's seen along a line.
fn Lines.offset_across(self, run: Run, from: Site, to: Site) -> Point {
  run.across(@positions[to] - @positions[from])
}

// Whether the walks outward from a link's two ends find a face, and too few bars to be its lines.
fn Lines.crosses_a_pane(self, run: Run, flank: Site) -> Bool {
  gap = @offset_across(run, run.site, flank)
  var bars = 0, has_face = false
  for (start, outward) in [(run.site, -gap), (flank, gap)] {
    var first = start, way = outward
    for _ in 0..max_parts_each_way {
      rows = @rows_from(run, first, way, gap.length())
      bars += Int(@starts_with_a_bar(run, rows))
      if bars > max_bars { return false }

      if rows.are_a_face() {
        onward = @offset_across(run, first, rows.last)
        has_face |= @run_of(rows.last) is none
          or onward.dot(outward) > least_straight_cosine * onward.length() * gap.length()
      }

      first = rows.beyond else break
      way = @offset_across(run, rows.last, first)
    }
  }

  has_face
}

// The rows that a walk passes between two wide spaces. `beyond` is the first after those.
data Rows { count: Int, first: Site, second: Site, last: Site, beyond: Site? = none }

fn Rows.are_a_face(self) -> Bool { @count > large_group }

// A stray is no bar. A line that's near a face still is one, if it's plainly none of its rows.
fn Lines.starts_with_a_bar(self, run: Run, rows: Rows) -> Bool {
  Rows { first, second, last, .. } = rows
  if not rows.are_a_face() { return @nearest.of(first).size >= short_run }

  @bare_outlook(first) is not none
    and 2.0 * @offset_across(run, first, second).length()
      > @offset_across(run, second, last).length()
}

// Returns a site's outlook if all of its neighbors are on its own line.
fn Lines.bare_outlook(self, site: Site) -> read Outlook? {
  outlook = @outlooks[try @index_of[site]]
  if outlook.run.size == @nearest.of(site).size { outlook } else { none }
}

// Walks on from a site that was reached by some way, up to a wide space or until it's a face.
fn Lines.rows_from(self, run: Run, first: Site, way: Point, gap: F64) -> Rows {
  walk = Walk {
    run,
    origin: @positions[first],
    way: way.normalize_or_zero(),
    widest: min(way.length(), gap) / max_link_in_spaces,
    farthest: max(max_flank_in_steps * run.step, max_link_in_spaces * gap),
  }

  var rows = Rows { count: 1, first, second: first, last: first }
  while not rows.are_a_face() and @row_after(walk, rows.last) is some(next) {
    if @offset_across(run, rows.last, next).length() > walk.widest {
      return Rows { ..rows, beyond: next }
    }

    if rows.count == 1 { rows.second = next }
    (rows.count, rows.last) = (rows.count + 1, next)
  }

  rows
}

// A walk from some origin. `way` is a unit vector, `widest` is the longest hop within a face, and
// `farthest` is the longest of any.
data Walk { run: read Run, origin: Point, way: Point, widest: F64, farthest: F64 }

// Whether a point is over some distance from the origin, and under 120 degrees from the way. That
// lets a walk go round an edge.
fn Walk.is_onward(self, point: Point, least: F64) -> Bool {
  offset = @run.across(point - @origin)
  offset.length_squared() > least * least and 2.0 * offset.dot(@way) > -offset.length()
}

// What's known of a site's neighbors and flanks spares nearly every one a search.
fn Lines.row_after(self, walk: Walk, site: Site) -> Site? {
  Walk { run, origin, .. } = walk
  spacing = @nearest.spacing_of(site)
  shortest = least_hop_in_spacings * max(spacing, run.step)
  least = run.across(@positions[site] - origin).length() + shortest
  depth = max_lead_in_steps * run.step
  if not @is_on_a_lone_line(site, walk.widest) {
    drift = max(depth, max_drift_in_spacings * spacing)
    for other in @nearest.of(site) {
      point = @positions[other]
      if walk.is_onward(point, least) and (point - origin).dot(run.direction).abs() <= drift {
        return other
      }
    }
  }

  if @index_of[site] is some(index) {
    for side in @outlooks[index].sides {
      if side.first is some(flank) and walk.is_onward(@positions[flank], least) { return flank }
    }
  } else if @edge_index_of[site] is some(index) {
    for flank in @edge_flanks[index] {
      if walk.is_onward(@positions[flank], least) { return flank }
    }
  }

  slab = Slab { center: @positions[site], radius: walk.farthest, axis: run.direction, depth }
  @tree.find_in(slab)
    .map(other => Site(other))
    .filter(other => walk.is_onward(@positions[other], least) and not @nearest.of(site).has(other))
    .min_by(other => @distance(site, other))
}

// The points along such a line are no rows of a face, even if it runs the way that the walk does.
fn Lines.is_on_a_lone_line(self, site: Site, widest: F64) -> Bool {
  sides = (@bare_outlook(site) else return false).sides
  not sides.any(side => side.first is some(flank) and @distance(site, flank) <= widest)
}
