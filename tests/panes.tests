// The README's rules for dropping the line links that cross panes, worked out by brute force on a
// cloud that has no ties.

import ../geometry/planes { Point }
import ./scenes { indexes }

pub data Line { direction: Point, step: F64 }

// What the earlier rules say of a point. `line` is that of its run or its edge, and `leads` has its
// first flanks, or the rows that an edge point is linked to.
pub data Known {
  at: Point,
  spacing: F64,
  neighbors: List<Int>,
  line: Line?,
  run_size: Int,
  leads: List<Int>,
}

pub type Link = (Int, Int)

// Returns the links that are kept. Each goes from the point that found it.
pub fn without_panes(cloud: [Known], links: [Link]) -> List<Link> {
  panes = links.filter(link => crosses_a_pane(cloud, link))
  doubts = links.filter(link => panes.any(pane => {
    is_at_or_beside(cloud, link.0, pane.0) and length(cloud, link) >= 0.8 * length(cloud, pane)
  }))

  sure = links.filter(link => not doubts.has(link))
  starts = Set.of(doubts.map(link => link.0)).keys()
  links.filter(link => {
    if not doubts.has(link) { return true }
    stretch = stretch_from(cloud, link.0, starts)
    sure.any(other => {
      length(cloud, link) <= 2.25 * length(cloud, other)
        and stretch.any(a => is_at_or_beside(cloud, a, other.0))
    })
  })
}

fn length(cloud: [Known], link: Link) -> F64 { (cloud[link.1].at - cloud[link.0].at).length() }

fn is_at_or_beside(cloud: [Known], a: Int, b: Int) -> Bool { a == b or cloud[a].neighbors.has(b) }

fn stretch_from(cloud: [Known], start: Int, among: [Int]) -> List<Int> {
  var stretch: List<Int> = [start], at = 0
  while at < stretch.size {
    a = copy stretch[at]
    for b in among {
      if cloud[a].neighbors.has(b) or cloud[b].neighbors.has(a) { stretch.push_unique(b) }
    }

    at += 1
  }

  stretch
}

// The cloud as it's seen along a link's line, and how long the link is then.
type View { cloud: [Known], line: Line, gap: F64 }

fn View.way(self, a: Int, b: Int) -> Point { (@cloud[b].at - @cloud[a].at).cross(@line.direction) }

fn View.lead(self, a: Int, b: Int) -> F64 {
  (@cloud[b].at - @cloud[a].at).dot(@line.direction).abs()
}

fn degrees_between(a: Point, b: Point) -> F64 { a.cross(b).length().atan2(a.dot(b)).to_degrees() }

fn crosses_a_pane(cloud: [Known], link: Link) -> Bool {
  line = cloud[link.0].line else panic("it has flanks")
  view = View {
    cloud,
    line,
    gap: (cloud[link.1].at - cloud[link.0].at).cross(line.direction).length(),
  }

  var bars = 0, faces = 0
  for (from, to) in [link, (link.1, link.0)] {
    for rows in view.parts_beyond(from, to) {
      bars += Int(view.is_a_bar(rows))
      if rows.size < 6 { continue }
      turn = degrees_between(view.way(from, to), view.way(rows[0], rows[5]))
      faces += Int(cloud[rows[5]].run_size == 0 or turn < 30.0)
    }
  }

  faces > 0 and bars <= 2
}

fn View.is_a_bar(self, rows: [Int]) -> Bool {
  first = @cloud[rows[0]]
  if rows.size < 6 { return first.neighbors.size >= 6 }
  first.is_bare() and @way(rows[0], rows[1]).length() > @way(rows[1], rows[5]).length() / 2.0
}

fn Known.is_bare(self) -> Bool { @run_size == @neighbors.size + 1 }

fn View.parts_beyond(self, from: Int, to: Int) -> List<List<Int>> {
  var parts: List<List<Int>> = [[to]], way = @way(from, to)
  loop {
    rows = copy parts[parts.size - 1]
    if rows.size == 6 { return parts }
    limit = min(way.length(), @gap) / 2.25
    next = @hop(rows, way, limit) else return parts
    hop = @way(rows[rows.size - 1], next)
    if hop.length() <= limit {
      parts[parts.size - 1].push(next)
    } else if parts.size == 8 {
      return parts
    } else {
      parts.push([next])
      way = hop
    }
  }
}

fn View.hop(self, rows: [Int], way: Point, limit: F64) -> Int? {
  (first, last) = (rows[0], rows[rows.size - 1])
  here = @cloud[last]
  is_lone = here.is_bare() and here.leads.all(b => length(@cloud, (last, b)) > limit)
  near = here.neighbors.filter(b => {
    not is_lone and @lead(first, b) <= max(2.0 * @line.step, 1.5 * here.spacing)
  })

  others = indexes(0, @cloud.size).filter(b => {
    not here.neighbors.has(b)
      and @lead(last, b) <= 2.0 * @line.step
      and length(@cloud, (last, b)) <= max(45.0 * @line.step, 2.25 * @gap)
  })

  nearest = [near[..], here.leads[..], others[..]].filter_map(choices => {
    onward = choices.filter(b => {
      @way(first, b).length() - @way(first, last).length() > max(here.spacing, @line.step) / 2.0
        and degrees_between(@way(first, b), way) < 120.0
    })

    onward.min_by(b => length(@cloud, (last, b)))
  })

  nearest.first()
}
