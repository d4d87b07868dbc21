// Replaces a traced ring's many short sides with a few long ones.
//
// A side may cut a little way inside the outermost members, or span the dents between them. It goes
// by the Douglas-Peucker method, and then drops the vertices that turn out not to be needed.

import ../geometry/planes { Spot }
import ../geometry/shapes { Ring, Segment, signed_area }
import ./empty_places { Post }
import ./layouts { plainly_more }

// These are shares of the radius of a post's oval, measured square to the side. Among points at
// random, the dents along a straight edge are about an eighth of it deep on average.
const max_cut_in_ovals = 0.15
const max_dent_in_ovals = 1.25
const max_mean_dent_in_ovals = 0.25

// Nor may the dents add up to more than this share of a ring's area, or a small one would lose its
// shape.
const max_dented_share = 0.12

// How much more than the mean allows a side may span along any stretch, in squares of that radius.
const max_excess_in_ovals = 1.0

// How far two sides may be drawn out to meet, beyond a short one between them, if they turn by
// about 60 degrees or more. Any that turn less may be on a curve, and only go as far as a cut does.
const max_extension_in_ovals = 0.6
const max_sharp_cosine = 0.55

// How far a side may be from a seam that it runs along, as a share of the margin.
const max_off_seam_in_margins = 0.01

// Enough tries for a line to settle on the posts that it touches.
const tangent_rounds = 3

// Always splitting a long stretch near one end, as a comb's edge would be, takes quadratic time.
const long_stretch = 1000

// `margin` is how far outside a side any member may be.
pub data Limits { margin: F64, slack: F64 }

// A vertex of the straightened ring, which stands for a post but needn't be just where that is.
data Key { post: Int, spot: Spot }

pub type Tracing { posts: List<Post>, limits: Limits, max_mean_dent: F64, keys: List<Key> }

pub fn Tracing.new(take posts: List<Post>, limits: Limits) -> Tracing {
  spots = posts.map(post => post.spot)
  perimeter =
    List.filled_by(spots.size, i => (spots[(i + 1) % spots.size] - spots[i]).length()).sum()
  max_mean_dent = max_dented_share * signed_area(spots).abs() / perimeter

  var tracing = Tracing { posts, limits, max_mean_dent, keys: [] }
  first = tracing.first_keys()
  for i, key in first {
    tracing.keys += tracing.keys_from(key, first[(i + 1) % first.size])
  }

  tracing.drop_spare_keys()
  tracing.deepen_inside_corners()
  tracing.drop_spare_keys()
  tracing
}

pub fn Tracing.ring(self) -> Ring { @keys.map(key => key.spot) }

// Returns which of the patch's corners are vertices of the ring.
pub fn Tracing.corners(self) -> List<Int> { @keys.filter_map(key => @posts[key.post].corner) }

// Whether both ends of a side are on seams.
pub fn Tracing.is_seam(self, side: Int) -> Bool {
  @is_on_seam(@keys[side]) and @is_on_seam(@keys[(side + 1) % @keys.size])
}

// Brings some sides back toward the ring that was traced, with `spread` more before and after each,
// and returns whether any could be. A side's ends go back to their posts if they were moved.
// Otherwise it's split in two, or if it stands for no other posts, its ends leave their seams.
pub fn Tracing.loosen(edit self, blamed: [Int], spread: Int) -> Bool {
  var sides = Set<Int>()
  for side in blamed {
    for near in side - spread..=side + spread { sides.add(near.floor_mod(@keys.size)) }
  }

  var ends = copy @keys
  for side in sides {
    pair = [side, (side + 1) % @keys.size]
    is_bare = @posts_between(@keys[pair[0]], @keys[pair[1]]) == 0
      and pair.all(end => @keys[end] == @key_at(@keys[end].post))
    for end in pair {
      post = @keys[end].post
      if is_bare {
        @posts[post] = Post { ..@posts[post], goal: none, corner: none }
      }

      ends[end] = @key_at(post)
    }
  }

  var keys = List<Key>()
  for side, key in ends {
    after = (side + 1) % ends.size
    count = @posts_between(key, ends[after])
    if (key, ends[after]) != (@keys[side], @keys[after]) {
      keys += @keys_from(key, ends[after])
    } else if sides.has(side) and count > 0 {
      middle = @key_at(key.post + (count + 1) / 2)
      keys += @keys_from(key, middle) + @keys_from(middle, ends[after])
    } else {
      keys.push(key)
    }
  }

  replace(edit @keys, keys) != @keys
}

fn Tracing.key_at(self, post: Int) -> Key {
  Key { post: post % @posts.size, spot: aim_of(@posts[post % @posts.size]) }
}

fn aim_of(post: Post) -> Spot { post.goal else post.spot }
fn Tracing.is_corner(self, key: Key) -> Bool { @posts[key.post].corner is not none }
fn Tracing.is_on_seam(self, key: Key) -> Bool { @posts[key.post].goal is not none }

fn Tracing.posts_between(self, from: Key, to: Key) -> Int {
  (to.post - from.post - 1).floor_mod(@posts.size)
}

// Returns the corners in order, with three posts that are far apart if there are fewer than that.
fn Tracing.first_keys(self) -> List<Key> {
  var keys = List.filled_by(@posts.size, post => @key_at(post)).filter(key => @is_corner(key))
  if keys.size >= 3 { return keys }

  a = @farthest(spot => spot.length())
  b = @farthest(spot => (spot - a.spot).length())
  keys += [a, b, @farthest(spot => Segment { start: a.spot, end: b.spot }.distance_to(spot))]
  keys.sort_by(key => key.post)
  keys.dedup()
  keys
}

fn Tracing.farthest(self, distance_to: fn(Spot) -> F64) -> Key {
  var farthest = 0, most = 0.0
  for i, post in @posts {
    if distance_to(post.spot) > most * plainly_more {
      (farthest, most) = (i, distance_to(post.spot))
    }
  }

  @key_at(farthest)
}

// Returns a key, and those that are needed between it and another.
fn Tracing.keys_from(self, from: Key, to: Key) -> List<Key> {
  var keys: List<Key> = [from], ahead: List<Key> = [to]
  while ahead.last() is some(next) {
    if @worst_post(keys[keys.size - 1], next) is some(post) {
      ahead.push(@key_at(post))
    } else {
      keys.push(next)
      _ = ahead.pop()
    }
  }

  keys.truncate(keys.size - 1)
  keys
}

// Returns the post to split a side at, or none if it fits all the posts that it stands for.
fn Tracing.worst_post(self, from: Key, to: Key) -> Int? {
  count = @posts_between(from, to)
  if count == 0 { return none }

  side = Segment { start: from.spot, end: to.spot }
  way = side.way()
  skipped = if count > long_stretch { count / 8 } else { 0 }
  var worst = from.post + 1 + skipped, most = (false, 0.0), fits = true
  var last = side.start, excess = 0.0, run = 0.0
  for step in 1..=count + 1 {
    post = @posts[(from.post + step) % @posts.size]
    spot = if step > count { side.end } else { aim_of(post) }
    depth = way.cross(last.mix(spot, 0.5) - side.start)
    radius = post.oval.radius_across(way)
    allowed = min(max_mean_dent_in_ovals * radius, @max_mean_dent)
    gained = (depth - allowed) * way.dot(spot - last)
    (last, excess, run) = (spot, excess + gained, max(run + gained, 0.0))

    // A short side may span just one dent, so it's allowed for as if it were an oval longer.
    if step == 1 {
      excess -= allowed * 2.0 * post.oval.radius_across(way.perpendicular())
    }

    if run > max_excess_in_ovals * radius * radius { fits = false }
    if step > count { break }

    (is_off, distance) = (not @is_near(post, side), side.distance_to(spot))
    if is_off { fits = false }
    if skipped < step <= count - skipped and (is_off, distance) > (most.0, most.1 * plainly_more) {
      (worst, most) = (from.post + step, (is_off, distance))
    }
  }

  if fits and excess <= 0.0 { none } else { worst }
}

fn Tracing.is_near(self, post: Post, side: Segment) -> Bool {
  if post.goal is some(goal) {
    if side.turn_to(post.vertex_spot) <= 0.0
        and side.distance_to(post.vertex_spot) > @limits.margin {
      return false
    }

    // Noise mixes up the order of the posts around a seam's end.
    blur = min(@limits.margin, post.oval.length)
    return side.distance_to(goal) <= max_off_seam_in_margins * blur + @limits.slack
      or min((goal - side.start).length(), (goal - side.end).length()) <= blur
  }

  radius = post.oval.radius_across(side.way())
  limit = if side.turn_to(post.spot) > 0.0 {
    max_dent_in_ovals * radius
  } else {
    min(max_cut_in_ovals * radius, @limits.margin)
  }

  side.distance_to(post.spot) <= limit
}

// Goes round the ring until a whole lap finds nothing to drop. Sides are only drawn out to meet
// once they're as long as they can be.
fn Tracing.drop_spare_keys(edit self) {
  var keys = Deque<Key>()
  for key in @keys { keys.push_back(key) }
  for may_extend in [false, true] {
    var idle = 0
    while keys.size > 3 and idle < keys.size {
      (a, b, c, d) = (keys[0], keys[1], keys[2], keys[3])
      for _ in 0..3 { _ = keys.pop_front() }
      is_spare = not (@is_corner(b) or @is_corner(c))
      if not @is_corner(b) and @fits(a, c) {
        idle = 0
        keys.push_front(c)
      } else if is_spare and keys.size >= 2 and @fits(a, d) {
        idle = 0
      } else if is_spare and may_extend and @meeting(a, b, c, d) is some(key) {
        idle = 0
        keys.push_front(key)
      } else {
        idle += 1
        keys.push_front(c)
        keys.push_front(b)
      }

      keys.push_back(a)
    }
  }

  @keys = keys.map(key => key).sorted_by(key => key.post)
}

// Returns a key that can stand for b and c, where the sides before and after them meet.
fn Tracing.meeting(self, a: Key, b: Key, c: Key, d: Key) -> Key? {
  (before, after) = (Segment { start: a.spot, end: b.spot }, Segment { start: c.spot, end: d.spot })
  short = Segment { start: b.spot, end: c.spot }
  if short.length() * plainly_more > min(before.length(), after.length()) { return none }

  spot = crossing(before, after)
  radius = @posts[b.post].oval.radius_across(short.way())
  is_sharp = before.way().dot(after.way()) <= max_sharp_cosine
  limit = if is_sharp { max_extension_in_ovals } else { max_cut_in_ovals }
  if not short.distance_to(spot) <= limit * radius { return none }

  between = List.filled_by(@posts_between(b, c) + 2, step => @key_at(b.post + step))
  nearest = try between.min_by(each => (each.spot - spot).length())
  @key_between(a, nearest.post, spot, d)
}

// A traced ring cuts across an inside corner, so a key there is often some way along one side, and
// skews the other. This moves it to where the posts on both sides lead.
fn Tracing.deepen_inside_corners(edit self) {
  for i in 0..@keys.size {
    (a, b, c) = (@keys[(i - 1).floor_mod(@keys.size)], @keys[i], @keys[(i + 1) % @keys.size])
    if @is_on_seam(b) or Segment { start: a.spot, end: b.spot }.turn_to(c.spot) >= 0.0 { continue }

    (before, after) = (@line_along(a, b), @line_along(b, c))
    spot = crossing(before, after)
    if @posts[b.post].oval.has(spot - b.spot) { @keys[i] = @key_between(a, b.post, spot, c) else b }
  }
}

// Returns a line that just clears the posts between two keys, and touches each half of them. Those
// that are near either key may be cutting a corner, and don't count.
fn Tracing.line_along(self, from: Key, to: Key) -> Segment {
  spots = List
    .filled_by(@posts_between(from, to), step => @posts[(from.post + 1 + step) % @posts.size])
    .filter(post => [from, to].all(key => not post.oval.has((aim_of(post) - key.spot) * 1.5)))
    .map(post => aim_of(post))

  var line = Segment { start: from.spot, end: to.spot }
  for _ in 0..tangent_rounds {
    line = Segment {
      start: spots[..spots.size / 2].min_by(spot => line.turn_to(spot)) else break,
      end: spots[spots.size / 2..].min_by(spot => line.turn_to(spot)) else break,
    }
  }

  line
}

// Returns a key at a spot near a post, if the sides to and from it fit. The post may suit either.
fn Tracing.key_between(self, before: Key, post: Int, spot: Spot, after: Key) -> Key? {
  for key in [Key { post, spot }, Key { post: (post - 1).floor_mod(@posts.size), spot }] {
    if key.post != before.post and @fits(before, key) and @fits(key, after) { return key }
  }

  none
}

// A side also stands for the post of the key that it ends at, which may have been moved away.
fn Tracing.fits(self, from: Key, to: Key) -> Bool {
  @worst_post(from, to) is none
    and (@is_corner(to) or @is_near(@posts[to.post], Segment { start: from.spot, end: to.spot }))
}

// Returns where two segments' lines cross, which isn't finite if they're parallel.
fn crossing(a: Segment, b: Segment) -> Spot {
  a.end + a.way() * ((b.start - a.end).cross(b.way()) / a.way().cross(b.way()))
}
