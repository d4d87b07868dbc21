// Replaces a traced ring's many short sides with a few long ones.
//
// A side may cut a little way inside the outermost members, or span the dents between them. It goes
// by the Douglas-Peucker method, and then drops the vertices that turn out not to be needed.

import arrays
import ../geometry/planes { Spot }
import ../geometry/shapes { Ring, Segment, signed_area }
import ./empty_places { Post }
import ./layouts { plainly_more }

// These are shares of the radius of a post's oval, measured square to the side. Among points at
// random, the dents along a straight edge are about an eighth of it deep on average.
const max_cut_in_ovals = 0.15
const max_dent_in_ovals = 1.25
const max_mean_dent_in_ovals = 0.25

// Nor may the dents add up to more than this share of a ring's area, or a small one would lose its
// shape.
const max_dented_share = 0.12

// How much more than the mean allows a side may span along any stretch, in squares of that radius.
const max_excess_in_ovals = 1.0

// How far two sides may be drawn out to meet, beyond a short one between them.
const max_extension_in_ovals = 0.6

// How far a side may be from a seam that it runs along, as a share of the margin.
const max_off_seam_in_margins = 0.01

// Always splitting a long stretch near one end, as a comb's edge would be, takes quadratic time.
const long_stretch = 1000

// `margin` is how far outside a side any member may be.
pub data Limits { margin: F64, slack: F64 }

// A vertex of the straightened ring, which stands for a post but needn't be just where that is.
data Key { post: Int, spot: Spot }

pub type Tracing { posts: List<Post>, limits: Limits, max_mean_dent: F64, keys: List<Key> }

pub fn Tracing.new(take posts: List<Post>, limits: Limits) -> Tracing {
  spots = posts.map(post => post.spot)
  perimeter =
    List.filled_by(spots.size, i => (spots[(i + 1) % spots.size] - spots[i]).length()).sum()
  max_mean_dent = max_dented_share * signed_area(spots).abs() / perimeter

  var tracing = Tracing { posts, limits, max_mean_dent, keys: [] }
  first = tracing.first_keys()
  for i, key in first {
    tracing.keys += tracing.keys_from(key, first[(i + 1) % first.size])
  }

  tracing.drop_spare_keys()
  tracing.deepen_inside_corners()
  tracing
}

pub fn Tracing.ring(self) -> Ring { @keys.map(key => key.spot) }

// Returns which of the patch's corners are vertices of the ring.
pub fn Tracing.corners(self) -> List<Int> { @keys.filter_map(key => @posts[key.post].corner) }

// Whether both ends of a side are on seams.
pub fn Tracing.is_seam(self, side: Int) -> Bool {
  @is_on_seam(@keys[side]) and @is_on_seam(@keys[(side + 1) % @keys.size])
}

// Brings some sides back toward the ring that was traced, with `spread` more before and after each,
// and returns whether any could be. Each is split in two, or if it stands for no other posts, its
// ends go back to where they were traced.
pub fn Tracing.loosen(edit self, blamed: [Int], spread: Int) -> Bool {
  var sides = Set<Int>()
  for side in blamed {
    for near in side - spread..=side + spread { sides.add(near.floor_mod(@keys.size)) }
  }

  before = copy @keys
  for side in sides {
    ends = [side, (side + 1) % @keys.size]
    if @posts_between(@keys[ends[0]], @keys[ends[1]]) > 0 { continue }
    for end in ends {
      post = @keys[end].post
      @posts[post] = Post { ..@posts[post], goal: none, corner: none }
      @keys[end] = @key_at(post)
    }
  }

  var keys = List<Key>()
  for side, key in @keys {
    next = @keys[(side + 1) % @keys.size]
    count = @posts_between(key, next)
    if sides.has(side) and count > 0 {
      middle = @key_at(key.post + (count + 1) / 2)
      keys += @keys_from(key, middle) + @keys_from(middle, next)
    } else {
      keys.push(key)
    }
  }

  @keys = keys
  @keys != before
}

fn Tracing.key_at(self, post: Int) -> Key {
  Key { post: post % @posts.size, spot: aim_of(@posts[post % @posts.size]) }
}

fn aim_of(post: Post) -> Spot { post.goal else post.spot }
fn Tracing.is_corner(self, key: Key) -> Bool { @posts[key.post].corner is not none }
fn Tracing.is_on_seam(self, key: Key) -> Bool { @posts[key.post].goal is not none }

fn Tracing.posts_between(self, from: Key, to: Key) -> Int {
  (to.post - from.post - 1).floor_mod(@posts.size)
}

// Returns the corners in order, with three posts that are far apart if there are fewer than that.
fn Tracing.first_keys(self) -> List<Key> {
  var keys = List.filled_by(@posts.size, post => @key_at(post)).filter(key => @is_corner(key))
  if keys.size >= 3 { return keys }

  a = @farthest(spot => spot.length())
  b = @farthest(spot => (spot - a.spot).length())
  keys += [a, b, @farthest(spot => Segment { start: a.spot, end: b.spot }.distance_to(spot))]
  keys.sort_by(key => key.post)
  keys.dedup()
  keys
}

fn Tracing.farthest(self, distance_to: fn(Spot) -> F64) -> Key {
  var farthest = 0, most = 0.0
  for i, post in @posts {
    if distance_to(post.spot) > most * plainly_more {
      (farthest, most) = (i, distance_to(post.spot))
    }
  }

  @key_at(farthest)
}

// Returns a key, and those that are needed between it and another.
fn Tracing.keys_from(self, from: Key, to: Key) -> List<Key> {
  var keys: List<Key> = [from], ahead: List<Key> = [to]
  while ahead.last() is some(next) {
    if @worst_post(keys[keys.size - 1], next) is some(post) {
      ahead.push(@key_at(post))
    } else {
      keys.push(next)
      _ = ahead.pop()
    }
  }

  keys.truncate(keys.size - 1)
  keys
}

// Returns the post to split a side at, or none if it fits all the posts that it stands for.
fn Tracing.worst_post(self, from: Key, to: Key) -> Int? {
  count = @posts_between(from, to)
  if count == 0 { return none }

  side = Segment { start: from.spot, end: to.spot }
  way = side.way()
  skipped = if count > long_stretch { count / 8 } else { 0 }
  var worst = from.post + 1 + skipped, most = (false, 0.0), fits = true
  var last = side.start, excess = 0.0, run = 0.0
  for step in 1..=count + 1 {
    post = @posts[(from.post + step) % @posts.size]
    spot = if step > count { side.end } else { aim_of(post) }
    depth = way.cross(last.mix(spot, 0.5) - side.start)
    radius = post.oval.radius_across(way)
    allowed = min(max_mean_dent_in_ovals * radius, @max_mean_dent)
    gained = (depth - allowed) * way.dot(spot - last)
    (last, excess, run) = (spot, excess + gained, max(run + gained, 0.0))

    // A short side may span just one dent, so it's allowed for as if it were an oval longer.
    if step == 1 {
      excess -= allowed * 2.0 * post.oval.radius_across(way.perpendicular())
    }

    if run > max_excess_in_ovals * radius * radius { fits = false }
    if step > count { break }

    (is_off, distance) = (not @is_near(post, side), side.distance_to(spot))
    if is_off { fits = false }
    if skipped < step <= count - skipped and (is_off, distance) > (most.0, most.1 * plainly_more) {
      (worst, most) = (from.post + step, (is_off, distance))
    }
  }

  if fits and excess <= 0.0 { none } else { worst }
}

fn Tracing.is_near(self, post: Post, side: Segment) -> Bool {
  if post.goal is some(goal) {
    if side.turn_to(post.vertex_spot) <= 0.0
        and side.distance_to(post.vertex_spot) > @limits.margin {
      return false
    }

    // Noise mixes up the order of the posts around a seam's end.
    blur = min(@limits.margin, post.oval.length)
    return side.distance_to(goal) <= max_off_seam_in_margins * blur + @limits.slack
      or min((goal - side.start).length(), (goal - side.end).length()) <= blur
  }

  radius = post.oval.radius_across(side.way())
  limit = if side.turn_to(post.spot) > 0.0 {
    max_dent_in_ovals * radius
  } else {
    min(max_cut_in_ovals * radius, @limits.margin)
  }

  side.distance_to(post.spot) <= limit
}

// Goes round the ring until a whole lap finds nothing to drop. Sides are only drawn out to meet
// once they're as long as they can be.
fn Tracing.drop_spare_keys(edit self) {
  var keys = Deque<Key>()
  for key in @keys { keys.push_back(key) }
  for may_extend in [false, true] {
    var idle = 0
    while keys.size > 3 and idle < keys.size {
      [a, b, c] = arrays.map([0, 1, 2], _ => keys.pop_front() else panic("there are four"))
      d = keys[0]
      is_spare = not (@is_corner(b) or @is_corner(c))
      if not @is_corner(b) and @worst_post(a, c) is none {
        idle = 0
        keys.push_front(c)
      } else if is_spare and keys.size >= 2 and @worst_post(a, d) is none {
        idle = 0
      } else if is_spare and may_extend and @meeting(a, b, c, d) is some(key) {
        idle = 0
        keys.push_front(key)
      } else {
        idle += 1
        keys.push_front(c)
        keys.push_front(b)
      }

      keys.push_back(a)
    }
  }

  @keys = keys.map(key => key).sorted_by(key => key.post)
}

// Returns a key that can stand for b and c, where the sides before and after them meet.
fn Tracing.meeting(self, a: Key, b: Key, c: Key, d: Key) -> Key? {
  (before, after) = (b.spot - a.spot, d.spot - c.spot)
  short = Segment { start: b.spot, end: c.spot }
  if short.length() * plainly_more > min(before.length(), after.length()) { return none }

  spot = crossing(b.spot, before, c.spot, after)
  radius = @posts[b.post].oval.radius_across(short.way())
  if not short.distance_to(spot) <= max_extension_in_ovals * radius { return none }

  between = List.filled_by(@posts_between(b, c) + 2, step => @key_at(b.post + step))
  key = Key { post: (try between.min_by(each => (each.spot - spot).length())).post, spot }
  if @fits_between(a, key, d) { key } else { none }
}

// A traced ring cuts across an inside corner, so a key there is often some way along one side, and
// skews the other. This swings both sides in until they touch the posts.
fn Tracing.deepen_inside_corners(edit self) {
  for i in 0..@keys.size {
    (a, b, c) = (@keys[(i - 1).floor_mod(@keys.size)], @keys[i], @keys[(i + 1) % @keys.size])
    if @is_on_seam(b) or Segment { start: a.spot, end: b.spot }.turn_to(c.spot) >= 0.0 { continue }

    (before, after) = (@swung_in(a, b, 1), @swung_in(c, b, -1))
    key = Key { ..b, spot: crossing(a.spot, before, c.spot, after) }
    if @posts[b.post].oval.has(key.spot - b.spot) and @fits_between(a, key, c) { @keys[i] = key }
  }
}

// Returns the way from a key that just clears the posts on the way to the next key, or to the one
// before if `step` is -1. The posts that are near either may be cutting a corner, and don't count.
fn Tracing.swung_in(self, from: Key, to: Key, step: Int) -> Spot {
  count = if step > 0 { @posts_between(from, to) } else { @posts_between(to, from) }
  var way: Spot? = none
  for i in 1..=count {
    post = @posts[(from.post + i * step).floor_mod(@posts.size)]
    (spot, oval) = (aim_of(post), post.oval)
    if oval.has((spot - from.spot) * 2.0) or oval.has(spot - to.spot) { continue }
    if way is some(best) and F64(step) * best.cross(spot - from.spot) >= 0.0 { continue }
    way = spot - from.spot
  }

  way else (to.spot - from.spot)
}

// Whether the sides to and from a key fit their posts, and one of them fits the key's own.
fn Tracing.fits_between(self, before: Key, key: Key, after: Key) -> Bool {
  @worst_post(before, key) is none
    and @worst_post(key, after) is none
    and (@is_near(@posts[key.post], Segment { start: before.spot, end: key.spot })
      or @is_near(@posts[key.post], Segment { start: key.spot, end: after.spot }))
}

// Returns where two lines cross, given a spot on each and its way. That's not finite if they don't.
fn crossing(a: Spot, a_way: Spot, b: Spot, b_way: Spot) -> Spot {
  a + a_way * ((b - a).cross(b_way) / a_way.cross(b_way))
}
