// What it means for a load to keep clear of an obstacle. It's all in whole microns, so that the
// answers are exact. The rest of the world is in millimeters, as floats.
import shading { Vec2, vec2 }

// The size of the slab that everything stands on.
pub const slab_width = 320_000
pub const slab_height = 190_000

// Only the points of a rim are tested, and only between moves. sweep.stet proves that this is
// enough, provided that the points are this close together, and keep this margin as they move.
pub const longest_edge = 2_000
pub const longest_stride = 1_000
pub const margin = 400

// The points of two rims stay this far apart. If two edges crossed, an end of one would be nearer
// than this to an end of the other.
const gap_between_rims = 1_500

pub type Microns = Int where -1_000_000 <= it <= 1_000_000
pub type Radius = Int where 2_000 <= it <= 30_000

pub data Point { x: Microns, y: Microns }

// Walls and pebbles are both made of overlapping discs.
pub data Disc { center: Point, radius: Radius }

// A load's outline. The last point is joined to the first.
pub type Rim = List<Point>

pub fn Point.near(at: Vec2) -> Point { Point { x: microns(at.x), y: microns(at.y) } }

pub fn Point.in_mm(self) -> Vec2 { vec2(F32(@x), F32(@y)) / 1000 }

pub fn Disc.near(center: Vec2, radius: F32) -> Disc {
  Disc { center: Point.near(center), radius: microns(radius).clamp(2_000, 30_000) }
}

pub fn Disc.radius_in_mm(self) -> F32 { F32(@radius) / 1000 }

fn microns(mm: F32) -> Microns { (mm * 1000).round().to_int_clamped(-1_000_000, 1_000_000) }

pub fn squared_distance(a: Point, b: Point) -> Int {
  (a.x - b.x) * (a.x - b.x) + (a.y - b.y) * (a.y - b.y)
}

pub fn keeps_margin(point: Point, disc: Disc) -> Bool {
  squared_distance(point, disc.center) >= (disc.radius + margin) * (disc.radius + margin)
}

pub spec fn is_clear(rim: [Point], discs: [Disc]) -> Bool {
  every disc in discs {
    every point in rim { keeps_margin(point, disc) }
  }
}

// Most discs are far from a load, and those are ruled out by the box around its rim.
pub fn clears(rim: [Point], discs: [Disc]) -> Bool {
  claim result == is_clear(rim, discs)

  bounds = Bounds.around(rim)
  discs.all(disc => bounds.is_far_from(disc) or rim.all(point => keeps_margin(point, disc)))
}

pub spec fn are_apart(rim: [Point], other: [Point]) -> Bool {
  every a in rim {
    every b in other { keeps_gap(a, b) }
  }
}

// Each rim in turn is cut down to the points that are near the box around what's left of the other.
pub fn stays_off(rim: [Point], bounds: Bounds, other: [Point], others_bounds: Bounds) -> Bool {
  proved require bounds.has_all(rim) and others_bounds.has_all(other)
  claim result == are_apart(rim, other)
  claim result == are_apart(other, rim)

  if not bounds.is_near(others_bounds) { return true }
  theirs = points_near(bounds, other)
  ours = points_near(Bounds.around(theirs), rim)
  points_near(Bounds.around(ours), theirs).all(b => ours.all(a => keeps_gap(a, b)))
}

fn points_near(bounds: Bounds, points: [Point]) -> List<Point> {
  points.filter(point => bounds.is_near(Bounds.at(point)))
}

fn keeps_gap(a: Point, b: Point) -> Bool {
  claim if (a.x - b.x).abs() > gap_between_rims { result }
  claim if (a.y - b.y).abs() > gap_between_rims { result }

  not is_within(a, b, gap_between_rims)
}

pub fn is_on_slab(rim: [Point]) -> Bool {
  rim.all(point => 0 <= point.x <= slab_width and 0 <= point.y <= slab_height)
}

pub fn has_short_edges(rim: [Point]) -> Bool {
  rim.size.all_below(k => is_within(rim[k], rim[next_point(k, rim.size)], longest_edge))
}

pub fn is_short_stride(from: [Point], to: [Point]) -> Bool {
  from.size == to.size and from.size.all_below(k => is_within(from[k], to[k], longest_stride))
}

pub fn next_point(k: Size, count: Size) -> Size {
  if k + 1 < count { k + 1 } else { 0 }
}

pub fn is_within(a: Point, b: Point, distance: Microns) -> Bool {
  squared_distance(a, b) <= distance * distance
}

pub type Bounds { left: Microns, top: Microns, right: Microns, bottom: Microns }

fn Bounds.at(point: Point) -> Bounds {
  Bounds { left: point.x, top: point.y, right: point.x, bottom: point.y }
}

pub fn Bounds.around(rim: [Point]) -> Bounds {
  claim result.has_all(rim)

  var bounds = Bounds { left: 1_000_000, top: 1_000_000, right: -1_000_000, bottom: -1_000_000 }
  for point in rim {
    bounds = Bounds {
      left: min(bounds.left, point.x),
      top: min(bounds.top, point.y),
      right: max(bounds.right, point.x),
      bottom: max(bounds.bottom, point.y),
    }
  }

  bounds
}

spec fn Bounds.has(self, point: Point) -> Bool {
  @left <= point.x <= @right and @top <= point.y <= @bottom
}

pub spec fn Bounds.has_all(self, rim: [Point]) -> Bool {
  every point in rim { @has(point) }
}

fn Bounds.is_near(self, other: Bounds) -> Bool {
  claim every a: Point {
    every b: Point {
      if not result and @has(a) and other.has(b) { keeps_gap(a, b) and keeps_gap(b, a) }
    }
  }

  other.left - @right <= gap_between_rims
    and @left - other.right <= gap_between_rims
    and other.top - @bottom <= gap_between_rims
    and @top - other.bottom <= gap_between_rims
}

fn Bounds.is_far_from(self, disc: Disc) -> Bool {
  claim every point: Point {
    if result and @has(point) { keeps_margin(point, disc) }
  }

  (at, reach) = (disc.center, disc.radius + margin)
  at.x + reach <= @left or at.x - reach >= @right or at.y + reach <= @top or at.y - reach >= @bottom
}
