// Sums on paths and outlines, in millimeters. An outline's last point is joined to its first.
import shading { Vec2, saturate }

// It's positive if the outline runs clockwise on the screen.
pub fn signed_area(outline: [Vec2]) -> F32 {
  var twice: F32 = 0
  for k, point in outline { twice += point.cross(wrapped(outline, k + 1)) }
  twice / 2
}

pub fn centroid(outline: [Vec2]) -> Vec2 {
  var moment = Vec2.zero()
  for k, point in outline {
    next = wrapped(outline, k + 1)
    moment += (point + next) * point.cross(next)
  }

  moment / (6 * signed_area(outline))
}

pub fn wrapped(outline: [Vec2], k: Int) -> Vec2 { outline[k.floor_mod(outline.size)] }

pub fn encloses(outline: [Vec2], at: Vec2) -> Bool {
  var is_inside = false
  for k, point in outline {
    if crosses_to_the_right(at, point, wrapped(outline, k + 1)) { is_inside = not is_inside }
  }

  is_inside
}

// Whether a ray that runs to the right from `at` crosses the edge from a to b.
pub fn crosses_to_the_right(at: Vec2, a: Vec2, b: Vec2) -> Bool {
  (a.y > at.y) != (b.y > at.y) and ((b - a).cross(at - a) > 0) == (b.y > a.y)
}

// Whether a path crosses the straight line from a to b, other than at a or b.
pub fn passes_between(path: [Vec2], a: Vec2, b: Vec2) -> Bool {
  for k in 1..path.size {
    (from, to) = (path[k - 1], path[k])
    changes_side = ((b - a).cross(from - a) > 0) != ((b - a).cross(to - a) > 0)
    if changes_side and (to - from).cross(a - from) * (to - from).cross(b - from) < 0 {
      return true
    }
  }

  false
}

pub fn distance_to_edge(at: Vec2, a: Vec2, b: Vec2) -> F32 {
  along = saturate((at - a).dot(b - a) / max((b - a).length_squared(), 1e-9))
  (a.mix(b, along) - at).length()
}

// It's zero anywhere inside the outline.
pub fn distance_outside(outline: [Vec2], at: Vec2) -> F32 {
  if encloses(outline, at) { return 0 }
  var least = F32.max_value()
  for k, point in outline {
    least = min(least, distance_to_edge(at, point, wrapped(outline, k + 1)))
  }

  least
}

pub fn length(path: [Vec2]) -> F32 {
  var total: F32 = 0
  for k in 1..path.size { total += (path[k] - path[k - 1]).length() }
  total
}

// Points at even steps along a path, from one end to the other, no more than `spacing` apart.
pub fn resample(path: [Vec2], spacing: F32) -> List<Vec2> {
  last = path.last() else return []
  steps = (length(path) / spacing).ceil().to_int_clamped(0)
  step = length(path) / F32(max(steps, 1))
  var points = List<Vec2>(), walked: F32 = 0
  for k in 1..path.size {
    edge = (path[k] - path[k - 1]).length()
    while points.size < steps and F32(points.size) * step < walked + edge {
      points.push(path[k - 1].mix(path[k], (F32(points.size) * step - walked) / edge))
    }

    walked += edge
  }

  points.push(last)
  points
}

// Rounds off an outline's corners, by moving each point toward its neighbors.
pub fn smooth(outline: [Vec2]) -> List<Vec2> {
  List.filled_by(
    outline.size,
    k => (wrapped(outline, k - 1) + outline[k] + wrapped(outline, k + 1)) / 3,
  )
}
