// Where a cracker breaks.
import shading { Vec2 }
import ./outline
import ./shape { Shape }

// In square millimeters.
const smallest_half = 40

// In millimeters. The gap is a little wider than the yard keeps between any two rims.
const least_gap = 1.6
const most_overhang = 0.3

// `center` is where the half lies in the whole.
pub data Half { shape: Shape, center: Vec2 }

// A half keeps the very points that the whole had, since a new one between two of them could be too
// near a wall. Only the broken edge gets new ones.
fn Half.new(side: [Vec2]) -> Half {
  broken_edge = outline.resample([side[side.size - 1], side[0]], shape.point_spacing)
  points = side[..side.size - 1] + broken_edge[..broken_edge.size - 1]
  center = outline.centroid(points)
  Half { shape: Shape.through(points, center), center }
}

fn Half.points(self) -> List<Vec2> { @shape.points.map(point => point + @center) }

// It runs between two points of an outline.
data Crack { from: Int, to: Int, cost: F32 }

// Breaks an outline along the shortest crack that gives fair shares, which is a neck if it has one.
pub fn halves(points: [Vec2]) -> (Half, Half)? {
  for crack in cracks_by_cost(points) {
    if break_along(crack, points) is some(pair) { return pair }
  }

  none
}

fn cracks_by_cost(points: [Vec2]) -> List<Crack> {
  var cracks = List<Crack>()
  stride = points.size / 80 + 1
  for from in 0..points.size by stride {
    for to in from + 1..points.size by stride {
      shorter_side = min(to - from, points.size - (to - from))
      cost = (points[to] - points[from]).length() / F32(shorter_side).powi(2)
      cracks.push(Crack { from, to, cost })
    }
  }

  cracks.sort_with((a, b) => a.cost < b.cost)
  cracks
}

// The two points at the crack's ends are left out, so the halves come out a little apart.
fn break_along(crack: Crack, points: [Vec2]) -> (Half, Half)? {
  (from, to) = (crack.from, crack.to)
  if not runs_inside(points, from, to) { return none }
  (near_side, far_side) = (points[from + 1..to], points[to + 1..] + points[..from])
  if min(outline.signed_area(near_side), outline.signed_area(far_side)) <= smallest_half {
    return none
  }

  // Each half is closed by an edge beside the crack, which may cut across a crevice that the crack
  // itself missed. So it's the finished halves that are checked.
  (one, other) = (Half(near_side), Half(far_side))
  if is_clean(one, other, points) and is_clean(other, one, points) { (one, other) } else { none }
}

fn runs_inside(points: [Vec2], from: Int, to: Int) -> Bool {
  Int(11).all_below(k => outline.encloses(points, points[from].mix(points[to], F32(k + 1) / 12)))
}

// Whether a half stays within the whole, and away from the other half.
fn is_clean(half: Half, other: Half, whole: [Vec2]) -> Bool {
  others_points = other.points()
  half.points().all(point => {
    outline.distance_outside(whole, point) < most_overhang
      and outline.distance_outside(others_points, point) > least_gap
  })
}
