// Where a cracker breaks.
import shading { Vec2 }
import ./outline

// In square millimeters.
const smallest_half = 40

// Breaks an outline along the shortest crack that gives fair shares, which is a neck if it has one.
// The two points at the crack's ends are left out, so the halves come out a little apart.
pub fn halves(points: [Vec2]) -> (List<Vec2>, List<Vec2>)? {
  var best: (List<Vec2>, List<Vec2>)? = none, least_cost = F32.max_value()
  stride = points.size / 80 + 1
  for from in 0..points.size by stride {
    for to in from + 1..points.size by stride {
      shorter_side = min(to - from, points.size - (to - from))
      cost = (points[to] - points[from]).length() / F32(shorter_side).powi(2)
      if cost >= least_cost or not runs_inside(points, from, to) { continue }

      (one, other) = (points[from + 1..to], points[to + 1..] + points[..from])
      if min(outline.signed_area(one), outline.signed_area(other)) > smallest_half {
        best = (one, other)
        least_cost = cost
      }
    }
  }

  best
}

fn runs_inside(points: [Vec2], from: Int, to: Int) -> Bool {
  Int(11).all_below(k => outline.encloses(points, points[from].mix(points[to], F32(k + 1) / 12)))
}
