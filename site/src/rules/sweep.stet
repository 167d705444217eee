// A proof that testing a rim's points between moves is enough. No disc can slip in between two
// points, and no point can jump over a disc. Nothing in this file is run.
import ./clearance { Disc, Point, longest_edge, longest_stride, margin }

spec data Offset { x: Int, y: Int }

spec fn offset(point: Point, disc: Disc) -> Offset {
  Offset { x: point.x - disc.center.x, y: point.y - disc.center.y }
}

spec fn minus(a: Offset, b: Offset) -> Offset { Offset { x: a.x - b.x, y: a.y - b.y } }

spec fn squared(a: Offset) -> Int { a.x * a.x + a.y * a.y }

// The place that's `part / whole` of the way from a to b, times `whole` so that it's exact.
spec fn between(a: Offset, b: Offset, part: Int, whole: Int) -> Offset {
  Offset { x: (whole - part) * a.x + part * b.x, y: (whole - part) * a.y + part * b.y }
}

// The spot that's `along / whole` of the way down one edge of a rim, at the moment that's
// `moment / whole` of the way through a move.
data Spot { edge: Size, along: Int, moment: Int, whole: Int }
  where 0 < whole and 0 <= along <= whole and 0 <= moment <= whole

// Where the spot is while the rim lies still, times `whole`.
spec fn Spot.on(self, rim: [Point], disc: Disc) -> Offset {
  require @edge < rim.size

  next = clearance.next_point(@edge, rim.size)
  between(offset(rim[@edge], disc), offset(rim[next], disc), @along, @whole)
}

spec fn Spot.is_outside(self, disc: Disc, from: [Point], to: [Point]) -> Bool {
  require @edge < from.size and from.size == to.size

  squared(between(@on(from, disc), @on(to, disc), @moment, @whole))
    > disc.radius * disc.radius * (@whole * @whole) * (@whole * @whole)
}

// As the rim slides straight from one place to the other, no part of it ever touches a disc.
pub spec fn slides_clear(from: [Point], to: [Point], discs: [Disc]) -> Bool {
  from.size == to.size and every disc in discs {
    every spot: Spot {
      if spot.edge < from.size { spot.is_outside(disc, from, to) }
    }
  }
}

// The limits are the ones that the yard keeps, and `Yard.carry` applies this to each of its moves.
pub proof fn short_moves_slide_clear(from: [Point], to: [Point], discs: [Disc]) {
  require clearance.is_clear(from, discs) and clearance.is_clear(to, discs)
  require clearance.has_short_edges(from) and clearance.has_short_edges(to)
  require clearance.is_short_stride(from, to)
  claim slides_clear(from, to, discs)

  prove every disc in discs {
    every spot: Spot {
      if spot.edge < from.size { spot.is_outside(disc, from, to) }
    }
  } by {
    spot_stays_outside(spot, disc, from, to)
  }
}

proof fn spot_stays_outside(spot: Spot, disc: Disc, from: [Point], to: [Point]) {
  require every point in from { clearance.keeps_margin(point, disc) }
  require every point in to { clearance.keeps_margin(point, disc) }
  require clearance.has_short_edges(from) and clearance.has_short_edges(to)
  require clearance.is_short_stride(from, to) and spot.edge < from.size
  claim spot.is_outside(disc, from, to)

  Spot { edge, along, moment, whole } = spot
  next = clearance.next_point(edge, from.size)
  (start, end) = (spot.on(from, disc), spot.on(to, disc))
  (a, b) = (offset(from[edge], disc), offset(from[next], disc))
  (c, d) = (offset(to[edge], disc), offset(to[next], disc))
  kept = (disc.radius + margin) * (disc.radius + margin)
  (edge_sag, stride_sag) = (longest_edge * longest_edge / 4, longest_stride * longest_stride / 4)
  scale = whole * whole

  // The spot is well outside the disc before and after the move, and it doesn't go far.
  chord_stays_out(a, b, along, whole, kept, edge_sag)
  chord_stays_out(c, d, along, whole, kept, edge_sag)
  chord_stays_in(minus(a, c), minus(b, d), along, whole, 4 * stride_sag)

  // So its own path is one more short chord, and the margin covers the sag of both.
  chord_stays_out(start, end, moment, whole, (kept - edge_sag) * scale, stride_sag * scale)

  // The prover can do without this step, but it's what decides how wide the margin has to be.
  prove kept - edge_sag - stride_sag > disc.radius * disc.radius
}

// A short line between two places that are far from the origin stays nearly as far from it.
proof fn chord_stays_out(a: Offset, b: Offset, part: Int, whole: Int, least: Int, sag: Int) {
  require 0 <= part <= whole
  require squared(a) >= least and squared(b) >= least and squared(minus(a, b)) <= 4 * sag
  claim squared(between(a, b, part, whole)) >= (least - sag) * (whole * whole)

  rest = whole - part
  stewart(a, b, part, whole)

  // Both ends are far out.
  prove whole * rest * squared(a) >= whole * rest * least
    and whole * part * squared(b) >= whole * part * least

  // A square is never negative.
  prove (rest - part) * (rest - part) >= 0

  // So the chord sags most at its middle.
  prove 4 * part * rest * sag <= whole * whole * sag
}

// A line between two places that are near the origin stays as near.
proof fn chord_stays_in(a: Offset, b: Offset, part: Int, whole: Int, most: Int) {
  require 0 <= part <= whole and squared(a) <= most and squared(b) <= most
  claim squared(between(a, b, part, whole)) <= most * (whole * whole)

  stewart(a, b, part, whole)
}

// Stewart's theorem gives the distance from a triangle's corner to a place on the opposite side.
proof fn stewart(a: Offset, b: Offset, part: Int, whole: Int) {
  claim squared(between(a, b, part, whole))
    == whole * (whole - part) * squared(a)
      + whole * part * squared(b)
      - part * (whole - part) * squared(minus(a, b))
}
