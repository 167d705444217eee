import math { tau }
import shading { direction, mix }
import ../rules/clearance
import ../rules/yard
import ./recipes { Recipe }
import ./shape { Pose, Shape }

test "a loop that's nearly closed comes out filled, and a U stays open" {
  u = [vec2(0, 0), vec2(0, 30), vec2(30, 30), vec2(30, 0)]
  expect outline.encloses(bake(u), vec2(15, 30)) and not outline.encloses(bake(u), vec2(15, 15))
  expect outline.encloses(bake(u[..] + [vec2(12, 0)]), vec2(15, 15))
}

test "a tall U and a W stay open" {
  u = [vec2(0, 0), vec2(0, 60), vec2(22, 60), vec2(22, 0)]
  expect not outline.encloses(bake(u), vec2(11, 30))

  w = [vec2(0, 0), vec2(10, 60), vec2(20, 0), vec2(30, 60), vec2(40, 0)]
  expect not outline.encloses(bake(w), vec2(10, 10))
}

type Figure = hairpin | zigzag | meander | spiral

fn part_of(low: F32, high: F32, share: u8) -> F32 { mix(low, high, F32(share) / 255) }

// Its strands are far enough apart to leave a gap in the dough, and it's too small to be scaled.
fn open_stroke(figure: Figure, length: u8, width: u8) -> List<Vec2> {
  (tall, wide) = (part_of(20, 44, length), part_of(9, 14, width))
  match figure {
    :hairpin => [vec2(0, 0), vec2(0, tall), vec2(wide, tall), vec2(wide, 0)]
    :zigzag => List.filled_by(7, k => vec2(F32(k) * wide / 2, F32(k % 2) * tall))
    :meander => List.filled_by(8, k => vec2(F32(k / 2) * wide, F32((k + 1) / 2 % 2) * tall))
    :spiral => List.filled_by(100, k => {
      turns = F32(k) / 99 * part_of(1.5, 2.9, length)
      direction(turns * tau) * (4 + turns * part_of(8, 9.5, width))
    })
  }
}

test "an open stroke gets dough only where it was drawn, however it winds" (
  figure: Figure,
  length: u8,
  width: u8,
  turn: u8,
) {
  stroke = open_stroke(figure, length, width).map(at => at.rotate(direction(part_of(0, tau, turn))))
  (baked, line) = (bake(stroke), outline.resample(stroke, 0.5))

  // The dough spreads 2.5 mm to each side, and about 1 mm more where it rounds an inside corner.
  expect baked.all(point => line.any(at => (at - point).length() < 4))
  expect outline.signed_area(baked) < (outline.length(stroke) + 6) * 6
}

test "a loop is filled, whether the hand stops short or goes too far" (
  width: u8,
  start: u8,
  sweep: u8,
) {
  oval = List.filled_by(60, k => {
    turns = part_of(0, 1, start) + F32(k) / 59 * part_of(0.92, 1.3, sweep)
    direction(turns * tau) * vec2(30, part_of(8, 30, width))
  })

  expect outline.encloses(bake(oval), vec2(0, 0))
}

test "a loop that goes past its start without touching it is filled" {
  (sweep, drift) = (F32(each(102..=113)) / 100, F32(each(6, 8)))
  ring = List.filled_by(60, k => direction(F32(k) / 59 * sweep * tau) * (22 + F32(k) / 59 * drift))
  expect outline.encloses(bake(ring), vec2(0, 0))
}

test "a drawing as wide as the slab is scaled down about its middle" {
  (low, high) = corners_of(bake([vec2(0, 50), vec2(320, 50)]))
  expect low.x.is_near(125.5, 1) and high.x.is_near(194.5, 1)
}

test "any scribble makes a cracker that the yard accepts and a crew can lift" (
  first: (u8, u8),
  rest: List<(u8, u8)>,
) {
  stroke = ([first] + rest).map(((x, y)) => vec2(F32(x), F32(y)))
  expect can_be_carried(Shape(bake(stroke)))
}

test "every recipe makes a cracker that the yard accepts and a crew can lift" {
  for recipe in Recipe.all { expect can_be_carried(recipe.bake()) }
}

fn can_be_carried(cracker: Shape) -> Bool {
  rim = yard.rim_at(cracker, Pose { center: vec2(160, 95) })
  clearance.has_short_edges(rim)
    and clearance.is_on_slab(rim)
    and cracker.area > 0
    and cracker.quorum <= cracker.handles.size
}
