// Turns any scribble into the outline of one solid cracker. The stroke is piped onto a grid as a
// thick line of dough, and then the outside of the dough is traced. So a loop comes out filled, and
// an open stroke comes out as a stick of that shape.
import shading { Vec2, vec2 }
import ./outline

const cell_size = 0.5
const nozzle_cells = 5

// A larger drawing is scaled down to this many millimeters across.
const widest_stroke = 64

pub fn bake(stroke: [Vec2]) -> List<Vec2> {
  require stroke.size > 0

  line = outline.resample(joined_if_nearly_closed(shrunk_to_fit(stroke)), cell_size)
  var tray = Tray.under(line)
  for point in line { tray.pipe(point) }
  var edge = tray.trace()
  for _ in 0..10 { edge = outline.smooth(edge) }
  edge
}

fn joined_if_nearly_closed(take stroke: List<Vec2>) -> List<Vec2> {
  if is_nearly_closed(stroke) { stroke.push(stroke[0]) }
  stroke
}

// A stroke that winds a lot always has a gap that's short for its length. But a U's ends are as far
// apart as the drawing is wide, and a spiral's have its middle between them.
fn is_nearly_closed(stroke: [Vec2]) -> Bool {
  (start, end) = (stroke[0], stroke[stroke.size - 1])
  gap = (end - start).length()
  across = (end - start).normalize_or_zero()
  (low, high) = corners_of(stroke.map(point => vec2(across.dot(point), across.cross(point))))

  // A sloppy loop's own ends may stray into the gap, so they're left out.
  line = outline.resample(stroke, cell_size)
  middle = line[line.size / 5..line.size * 4 / 5]
  gap < outline.length(stroke) * 0.17
    and gap < (high.x - low.x) / 2
    and not outline.passes_between(middle, start, end)
}

fn shrunk_to_fit(stroke: [Vec2]) -> List<Vec2> {
  (low, high) = corners_of(stroke)
  scale = widest_stroke / max((high - low).max_abs_component(), widest_stroke)
  stroke.map(point => low.mix(high, 0.5).mix(point, scale))
}

fn corners_of(points: [Vec2]) -> (Vec2, Vec2) {
  var low = points[0], high = points[0]
  for point in points { (low, high) = (low.min(point), high.max(point)) }
  (low, high)
}

// The cells come in rows, and those along the border stay empty.
type Tray { origin: Vec2, width: Int, has_dough: List<Bool> }

fn Tray.under(line: [Vec2]) -> Tray {
  (low, high) = corners_of(line)
  border = nozzle_cells + 2
  span = (high - low) / cell_size
  (width, height) =
    (span.x.to_int_clamped() + 2 * border + 2, span.y.to_int_clamped() + 2 * border + 2)
  Tray {
    origin: low - F32(border) * cell_size,
    width,
    has_dough: List.filled(width * height, false),
  }
}

fn Tray.pipe(edit self, at: Vec2) {
  cell = (at - @origin) / cell_size
  middle = cell.y.to_int_clamped() * @width + cell.x.to_int_clamped()
  for y in -nozzle_cells..=nozzle_cells {
    for x in -nozzle_cells..=nozzle_cells {
      if x * x + y * y <= nozzle_cells * nozzle_cells + 1 {
        @has_dough[middle + y * @width + x] = true
      }
    }
  }
}

// Walks from corner to corner of the cells, keeping the dough on its right hand.
fn Tray.trace(self) -> List<Vec2> {
  first = @has_dough.find(true) else panic("some dough has been piped")
  start = vec2(F32(first % @width), F32(first / @width))
  var corner = start, ahead = vec2(1, 0), edge = List<Vec2>()
  loop {
    edge.push(@origin + corner * cell_size)
    corner += ahead
    if corner == start { return edge }

    right = ahead.perpendicular()
    if @has_dough_at(corner + (ahead - right) / 2) {
      ahead = -right
    } else if not @has_dough_at(corner + (ahead + right) / 2) {
      ahead = right
    }
  }
}

fn Tray.has_dough_at(self, cell: Vec2) -> Bool {
  @has_dough[cell.y.to_int_clamped() * @width + cell.x.to_int_clamped()]
}
