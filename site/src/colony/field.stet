// A number for every place on the slab. Free ants find their way by these, and carriers can't.
import math { tau }
import shading { Vec2, direction, mix, vec2 }
import ../rules/clearance { Disc }
import ../rules/yard { Obstacle }
import ./slab

const spacing = 2
const columns = clearance.slab_width / 1000 / spacing + 1
const rows = clearance.slab_height / 1000 / spacing + 1

// Nothing cares about an obstacle that's farther off than this.
const plenty_of_room = 6

// An ant keeps its waist this far from any obstacle, so it doesn't fit where there's less room.
pub const room_for_an_ant = 0.8

// A field of walks needs a number even where no walk can be made, and this one loses to any real
// walk. It stays in this file. To other code, no way is none or false.
const no_way = 10_000

pub type Field { values: List<F32> }

// A walk to this place counts as `extra` millimeters longer than it is.
pub data Goal { at: Vec2, extra: F32 = 0 }

// Blends the four nearest values.
pub fn Field.at(self, place: Vec2) -> F32 {
  (k, part) = corner_before(place)
  top = mix(@values[k], @values[k + 1], part.x)
  mix(top, mix(@values[k + columns], @values[k + columns + 1], part.x), part.y)
}

// The direction in which the values grow fastest, or zero where they're level.
pub fn Field.uphill(self, place: Vec2) -> Vec2 {
  (k, part) = corner_before(place)
  (a, b, c, d) = (@values[k], @values[k + 1], @values[k + columns], @values[k + columns + 1])
  vec2(mix(b - a, d - c, part.y), mix(c - a, d - b, part.x)).normalize_or_zero()
}

fn corner_before(place: Vec2) -> (Int, Vec2) {
  (column, row) = cell_of(place)
  part = place / spacing - vec2(F32(column), F32(row))
  (row * columns + column, part.map(shading.saturate))
}

fn cell_of(place: Vec2) -> (Int, Int) {
  (
    (place.x / spacing).to_int_clamped(0, columns - 2),
    (place.y / spacing).to_int_clamped(0, rows - 2),
  )
}

fn place_of(k: Int) -> Vec2 { vec2(F32(k % columns), F32(k / columns)) * spacing }

// ## Room

// How far each place is from the nearest obstacle or edge.
pub fn room_among(obstacles: [Obstacle]) -> Field {
  var room = Field {
    values: List.filled_by(
      columns * rows,
      k => min(slab.distance_to_edge(place_of(k)), plenty_of_room),
    ),
  }

  for obstacle in obstacles {
    for disc in obstacle.discs { room.make_way_for(disc) }
  }

  room
}

fn Field.make_way_for(edit self, disc: Disc) {
  reach = disc.radius_in_mm() + plenty_of_room
  (left, top) = cell_of(disc.center.in_mm() - reach)
  (right, bottom) = cell_of(disc.center.in_mm() + reach)
  for row in top..=bottom + 1 {
    for k in row * columns + left..=row * columns + right + 1 {
      @values[k] = min(@values[k], slab.distance_to(disc, place_of(k)))
    }
  }
}

// The direction in which there's most room, over the next few millimeters.
pub fn Field.most_open_way(self, from: Vec2) -> Vec2 {
  ways = List.filled_by(16, k => direction(F32(k) * tau / 16))
  ways.max_by(way => @at(from + way * 2) + @at(from + way * 4)) else panic("there are 16 ways")
}

// The nearest place that still has room for an ant, of those that it could have walked to before.
pub fn way_out(from: Vec2, before: Field, after: Field) -> Vec2? {
  var queue = Deque<Int>(), is_seen = List.filled(columns * rows, false)
  (corner, _) = corner_before(from)
  for k in [corner, corner + 1, corner + columns, corner + columns + 1] { queue.push_back(k) }

  // The slab's border has no room, so the search stops there.
  while queue.pop_front() is some(k) {
    if is_seen[k] or before.values[k] <= 0 { continue }
    if after.values[k] >= room_for_an_ant { return place_of(k) }
    is_seen[k] = true
    for next in [k - 1, k + 1, k - columns, k + columns] { queue.push_back(next) }
  }

  none
}

// ## Walks

// How far one ant has to walk from each place to the nearest goal. The lengths spread outward from
// the goals, and a place is visited again whenever a neighbor finds a shorter way.
pub fn walks_to(goals: [Goal], room: Field) -> Field {
  var walks = Field { values: List.filled(columns * rows, no_way) }
  var queue = Deque<Int>(), is_queued = List.filled(columns * rows, false)
  for goal in goals {
    (k, _) = corner_before(goal.at + spacing / 2)
    if room.values[k] <= 0 { continue }
    walks.values[k] = min(walks.values[k], goal.extra)
    queue.push_back(k)
  }

  // The slab's border has no room, so every place in the queue has four neighbors.
  while queue.pop_front() is some(k) {
    is_queued[k] = false
    for next in [k - 1, k + 1, k - columns, k + columns] {
      if room.values[next] > 0 and walks.shorten(next, room.values[next]) and not is_queued[next] {
        is_queued[next] = true
        queue.push_back(next)
      }
    }
  }

  walks
}

// Works out a walk's length from its neighbors', as a wave front would cross the place. Returns
// whether it got shorter by enough to matter. Tight spots cost more, so walks swing wide of
// corners.
fn Field.shorten(edit self, k: Int, room: F32) -> Bool {
  cost = spacing * (1 + (plenty_of_room - room) * 0.3)
  across = min(@values[k - 1], @values[k + 1])
  down = min(@values[k - columns], @values[k + columns])
  lag = (across - down).abs()
  length = if lag >= cost {
    min(across, down) + cost
  } else {
    (across + down + (2 * cost * cost - lag * lag).sqrt()) / 2
  }

  if length > @values[k] - 0.05 { return false }
  @values[k] = length
  true
}

// The walk's length, or none if there's no way. There's none at the very edge of an obstacle
// either, where the length would be blended with `no_way`.
pub fn Field.walk_from(self, place: Vec2) -> F32? {
  (k, _) = corner_before(place)
  corners = [k, k + 1, k + columns, k + columns + 1]
  if corners.all(corner => @values[corner] < no_way) { @at(place) } else { none }
}

// Whether an ant here can reach a goal. This is more lenient than `walk_from`, since ants brush
// against obstacles. There, a length is blended with the `no_way` inside the obstacle, and it stays
// under half of that while the place is mostly on the open side.
pub fn Field.has_way_from(self, place: Vec2) -> Bool { @at(place) < no_way / 2 }

// The direction of a spot that's a little way along the shortest walk, or none if there's no walk.
pub fn Field.bearing(self, from: Vec2) -> Vec2? {
  var at = from
  for _ in 0..20 { at -= @uphill(at) * 1.5 }
  if @has_way_from(at) { (at - from).normalize() } else { none }
}
