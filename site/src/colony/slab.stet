// The paving slab in millimeters, the nest on it, and the walls and pebbles that can stand there.
import shading { Vec2, direction, sqrt, vec2 }
import ../bakery/outline
import ../rules/clearance { Disc }
import ../rules/yard { Obstacle }

pub const size = vec2(F32(clearance.slab_width), F32(clearance.slab_height)) / 1000
pub const nest = vec2(288, 95)

// Nothing can be built on the heap of soil around the nest.
pub const mound_radius = 17

pub const wall_radius = 2.4

// The discs overlap so much that a load slides along them as it would along a flat wall.
pub fn wall_along(path: [Vec2]) -> Obstacle {
  Obstacle {
    material: :wall,
    discs: outline.resample(path, 1).map(at => Disc.near(at, wall_radius)),
  }
}

// An oval, which is filled by a row of discs that each touch both of its sides. `radius` is half of
// its width, and it's `stretch` times as long as it's wide.
pub fn pebble_at(center: Vec2, radius: F32, stretch: F32, angle: F32) -> Obstacle {
  flatness = 1 - 1 / (stretch * stretch)
  discs = List.filled_by(9, k => {
    along = F32(k - 4) / 4
    Disc.near(
      center + direction(angle) * (along * radius * stretch * flatness),
      radius * sqrt(1 - along * along * flatness),
    )
  })

  Obstacle { material: :pebble, discs }
}

// This is negative inside the disc.
pub fn distance_to(disc: Disc, at: Vec2) -> F32 {
  (at - disc.center.in_mm()).length() - disc.radius_in_mm()
}

// This is negative off the slab.
pub fn distance_to_edge(at: Vec2) -> F32 { min(min(at.x, size.x - at.x), min(at.y, size.y - at.y)) }

// A disc may overhang the slab's edge, so that a wall can close it off, but not touch the mound.
pub fn is_building_land(disc: Disc) -> Bool {
  distance_to(disc, nest) > mound_radius and distance_to_edge(disc.center.in_mm()) > -2
}

pub fn has(at: Vec2) -> Bool { 0 <= at.x <= size.x and 0 <= at.y <= size.y }

pub fn nearest_place(at: Vec2) -> Vec2 {
  claim has(result)
  claim if has(at) { identical(result, at) }

  vec2(kept_within(at.x, size.x), kept_within(at.y, size.y))
}

// Unlike `clamp`, this doesn't let a NaN through.
fn kept_within(x: F32, most: F32) -> F32 {
  if x > most { most } else if x >= 0 { x } else { 0 }
}
