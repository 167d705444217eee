// The Pebble tool.
import ./refusal { Refusal }
import ./scenes
import ./slab
import ./stroke { Circle, Stroke }
import ./world { World }

// It's for a tap, in millimeters.
const usual_radius = 7

// A pebble grows outward from where the stroke began.
pub fn circle_of(stroke: Stroke) -> Circle {
  radius = if stroke.is_tap() { usual_radius } else { stroke.span().length().clamp(3.5, 20) }
  Circle { center: stroke.path[0], radius }
}

pub fn set_down(edit world: World, stroke: Stroke) {
  circle = circle_of(stroke)
  pebble = scenes.random_pebble(circle.center, circle.radius, edit world.dice)
  if not (pebble.discs.all(slab.is_building_land) and world.yard.build(pebble)) {
    fail Refusal.no_room
  }
}
