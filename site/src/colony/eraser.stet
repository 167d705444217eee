// The Erase tool. It takes any wall or pebble that it touches, but a cracker only if the middle of
// the stroke passes over it.
import shading { Vec2 }
import ../bakery/outline
import ../rules/clearance { Disc }
import ./slab
import ./walls
import ./world { World }

// In millimeters.
pub const radius = 6

pub fn rub(edit world: World, path: [Vec2]) {
  spots = outline.resample(path, 2)
  for which in reverse 0..world.yard.loads.size {
    if spots.any(spot => world.yard.loads[which].covers(spot)) { world.remove_load(which, :erased) }
  }

  // Once the walls are trimmed, whatever is still in the way is a pebble, and goes whole.
  _ = walls.trim(edit world.yard, disc => not is_rubbed(disc, spots))
  for which in reverse 0..world.yard.obstacles.size {
    if world.yard.obstacles[which].discs.any(disc => is_rubbed(disc, spots)) {
      _ = world.yard.demolish(which)
    }
  }
}

fn is_rubbed(disc: Disc, spots: [Vec2]) -> Bool {
  spots.any(spot => slab.distance_to(disc, spot) < radius)
}
