// How a load's journey ends.
import ../rules/roster { Ticks }
import ../rules/yard { Load }
import ./slab
import ./ticks { ticks_a_second }
import ./world { World }

pub const meal_length = 2 * ticks_a_second

// A cracker that has left the yard, and is being nibbled away where it lies.
pub data Meal { load: Load, flavor: Int, began: Ticks }

pub fn step(edit world: World) {
  now = world.tick
  world.meals.retain(meal => now - meal.began < meal_length)
  for which in reverse 0..world.yard.loads.size {
    if is_home(world.yard.loads[which])
        and world.hauls[world.yard.loads[which].id].mood != :waiting {
      nibble_away(edit world, which)
      world.delivered += 1
    }
  }
}

// The hole is far too small for a cracker, so it's enough to get one onto the mound.
fn is_home(load: Load) -> Bool {
  (load.pose.center - slab.nest).length() < slab.mound_radius - 2
}

// Each of the crew goes home with a morsel.
fn nibble_away(edit world: World, which: Size) {
  load = copy world.yard.loads[which]
  crew = world.crew_of(load.id)
  world.meals.push(Meal { load, flavor: world.hauls[load.id].flavor, began: world.tick })
  world.remove_load(which)
  for id in crew { world.ants[id].begin(:delivering, 60) }
}
