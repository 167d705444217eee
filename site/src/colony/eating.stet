// How a load's journey ends. It's eaten at the nest, or else its crew gives up and breaks it, so
// that no door stays jammed for good.
import ../bakery/halves { halves }
import ../bakery/shape { Pose }
import ../rules/roster { Ticks }
import ../rules/yard { Load, Obstacle }
import ./journey { Outcome }
import ./slab
import ./ticks { ticks_a_second }
import ./world { World }

pub const meal_length = 2 * ticks_a_second

// A crew gives up after this long without progress. If the load has less than this many square
// millimeters, they eat it on the spot.
const patience = 70 * ticks_a_second
const smallest_to_break = 270

// A cracker that has left the yard, and is being nibbled away where it lies.
pub data Meal { load: Load, flavor: Int, began: Ticks }

pub fn step(edit world: World) {
  // Crews may let go, but no hold changes in any other way.
  claim world.roster.holds.size == old world.roster.holds.size
  claim every id, before in old world.roster.holds {
    world.roster.holds[id] is none or identical(world.roster.holds[id], before)
  }

  now = world.tick
  world.meals.retain(meal => now - meal.began < meal_length)
  for which in reverse 0..world.yard.loads.size {
    haul = world.hauls[world.yard.loads[which].id]
    if haul.mood == :waiting { continue }
    if is_home(world.yard.loads[which], world.yard.obstacles) {
      nibble_away(edit world, which, :home)
      world.delivered += 1
    } else if haul.progress.stalled > patience and not gnaw_in_two(edit world, which) {
      nibble_away(edit world, which, :eaten)
    }
  }
}

// The hole is far too small for a cracker, so it's enough to get its center onto the mound. But a
// C's center is in its hollow, where a wall may be too, so its rim has to be nearer than any
// obstacle.
fn is_home(load: Load, obstacles: [Obstacle]) -> Bool {
  if (load.pose.center - slab.nest).length() >= slab.mound_radius - 2 { return false }
  to_rim =
    load.rim.map(point => (point.in_mm() - slab.nest).length()).min() else panic("a rim has points")
  obstacles.all(obstacle => obstacle.discs.all(disc => slab.distance_to(disc, slab.nest) > to_rim))
}

// Each of the crew goes home with a morsel.
fn nibble_away(edit world: World, which: Size, outcome: Outcome) {
  load = copy world.yard.loads[which]
  crew = world.crew_of(load.id)
  world.meals.push(Meal { load, flavor: world.hauls[load.id].flavor, began: world.tick })
  world.remove_load(which, outcome)
  for id in crew { world.ants[id].begin(:delivering, 60) }
}

// The halves stay just where they lay, so breaking a load never gets any of it past a wall.
fn gnaw_in_two(edit world: World, which: Size) -> Bool {
  load = copy world.yard.loads[which]
  if load.shape.area < smallest_to_break { return false }
  (one, other) = halves(load.shape.points) else return false
  pieces = [one, other].map(half => {
    (Frozen.of(half.shape), Pose { ..load.pose, center: load.pose.place(half.center) })
  })

  // The halves have no room until the whole has gone, so they're tried in a copy of the yard.
  var trial = copy world.yard
  _ = trial.remove_load(which)
  for (piece, pose) in pieces {
    if trial.drop(piece, pose) is none { return false }
  }

  world.remove_load(which, :gnawed)
  for (piece, pose) in pieces {
    _ = world.add_load(piece, pose, origin: :half_of(journey.number_of(load.id)))
      else panic("the yard said that it had room")
  }

  true
}
