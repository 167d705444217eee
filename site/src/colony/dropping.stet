// How crackers arrive on the slab.
import shading { Vec2, direction, sqrt, vec2 }
import ../bakery/outline
import ../bakery/recipes { Recipe }
import ../bakery/shape { Pose, Shape }
import ../rules/clearance { Disc }
import ../rules/roster { LoadId }
import ../rules/yard { Load, Obstacle }
import ./journey { Origin }
import ./motion
import ./slab
import ./world { World }

// Lands a cracker on the nearest spot that has room for it, which is sought along a spiral.
pub fn drop_near(edit world: World, cracker: Shape, aim: Pose, origin: Origin = :fresh) -> LoadId? {
  shared = Frozen.of(cracker)
  for k in 0..500 {
    pose = Pose { ..aim, center: aim.center + direction(F32(k) * 2.4) * (sqrt(F32(k)) * 3) }
    if world.yard.loads.any(load => would_crowd(cracker, pose, load)) { continue }
    if is_across_a_wall(aim.center, pose.center, world.yard.obstacles) { continue }
    if world.add_load(shared, pose, origin: origin) is some(id) { return id }
  }

  none
}

// The part of a wall that's right under `from` doesn't count, so a cracker can fall off either
// side.
fn is_across_a_wall(from: Vec2, to: Vec2, obstacles: [Obstacle]) -> Bool {
  obstacles.any(obstacle => {
    obstacle.material == :wall and obstacle.discs.any(disc => {
      slab.distance_to(disc, from) > 0
        and outline.distance_to_edge(disc.center.in_mm(), from, to) < 1
    })
  })
}

fn would_crowd(cracker: Shape, pose: Pose, other: Load) -> Bool {
  if (pose.center - other.pose.center).length() > cracker.reach + other.shape.reach + 4 {
    return false
  }

  fence = other.rim.map(center => Disc { center, radius: motion.gap_between_loads })
  not clearance.clears(yard.rim_at(cracker, pose), fence)
    or other.covers(pose.place(cracker.points[0]))
    or outline.encloses(cracker.points, pose.local(other.rim[0].in_mm()))
}

// Someone is eating lunch overhead, at the far end from the nest.
pub fn drop_by_chance(edit world: World) {
  if world.yard.loads.size >= world.scene.crackers { return }
  center = vec2(world.dice.between(25, 100), world.dice.between(25, 165))
  aim = Pose { center, facing: world.dice.heading() }
  cracker = if world.scene == :piano { Recipe.tee.bake() } else { next_from_the_box(edit world) }
  _ = drop_near(edit world, cracker, aim)
}

// Every recipe has its turn before any comes again.
pub fn next_from_the_box(edit world: World) -> Shape {
  recipe = Recipe.all[world.next_recipe]
  world.next_recipe = (world.next_recipe + 3) % Recipe.all.size
  recipe.bake(scale: world.dice.between(0.8, 1.1))
}
