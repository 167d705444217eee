import shading { vec2 }
import ../bakery/recipes { Recipe }
import ../bakery/shape { Pose }
import ./field { Goal }
import ./helpers { seat_twenty, tap }
import ./slab

// Where a crew of twenty, who all took hold with the same idea, have got to after three seconds.
fn carried_by(way_home: Vec2, memory: Size) -> Vec2 {
  var world = World(:bare, 1)
  world.home = field.walks_to([Goal { at: vec2(160, 95) + way_home * 80 }], world.room)
  tap(edit world, :cracker, 160, 95)
  seat_twenty(edit world.roster, way_home: way_home, leaders: 20, memory: memory)
  for _ in 0..180 {
    world.tick += 1
    step(edit world)
    world.roster.fade_memories()
  }

  world.yard.loads[0].pose.center
}

test "a crew goes the way that it remembers, and without memory it makes no odds where home is" {
  expect carried_by(vec2(0, 1), 180).y > 125 and carried_by(vec2(0, -1), 180).y < 65
  expect carried_by(vec2(0, 1), 0) == carried_by(vec2(0, -1), 0)
}

test "a crew that has forgotten keeps up the motion that it feels" {
  // Even at top speed, half a second of leading would only account for 8.5 of these 14 mm.
  expect carried_by(vec2(0, 1), 30).y > 95 + 14 and carried_by(vec2(0, -1), 30).y < 95 - 14
}

// How a load moves at each tick, under twenty ants that have already forgotten the way. The rest of
// the colony stays indoors.
fn motions_by_feel(seed: Int, pose: Pose, ticks: Size) -> List<Motion> {
  var world = World(:bare, seed), motions = List<Motion>()
  for edit ant in world.ants { ant.begin(:indoors, 60) }
  expect world.add_load(Frozen.of(Recipe.round.bake()), pose) == 0
  seat_twenty(edit world.roster, way_home: (slab.nest - pose.center).normalize_or_zero())
  for id in world.crew_of(0) { world.ants[id].begin(:answering, 60) }

  for _ in 0..ticks {
    world.step()
    motions.push(world.hauls[0].motion)
  }

  motions
}

test "a crew that has forgotten moves just the same, whichever way the nest lies" {
  due_west = motions_by_feel(1, Pose { center: vec2(60, 95) }, 120)
  expect due_west[119].velocity.length() > 2

  north_or_south = Pose { center: vec2(275, each(45, 145)) }
  expect motions_by_feel(1, north_or_south, 120) == due_west
}

// The nest is to the east in every scene, so a liking for one direction would be as good as a map.
test "crews that have forgotten set off in every direction alike" {
  set_time_limit(2m)
  var drift = Vec2.zero()
  for seed in 0..400 {
    pose = Pose { center: vec2(160, 95), facing: direction(F32(seed)) }
    drift += motions_by_feel(seed, pose, 20)[19].velocity.normalize_or_zero() / 400
  }

  // By chance alone, the mean of 400 directions is about 0.05 long.
  expect drift.length() < 0.12
}
