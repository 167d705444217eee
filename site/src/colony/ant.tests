import shading { vec2 }
import ./dice { Dice }
import ./helpers { use_tool }
import ./world { World }

// Sends one ant into a dead end, with the rest of the colony indoors. Returns whether it's well
// clear again within ten seconds.
fn gets_out(take world: World, start: Vec2, heading: Vec2, errand: Errand) -> Bool {
  for edit ant in world.ants { ant.begin(:indoors, 60) }
  world.ants[0].shift_to(start)
  world.ants[0].heading = heading
  world.ants[0].begin(errand, 60)
  for _ in 0..10 * 60 {
    world.step()
    if (world.ants[0].at - start).length() > 15 { return true }
  }

  false
}

test "a scout that walks into a V of walls comes out again" {
  var world = World(:bare, each(0..20))
  use_tool(edit world, :wall, [vec2(110, 86), vec2(150, 95), vec2(110, 102)])
  expect gets_out(world, vec2(128, 95), vec2(1, 0), :scouting)
}

type DeadEnd = between_walls | wall_and_edge | between_pebbles

test "an ant on any errand gets out of any dead end that's open behind it" {
  set_time_limit(2m)
  seed = each(0..200)
  var world = World(:bare, seed), dice = Dice(seed)
  (dead_end, errand) = (each(DeadEnd.all), [Errand.scouting, :roaming, :homing][seed % 3])

  // `inward` points from the mouth toward the tip, and the ant starts where it just has room.
  var tip = vec2(150, 95), inward = dice.heading()
  spread = dice.between(0.15, 0.5)
  match dead_end {
    :between_walls => for side in [spread, -spread] {
      expect world.yard.build(slab.wall_along([tip, tip - inward.rotate(direction(side)) * 40]))
    }
    :wall_and_edge => {
      (tip, inward) = (vec2(150, 0), -direction(spread))
      expect world.yard.build(slab.wall_along([tip, tip + direction(spread * 2) * 40]))
    }
    :between_pebbles => for side in [F32(1), -1] {
      center = tip + inward.perpendicular() * (side * 14)
      expect world.yard.build(slab.pebble_at(center, 14, 1.5, inward.y.atan2(inward.x)))
    }
  }

  world.survey()
  var start = tip
  while world.room.at(start) < 0.8 { start -= inward * 0.2 }
  expect gets_out(world, start, inward, errand)
}

test "an ant that's built over doesn't come out in a crack that's too narrow for it" {
  set_time_limit(2m)
  seed = each(0..12)
  var world = World.under_way(:bare, seed), dice = Dice(seed)
  for k in 0..18 {
    before = world.ants.map(ant => ant.at)
    path = List.filled_by(3, _ => vec2(dice.between(100, 160), dice.between(60, 120)))
    use_tool(edit world, if k % 3 == 0 { :pebble } else { :wall }, path)
    for id, ant in world.ants { expect ant.at == before[id] or world.room.at(ant.at) > 0.7 }
  }
}
