import shading { vec2 }
import ./tools { Stroke }
import ./world { World }

// Sends one ant into a dead end, with the rest of the colony indoors. Returns whether it's well
// clear again within ten seconds.
fn gets_out(take world: World, start: Vec2, heading: Vec2, errand: Errand) -> Bool {
  for edit ant in world.ants { ant.begin(:indoors, 60) }
  world.ants[0].shift_to(start)
  world.ants[0].heading = heading
  world.ants[0].begin(errand, 60)
  for _ in 0..10 * 60 {
    world.step()
    if (world.ants[0].at - start).length() > 15 { return true }
  }

  false
}

test "a scout that walks into a V of walls comes out again" {
  var world = World(:bare, each(0..20))
  tools.apply(edit world, Stroke {
    tool: :wall,
    path: [vec2(110, 86), vec2(150, 95), vec2(110, 102)],
  })

  expect gets_out(world, vec2(128, 95), vec2(1, 0), :scouting)
}
