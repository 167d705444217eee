// Hands a stroke to its tool, each of which has its own file, and keeps it for Undo.
import ./crackers
import ./doors
import ./eraser
import ./history { Change }
import ./pebbles
import ./stroke { Stroke }
import ./walls
import ./world { World }

pub fn apply(edit world: World, stroke: Stroke) {
  // Only a door or the eraser takes anything away from the walls and pebbles.
  claim if stroke.tool is :cracker | :wall | :pebble {
    identical(world.yard.obstacles[..old world.yard.obstacles.size], old world.yard.obstacles[..])
  }

  // A stroke can be undone if it changed a wall or a pebble, which one that's refused never does.
  claim if fails or stroke.tool == :cracker {
    identical(world.yard.obstacles, old world.yard.obstacles)
  }

  claim if world.yard.obstacles != old world.yard.obstacles {
    spec dropped = if old world.history.changes.size == 20 { 1 } else { 0 }
    spec added = Change { tool: stroke.tool, before: old world.yard.obstacles }
    identical(world.history.changes, old world.history.changes[dropped..] + [added])
  } else {
    identical(world.history, old world.history)
  }

  // It leaves every crew's progress as it was.
  claim if stroke.tool != :cracker {
    every id, haul in world.hauls { identical(old world.hauls.get(id), some(haul)) }
  }

  before = copy world.yard.obstacles
  match stroke.tool {
    :cracker => return crackers.drop(edit world, stroke)
    :wall => walls.lay(edit world.yard, stroke.path)
    :door => doors.cut(edit world.yard, stroke)
    :pebble => pebbles.set_down(edit world, stroke)
    :erase => eraser.rub(edit world, stroke.path)
  }

  if world.yard.obstacles != before { world.history.add(Change { tool: stroke.tool, before }) }
  world.survey()
}
