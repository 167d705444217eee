// What the viewer can do to the world. Each use of a tool is one stroke, from press to release.
import ../bakery/dough
import ../bakery/outline
import ../bakery/shape { Pose, Shape }
import ./doors
import ./dropping
import ./eraser
import ./history { Change }
import ./pebbles
import ./refusal { Refusal }
import ./stroke { Stroke }
import ./walls
import ./world { World }

// With more than this, the colony would be spread too thin to lift any of them.
const most_crackers = 16

pub fn apply(edit world: World, stroke: Stroke) {
  // Only a door or the eraser takes anything away from the walls and pebbles.
  claim if stroke.tool is :cracker | :wall | :pebble {
    identical(world.yard.obstacles[..old world.yard.obstacles.size], old world.yard.obstacles[..])
  }

  // A stroke can be undone if it changed a wall or a pebble, which one that's refused never does.
  claim if fails or stroke.tool == :cracker {
    identical(world.yard.obstacles, old world.yard.obstacles)
  }

  claim if world.yard.obstacles != old world.yard.obstacles {
    spec dropped = if old world.history.changes.size == 20 { 1 } else { 0 }
    spec added = Change { tool: stroke.tool, before: old world.yard.obstacles }
    identical(world.history.changes, old world.history.changes[dropped..] + [added])
  } else {
    identical(world.history, old world.history)
  }

  // It leaves every crew's progress as it was.
  claim if stroke.tool != :cracker {
    every id, haul in world.hauls { identical(old world.hauls.get(id), some(haul)) }
  }

  before = copy world.yard.obstacles
  match stroke.tool {
    :cracker => return drop_cracker(edit world, stroke)
    :wall => walls.lay(edit world.yard, stroke.path)
    :door => doors.cut(edit world.yard, stroke)
    :pebble => pebbles.set_down(edit world, stroke)
    :erase => eraser.rub(edit world, stroke.path)
  }

  if world.yard.obstacles != before { world.history.add(Change { tool: stroke.tool, before }) }
  world.survey()
}

// Takes back the newest stroke in the history, if there is one.
pub fn undo(edit world: World) {
  // The walls and pebbles are as they were before that stroke, and the one before it is next.
  spec changes = old world.history.changes
  claim if succeeds and changes.last() is some(newest) {
    identical(world.yard.obstacles, newest.before)
      and identical(world.history.changes[..], changes[..changes.size - 1])
  } else {
    identical(world, old world)
  }

  // It's refused only for a cracker that's in the way.
  claim fails
    == (changes.last() is some(newest)
      and any obstacle in newest.before { not old world.yard.can_build(obstacle) })

  // It turns nothing else back, and no cracker comes, goes or moves.
  claim world.tick == old world.tick and world.delivered == old world.delivered
  claim identical(world.yard.loads, old world.yard.loads)
  claim identical(world.logbook, old world.logbook) and identical(world.roster, old world.roster)

  // It leaves every crew's progress as it was.
  claim identical(world.hauls, old world.hauls)

  newest = world.history.changes.last() else return
  if not world.yard.restore(newest.before) { fail Refusal.cracker_in_the_way }
  world.history.forget_newest()
  world.survey()
}

fn drop_cracker(edit world: World, stroke: Stroke) {
  if world.yard.loads.size >= most_crackers { fail Refusal.too_many_crackers }
  (cracker, center) = if stroke.is_tap() {
    (dropping.next_from_the_box(edit world), stroke.path[0])
  } else {
    baked = dough.bake(stroke.path)
    (Shape(baked), outline.centroid(baked))
  }

  if dropping.drop_near(edit world, cracker, Pose { center }) is none { fail Refusal.no_room }
}

// Drops the cracker of a journey that's in the logbook, as it lay when that journey began.
pub fn try_again(edit world: World, number: Int) {
  claim identical(world.yard.obstacles, old world.yard.obstacles)
  claim identical(world.roster, old world.roster) and identical(world.history, old world.history)

  // A refusal makes no row.
  claim if fails { identical(world.logbook, old world.logbook) }
  claim if old world.yard.loads.size >= 16 { fails }

  if world.yard.loads.size >= most_crackers { fail Refusal.too_many_crackers }
  earlier = world.logbook.find(number) else panic("only a journey that's listed can be tried again")
  first = copy earlier.first()
  landed = dropping.drop_near(edit world, first.shape, first.pose, origin: :again_of(number))
  if landed is none { fail Refusal.no_room }
}
