// Undo, which puts back the walls and pebbles that stood before the viewer's latest stroke.
import ./refusal { Refusal }
import ./world { World }

// Takes back the newest stroke in the history, if there is one.
pub fn undo(edit world: World) {
  // The walls and pebbles are as they were before that stroke, and the one before it is next.
  spec changes = old world.history.changes
  claim if succeeds and changes.last() is some(newest) {
    identical(world.yard.obstacles, newest.before)
      and identical(world.history.changes[..], changes[..changes.size - 1])
  } else {
    identical(world, old world)
  }

  // It's refused only for a cracker that's in the way.
  claim fails
    == (changes.last() is some(newest)
      and any obstacle in newest.before { not old world.yard.can_build(obstacle) })

  // It turns nothing else back, and no cracker comes, goes or moves.
  claim world.tick == old world.tick and world.delivered == old world.delivered
  claim identical(world.yard.loads, old world.yard.loads)
  claim identical(world.logbook, old world.logbook) and identical(world.roster, old world.roster)

  // It leaves every crew's progress as it was.
  claim identical(world.hauls, old world.hauls)

  newest = world.history.changes.last() else return
  if not world.yard.restore(newest.before) { fail Refusal.cracker_in_the_way }
  world.history.forget_newest()
  world.survey()
}
