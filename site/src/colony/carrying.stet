// What the ants that hold a grip do. None of this looks at the nest or at the way to it.
import shading { direction }
import ../rules/pull
import ../rules/roster { AntId }
import ./motion { Motion, Tug }
import ./ticks { tick_seconds }
import ./world { World }

pub fn step(edit world: World) {
  for which in 0..world.yard.loads.size {
    id = world.yard.loads[which].id
    tugs = pull_on(edit world, which)
    moved = move(edit world, which, tugs)
    world.hauls[id].note_effort(tugs, moved)
  }
}

// Each carrier feels how the load last moved at its own grip, and pulls.
fn pull_on(edit world: World, which: Size) -> List<Tug> {
  time = world.time()
  load = world.yard.loads[which]
  last_motion = world.hauls[load.id].motion
  var tugs = List<Tug>()
  for id, entry in world.roster.holds {
    hold = entry else continue
    if hold.grip.load != load.id { continue }

    edit ant = world.ants[id]
    handle = load.handle(hold.grip.place)
    felt = last_motion.at(handle.at - load.pose.center)
    whim = direction(ant.quirk * 237 + ant.whim(time * 0.3) * 3)
    ant.lean = pull.lean_into(ant.lean, felt, handle.outward, whim)
    force = pull.pull(hold, ant.lean)
    ant.keep_hold(handle, force, world.room)
    tugs.push(Tug { at: handle.at, force })

    // An ant that's being scraped along a wall soon has enough.
    if world.room.at(ant.at) < -0.5 { ant.patience = max(ant.patience - 12, 0) }
  }

  tugs
}

// Proposes a move to the yard, which refuses it if the crew is too small. Returns how the load
// went.
fn move(edit world: World, which: Size, tugs: [Tug]) -> Motion {
  from = world.yard.loads[which].pose
  var tried =
    motion.under(tugs, world.yard.loads[which]).sliding(world.yard.loads[which], world.yard)

  // Sliding is only approximate in a tight spot, where a shorter move may still fit.
  for _ in 0..3 {
    to = from.moved(tried.velocity * tick_seconds, tried.spin * tick_seconds)
    if world.yard.carry(which, to, world.roster) { return tried }
    tried = Motion { velocity: tried.velocity / 3, spin: tried.spin / 3 }
  }

  Motion {}
}

pub fn let_go(edit world: World, id: AntId) {
  world.roster.let_go(id)
  world.ants[id].begin(:roaming, world.dice.between(2, 5))
}
