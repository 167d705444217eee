// What the ants that hold a grip do. None of this looks at the nest or at the way to it.
import shading { Vec2, direction }
import ../rules/pull
import ../rules/roster { AntId, Hold }
import ../rules/yard { Load }
import ./ant { Ant }
import ./motion { Motion, Tug }
import ./ticks { tick_seconds }
import ./world { World }

pub fn step(edit world: World) {
  // The yard judges by whatever roster it's shown, and this shows it the world's own.
  claim world.yard.loads.size == old world.yard.loads.size
  claim every which, load in old world.yard.loads {
    load.crew_size(old world.roster) >= load.shape.quorum
      or identical(world.yard.loads[which], load)
  }

  for which in 0..world.yard.loads.size {
    id = world.yard.loads[which].id
    tugs = pull_on(edit world, which)
    moved = move(edit world, which, tugs)
    world.hauls[id].motion = moved
    world.hauls[id].crew.note_effort(tugs)
  }
}

fn pull_on(edit world: World, which: Size) -> List<Tug> {
  // Nothing is added to a carrier's effort on its way to the load.
  claim every tug in result {
    is_from_a_carrier(tug, old world.yard.loads[which], old world)
  }

  time = world.time()
  load = world.yard.loads[which]
  last_motion = world.hauls[load.id].motion
  var tugs = List<Tug>()
  for id, entry in world.roster.holds {
    hold = entry else continue
    if hold.grip.load != load.id { continue }

    edit ant = world.ants[id]
    effort = effort_of(ant, hold, load, last_motion, time)
    ant.lean = effort.lean
    ant.keep_hold(load.handle(hold.grip.place), effort.tug.force, world.room)
    tugs.push(effort.tug)

    // An ant that's being scraped along a wall soon has enough.
    if world.room.at(ant.at) < -0.5 { ant.patience = max(ant.patience - 12, 0) }
  }

  tugs
}

spec fn is_from_a_carrier(tug: Tug, load: Load, world: World) -> Bool {
  haul = world.hauls.get(load.id) else return false
  any id, entry in world.roster.holds {
    entry is some(hold)
      and hold.grip.load == load.id
      and world.ants.get(id) is some(ant)
      and identical(tug, effort_of(ant, hold, load, haul.motion, world.time()).tug)
  }
}

data Effort { lean: Vec2, tug: Tug }

// A carrier feels how the load last moved at its own grip, and pulls.
fn effort_of(ant: Ant, hold: Hold, load: Load, last_motion: Motion, time: F32) -> Effort {
  claim identical(result.tug.force, pull.pull(hold, result.lean))

  handle = load.shape.handles[hold.grip.place]
  (arm, outward) = (handle.at.rotate(load.pose.facing), handle.outward.rotate(load.pose.facing))
  whim = direction(ant.quirk * 237 + ant.whim(time * 0.3) * 3)
  lean = pull.lean_into(ant.lean, last_motion.at(arm), outward, whim)
  Effort { lean, tug: Tug { arm, force: pull.pull(hold, lean) } }
}

// Take a carrier that has forgotten, and its twin, which holds the same grip of a load that lies
// anywhere else, and once knew some other way home. They do exactly the same, so neither can be
// heeding the nest.
pub proof fn a_forgetful_carrier_is_blind(
  ant: Ant,
  hold: Hold,
  load: Load,
  twin: Ant,
  twins_hold: Hold,
  twins_load: Load,
  last_motion: Motion,
  time: F32,
) {
  require hold.memory == 0 and twins_hold.memory == 0
  require hold.grip.place == twins_hold.grip.place and hold.grip.place < load.shape.handles.size
  require identical(ant.lean, twin.lean) and identical(ant.quirk, twin.quirk)
  require identical(load.shape, twins_load.shape)
  require identical(load.pose.facing, twins_load.pose.facing)
  claim identical(
    effort_of(ant, hold, load, last_motion, time),
    effort_of(twin, twins_hold, twins_load, last_motion, time),
  )
}

// Proposes a move to the yard, which refuses it if the crew is too small. Returns how the load
// went.
fn move(edit world: World, which: Size, tugs: [Tug]) -> Motion {
  from = world.yard.loads[which].pose
  var tried =
    motion.under(tugs, world.yard.loads[which]).sliding(world.yard.loads[which], world.yard)

  // Sliding is only approximate in a tight spot, where a shorter move may still fit.
  for _ in 0..3 {
    to = from.moved(tried.velocity * tick_seconds, tried.spin * tick_seconds)
    if world.yard.carry(which, to, world.roster) { return tried }
    tried = Motion { velocity: tried.velocity / 3, spin: tried.spin / 3 }
  }

  Motion {}
}

// A carrier may have been dragged into a wall. It climbs back to its grip before it lets go, so
// that it can't come out on the far side.
pub fn let_go(edit world: World, id: AntId) {
  if world.room.at(world.ants[id].at) < 0 and world.roster.holds[id]?.grip is some(grip) {
    load = world.yard.loads.first_where(load => load.id == grip.load)
      else panic("a crew lets go before its load is removed")
    world.ants[id].shift_to(load.handle(grip.place).at)
  }

  world.roster.let_go(id)
  world.ants[id].begin(:roaming, world.dice.between(2, 5))
}
