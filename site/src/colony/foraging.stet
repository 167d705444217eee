// What the free ants do: scout, follow the scent to a load, take hold of it, and go home.
import shading { Vec2, direction, smoothstep }
import ../rules/roster { AntId, Grip }
import ../rules/yard { Load }
import ./ant { Ant }
import ./carrying
import ./field { Field, Goal }
import ./jostling
import ./slab
import ./ticks { ticks_in }
import ./world { World }

// An ant notices a free grip from this many millimeters away.
const sensing_range = 14

pub fn step(edit world: World) {
  // A carrier can't freshen its memory by letting go and taking hold again in one tick.
  claim world.roster.holds.size == old world.roster.holds.size
  claim every id, before in old world.roster.holds {
    before is none or world.roster.holds[id] is none or identical(world.roster.holds[id], before)
  }

  for id, nudge in jostling.nudges(world.ants) {
    invariant every other, before in old world.roster.holds {
      identical(world.roster.holds[other], before)
        or (other < id and (before is none or world.roster.holds[other] is none))
    }

    if world.ants[id].patience > 0 {
      world.ants[id].patience -= 1
    } else if world.roster.holds[id] is none {
      change_errand(edit world, id)
    } else {
      carrying.let_go(edit world, id)
    }

    if world.roster.holds[id] is none and world.ants[id].errand != :indoors {
      walk(edit world, id, nudge)
    }
  }
}

// The scent leads to the free grips of the loads that have been found and are short of hands. One
// that's still too heavy for its crew calls from much farther off.
pub fn scent_of_food(world: World) -> Field {
  var goals = List<Goal>()
  for load in world.yard.loads {
    crew = world.hauls[load.id].crew
    if not crew.has_found_load or crew.size > crew.is_held.size * 3 / 4 { continue }
    extra: F32 = if crew.size < load.shape.quorum * 3 / 2 { 0 } else { 150 }
    for place, is_held in crew.is_held {
      if not is_held { goals.push(Goal { at: load.handle(place).stance(), extra }) }
    }
  }

  field.walks_to(goals, world.room)
}

fn change_errand(edit world: World, id: AntId) {
  edit ant = world.ants[id]
  edit dice = world.dice
  smells_food = world.food.has_way_from(ant.at)
  if ant.errand != :indoors and dice.chance(0.25) {
    ant.begin(:homing, 40)
  } else if ant.errand != :answering and smells_food and dice.chance(0.7) {
    ant.begin(:answering, dice.between(8, 20))
  } else {
    ant.begin(:scouting, dice.between(6, 20))
  }
}

fn walk(edit world: World, id: AntId, nudge: Vec2) {
  claim world.roster.holds.size == old world.roster.holds.size
  claim every other, before in old world.roster.holds {
    other == id or identical(world.roster.holds[other], before)
  }

  // An ant that has just left a load doesn't take hold.
  claim if old world.ants[id].errand == :roaming { identical(world.roster, old world.roster) }

  var wish = wish_of(world.ants[id], world)
  if world.ants[id].errand is :scouting | :answering
      and nearest_vacancy(world, world.ants[id].at) is some(vacancy) {
    offset = vacancy.stance - world.ants[id].at
    if offset.length() < 1.2 { return take_hold(edit world, id, vacancy.grip) }
    wish = offset.normalize_or_zero()
  }

  time = world.time()
  edit ant = world.ants[id]
  ant.walk(wish, nudge, world.room, time)
  if ant.errand is :homing | :delivering and (ant.at - slab.nest).length() < 1.5 {
    ant.begin(:indoors, world.dice.between(0.5, 3))
  }

  // An ant that has come to the end of the scent looks around for itself.
  if ant.errand == :answering and world.food.at(ant.at) < 4 {
    ant.begin(:scouting, world.dice.between(2, 8))
  }
}

// Where the ant's errand takes it, allowing for the crews that are in its way.
fn wish_of(ant: Ant, world: World) -> Vec2 {
  var wish = match ant.errand {
    :homing | :delivering => ant.heading * 0.3 - world.home.uphill(ant.at)
    :answering => ant.heading * 0.3 - world.food.uphill(ant.at)
    else => ant.heading
  }

  for load in world.yard.loads { wish += detour_around(load, ant) }
  wish
}

fn detour_around(load: Load, ant: Ant) -> Vec2 {
  local = load.pose.local(ant.at)
  if local.length() > load.shape.reach + 11 { return Vec2.zero() }
  nearest = load.shape.handles.min_by(handle => (handle.at - local).length_squared())
    else return Vec2.zero()

  outward = nearest.outward.rotate(load.pose.facing)
  sideways = outward.perpendicular() * outward.cross(ant.heading).sign()
  distance = (local - nearest.at).length().copysign((local - nearest.at).dot(nearest.outward))
  (outward * 1.6 + sideways * 0.8) * smoothstep(11, 5, distance)
}

data Vacancy { grip: Grip, stance: Vec2 }

fn nearest_vacancy(world: World, from: Vec2) -> Vacancy? {
  var nearest: Vacancy? = none, least: F32 = sensing_range
  for load in world.yard.loads {
    if (load.pose.center - from).length() > load.shape.reach + sensing_range { continue }
    if not world.hauls[load.id].fall.is_over() { continue }
    for place, is_held in world.hauls[load.id].crew.is_held {
      if is_held { continue }
      stance = load.handle(place).stance()
      if (stance - from).length() < least and is_open_ground(world.room, from, stance) {
        nearest = Vacancy { grip: Grip { load: load.id, place }, stance }
        least = (stance - from).length()
      }
    }
  }

  nearest
}

fn is_open_ground(room: Field, from: Vec2, to: Vec2) -> Bool {
  Int(4).all_below(k => room.at(to.mix(from, F32(k) / 4)) > 0.6)
}

// This is the last that the ant sees of the way home, and it doesn't see it perfectly. If it's
// walled in, it still knows which way the nest lies.
fn take_hold(edit world: World, id: AntId, grip: Grip) {
  edit ant = world.ants[id]
  bearing = world.home.bearing(ant.at) else (slab.nest - ant.at).normalize_or_zero()
  way_home = bearing.rotate(direction(world.dice.between(-0.3, 0.3)))
  if world.roster.take_hold(id, grip, way_home, ticks_in(world.memory_seconds)) {
    ant.lean = Vec2.zero()
    ant.patience = ticks_in(world.dice.between(6, 90))
  }
}
