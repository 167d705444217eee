// All that one frame shows. The world and a replay each make one, and are then drawn alike.
import ../bakery/shape { Shape }
import ../colony/eating { meal_length }
import ../colony/journey
import ../colony/replay { Replay }
import ../colony/snapshot { Glimpse }
import ../colony/ticks { tick_seconds }
import ../colony/world { World }
import ../rules/roster { LoadId }
import ../rules/yard { Obstacle }
import ./chalk { Outlines }
import ./crackers { Cracker }

// A cracker, with what it takes to find its stencil or to cut one.
pub data Piece { load: LoadId, shape: Frozen<Shape>, cracker: Cracker }

// `time` is in seconds.
pub data Tableau {
  time: F32,
  chalk: List<Outlines>,
  obstacles: Frozen<List<Obstacle>>,
  pieces: List<Piece>,
  ants: List<Glimpse>,
}

pub fn of_world(world: World) -> Tableau {
  Tableau {
    time: world.time(),
    chalk: world.trails.map((_, trail) => Outlines(trail, world.tick)),
    obstacles: world.yard.obstacles,
    pieces: pieces_in(world),
    ants: ants_outdoors(world),
  }
}

// It has its one cracker and that one's carriers, and its chalk doesn't fade.
pub fn of_replay(replay: Replay) -> Tableau {
  (trip, seen) = (replay.journey, replay.snapshot())
  cracker = Cracker { flavor: trip.flavor, pose: seen.pose }
  Tableau {
    time: F32(replay.age()) * tick_seconds,
    chalk: [Outlines(replay.chalk(), none)],
    obstacles: seen.obstacles,
    pieces: [Piece { load: journey.load_of(trip.number), shape: seen.shape, cracker }],
    ants: seen.carriers,
  }
}

// The meals come first, so a load that's carried onto one is drawn over it.
fn pieces_in(world: World) -> List<Piece> {
  var pieces = List<Piece>()
  for meal in world.meals {
    eaten = F32(world.tick - meal.began) / meal_length
    cracker = Cracker { flavor: meal.flavor, pose: meal.load.pose, eaten: eaten * eaten }
    pieces.push(Piece { load: meal.load.id, shape: meal.load.shape, cracker })
  }

  for load in world.yard.loads {
    haul = world.hauls[load.id]
    cracker = Cracker { flavor: haul.flavor, pose: load.pose, height: haul.fall.height() }
    pieces.push(Piece { load: load.id, shape: load.shape, cracker })
  }

  pieces
}

fn ants_outdoors(world: World) -> List<Glimpse> {
  var outdoors = List<Glimpse>()
  for id, ant in world.ants {
    if ant.errand != :indoors { outdoors.push(Glimpse(ant, world.roster.holds[id])) }
  }

  outdoors
}
