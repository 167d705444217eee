// One load as it was at one moment, with its carriers and the obstacles around it.
import shading { Vec2 }
import ../bakery/shape { Pose, Shape }
import ../rules/clearance
import ../rules/roster { Hold, Roster, Ticks }
import ../rules/yard { Obstacle, Yard, rim_at }
import ./ant { Ant }
import ./mood { Mood }

// As much of an ant as it takes to draw it.
pub data Glimpse {
  at: Vec2,
  heading: Vec2,
  quirk: F32,
  walked: F32,
  way_home: Vec2?,
  memory: Ticks,
  has_morsel: Bool,
}

pub fn Glimpse.new(ant: Ant, hold: Hold?) -> Glimpse {
  Glimpse {
    at: ant.at,
    heading: ant.heading,
    quirk: ant.quirk,
    walked: ant.walked,
    way_home: hold?.recall(),
    memory: hold?.memory else 0,
    has_morsel: ant.errand == :delivering,
  }
}

// It can only be taken from a yard, and can't be changed afterward.
pub type Snapshot {
  pub readonly shape: Frozen<Shape>,
  pub readonly pose: Pose,
  pub readonly obstacles: Frozen<List<Obstacle>>,
  pub readonly carriers: List<Glimpse>,
  pub readonly mood: Mood,
}
  // A replay never shows a cracker's rim in a wall or a pebble.
  claim every obstacle in @obstacles { clearance.is_clear(rim_at(@shape, @pose), obstacle.discs) }

pub fn Snapshot.new(yard: Yard, which: Size, mood: Mood, roster: Roster, ants: [Ant]) -> Snapshot {
  require which < yard.loads.size
  claim identical(result.shape, yard.loads[which].shape)
  claim identical(result.pose, yard.loads[which].pose)
  claim identical(result.obstacles, yard.obstacles)

  load = yard.loads[which]
  var carriers = List<Glimpse>()
  for id, hold in roster.holds {
    if hold?.grip.load == load.id { carriers.push(Glimpse(ants[id], hold)) }
  }

  Snapshot { shape: load.shape, pose: load.pose, obstacles: yard.obstacles, carriers, mood }
}
