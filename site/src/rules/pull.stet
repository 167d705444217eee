// Which way a carrier pulls. Nothing here is told where the nest is.
import shading { Vec2 }
import ./roster { Hold }

// A newcomer pulls as hard as this many of the others, which is how a few can steer a crowd.
const leader_strength = 2.6

// `lean` is the way that the ant has lately felt the load go.
pub fn pull(hold: Hold, lean: Vec2) -> Vec2 {
  claim if hold.recall() is some(way_home) { identical(result, way_home * leader_strength) }

  // Once an ant has forgotten, what it used to know makes no difference at all.
  claim if hold.memory == 0 { identical(result, lean) }

  if hold.recall() is some(way_home) { way_home * leader_strength } else { lean }
}

// A carrier's lean, one tick later. It turns toward the motion that the ant feels through its jaws,
// give or take a whim of its own. An ant in front can haul harder than one behind can shove.
pub fn lean_into(lean: Vec2, felt: Vec2, outward: Vec2, whim: Vec2) -> Vec2 {
  along = felt / (felt.length() + 1.6)
  wanted = (along + whim * 0.5) * (0.7 + 0.3 * outward.dot(along))
  lean.mix(wanted, 0.04)
}
