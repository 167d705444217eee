// How a load answers the pulls on it. At this size friction beats momentum, so a load goes as fast
// as it's pulled, and stops as soon as it isn't.
import shading { Vec2, vec2 }
import ../rules/clearance { Disc }
import ../rules/yard { Load, Yard }
import ./slab
import ./ticks { tick_seconds }

// In millimeters a second. A crew would reach it if the load weighed nothing.
const top_speed = 17

// Sliding aims a little wide of the yard's margin, so that rounding doesn't get a move refused.
const berth = F32(clearance.margin) / 1000 + 0.08

// Loads stay this many microns apart, which leaves room for the ants between them.
pub const gap_between_loads = 3_000

pub data Tug { at: Vec2, force: Vec2 }

// `spin` is in radians a second.
pub data Motion { velocity: Vec2 = Vec2.zero(), spin: F32 = 0 }

// The velocity of the spot that's `arm` away from the load's center.
pub fn Motion.at(self, arm: Vec2) -> Vec2 { @velocity + arm.perpendicular() * @spin }

fn Motion.add(edit self, arm: Vec2, push: Vec2, load: Load) {
  @velocity += push
  @spin += arm.cross(push) / turning_drag(load)
}

fn turning_drag(load: Load) -> F32 { load.shape.reach * load.shape.reach * 0.85 }

// How the load would move if nothing were in its way.
pub fn under(tugs: [Tug], load: Load) -> Motion {
  // An ant that pulls harder can't walk any faster for it.
  drag = (tugs.sum(tug => max(tug.force.length(), 1)) + F32(load.shape.quorum)) / top_speed
  var motion = Motion {}
  for tug in tugs {
    motion.add(tug.at - load.pose.center, tug.force / drag, load)
  }

  motion
}

// What's left of a motion once the things in its way have pushed back, so that the load slides
// along walls and pivots around corners. Each push can spoil another, so it takes several rounds.
pub fn Motion.sliding(take self, load: Load, yard: Yard) -> Motion {
  contacts = contacts_of(load, yard)
  for _ in 0..16 {
    for contact in contacts {
      excess = -@at(contact.arm).dot(contact.normal) - contact.closing_speed
      if excess <= 0 { continue }
      give = 1 + contact.arm.cross(contact.normal).powi(2) / turning_drag(load)
      @add(contact.arm, contact.normal * (excess / give), load)
    }
  }

  self
}

// A point of the rim that's about to meet something, and may only near it at `closing_speed`.
data Contact { arm: Vec2, normal: Vec2, closing_speed: F32 }

fn contacts_of(load: Load, yard: Yard) -> List<Contact> {
  discs = discs_near(load, yard)
  load.rim.filter_map(point => {
    at = point.in_mm()
    (distance, normal) = nearest_surface(at, discs)
    if distance > berth + 0.6 { return none }

    // A point that's too near already is eased out slowly.
    Contact {
      arm: at - load.pose.center,
      normal,
      closing_speed: max((distance - berth) / tick_seconds, -1),
    }
  })
}

fn discs_near(load: Load, yard: Yard) -> List<Disc> {
  var discs = List<Disc>()
  for obstacle in yard.obstacles {
    for disc in obstacle.discs {
      if is_in_reach(disc, load) { discs.push(disc) }
    }
  }

  for other in yard.loads {
    if other.id == load.id { continue }
    for center in other.rim {
      disc = Disc { center, radius: gap_between_loads }
      if is_in_reach(disc, load) { discs.push(disc) }
    }
  }

  discs
}

fn is_in_reach(disc: Disc, load: Load) -> Bool {
  slab.distance_to(disc, load.pose.center) < load.shape.reach + 2
}

// The distance to the nearest disc or edge of the slab, and the direction away from it.
fn nearest_surface(at: Vec2, discs: [Disc]) -> (F32, Vec2) {
  to_edge = slab.distance_to_edge(at)
  if discs.min_by(disc => slab.distance_to(disc, at)) is some(disc)
      and slab.distance_to(disc, at) < to_edge {
    return (slab.distance_to(disc, at), (at - disc.center.in_mm()).normalize_or_zero())
  }

  inside = at.max(vec2(2, 2)).min(slab.size - 2)
  (to_edge, (inside - at).normalize_or_zero())
}
