// How a load answers the pulls on it. At this size friction beats momentum, so a load goes as fast
// as it's pulled, and stops as soon as it isn't.
import shading { Vec2, vec2 }
import ../rules/clearance { Disc }
import ../rules/yard { Load, Yard }
import ./slab
import ./ticks { tick_seconds }

// In millimeters a second. A crew would reach it if the load weighed nothing.
const top_speed = 17

// Sliding aims a little wide of the yard's margin, so that rounding doesn't get a move refused.
const berth = F32(clearance.margin) / 1000 + 0.08

// Loads stay this many microns apart, which leaves room for the ants between them.
pub const gap_between_loads = 3_000

// `arm` runs from the load's center to the grip.
pub data Tug { arm: Vec2, force: Vec2 }

// `spin` is in radians a second.
pub data Motion { velocity: Vec2 = Vec2.zero(), spin: F32 = 0 }

// The velocity of the spot that's `arm` away from the load's center.
pub fn Motion.at(self, arm: Vec2) -> Vec2 { @velocity + arm.perpendicular() * @spin }

fn Motion.add(edit self, arm: Vec2, push: Vec2, load: Load) {
  @velocity += push
  @spin += arm.cross(push) / turning_drag(load)
}

fn turning_drag(load: Load) -> F32 { load.shape.reach * load.shape.reach * 0.85 }

// How the load would move if nothing were in its way.
pub fn under(tugs: [Tug], load: Load) -> Motion {
  // An ant that pulls harder can't walk any faster for it.
  drag = (tugs.sum(tug => max(tug.force.length(), 1)) + F32(load.shape.quorum)) / top_speed
  var motion = Motion {}
  for tug in tugs { motion.add(tug.arm, tug.force / drag, load) }
  motion
}

// What's left of a motion once the things in its way have pushed back, so that the load slides
// along walls and pivots around corners. Each push can spoil another, so it takes several rounds.
pub fn Motion.sliding(take self, load: Load, yard: Yard) -> Motion {
  contacts = contacts_of(load, yard)
  for _ in 0..16 {
    for contact in contacts {
      excess = -@at(contact.arm).dot(contact.normal) - contact.closing_speed
      if excess <= 0 { continue }
      give = 1 + contact.arm.cross(contact.normal).powi(2) / turning_drag(load)
      @add(contact.arm, contact.normal * (excess / give), load)
    }
  }

  self
}

// A point of the rim that's about to meet something, and may only near it at `closing_speed`.
data Contact { arm: Vec2, normal: Vec2, closing_speed: F32 }

// A disc in millimeters.
data Bumper { center: Vec2, radius: F32 }

fn contacts_of(load: Load, yard: Yard) -> List<Contact> {
  near_load = bumpers_near(load, yard)
  var contacts = List<Contact>()

  // Most of a rim is nowhere near anything, so the bumpers are narrowed down for each stretch of
  // it.
  for stretch in load.rim.chunks(9) {
    middle = stretch[stretch.size / 2].in_mm()
    near_stretch = near_load.filter(bumper => bumper.is_within(8, middle))
    for point in stretch {
      if contact_at(point.in_mm(), load, near_stretch) is some(contact) { contacts.push(contact) }
    }
  }

  contacts
}

fn contact_at(at: Vec2, load: Load, bumpers: [Bumper]) -> Contact? {
  (distance, normal) = nearest_surface(at, bumpers)
  if distance > berth + 0.6 { return none }

  // A point that's too near already is eased out slowly.
  closing_speed = max((distance - berth) / tick_seconds, -1)
  Contact { arm: at - load.pose.center, normal, closing_speed }
}

fn bumpers_near(load: Load, yard: Yard) -> List<Bumper> {
  var bumpers = List<Bumper>()
  for obstacle in yard.obstacles {
    for disc in obstacle.discs { add_if_near(edit bumpers, disc, load) }
  }

  for other in yard.loads {
    apart = (other.pose.center - load.pose.center).length() - other.shape.reach - load.shape.reach
    if other.id == load.id or apart > 5 { continue }
    for center in other.rim {
      add_if_near(edit bumpers, Disc { center, radius: gap_between_loads }, load)
    }
  }

  bumpers
}

fn add_if_near(edit bumpers: List<Bumper>, disc: Disc, load: Load) {
  bumper = Bumper { center: disc.center.in_mm(), radius: disc.radius_in_mm() }
  if bumper.is_within(load.shape.reach + 2, load.pose.center) { bumpers.push(bumper) }
}

fn Bumper.is_within(self, distance: F32, at: Vec2) -> Bool {
  (at - @center).length_squared() < (@radius + distance) * (@radius + distance)
}

// The distance to the nearest bumper or edge of the slab, and the direction away from it.
fn nearest_surface(at: Vec2, bumpers: [Bumper]) -> (F32, Vec2) {
  var least = slab.distance_to_edge(at), away = at.max(vec2(2, 2)).min(slab.size - 2) - at
  for bumper in bumpers {
    distance = (at - bumper.center).length() - bumper.radius
    if distance < least { (least, away) = (distance, at - bumper.center) }
  }

  (least, away.normalize_or_zero())
}
