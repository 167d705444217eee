// The Door tool, which cuts every wall within a circle. Lengths are in millimeters.
import shading { Vec2 }
import ../bakery/outline
import ../rules/clearance { Disc }
import ../rules/yard { Obstacle, Yard }
import ./refusal { Refusal }
import ./slab
import ./stroke { Circle, Stroke }
import ./walls

// It's for a tap.
const usual_width = 22

// Even the narrowest door finds a wall that's this far off.
const leeway = 8

// A drag runs along a wall, and not across it, if the sine of the angle between them is less than
// this. That's about 45 degrees.
const steepest_slant = 0.7

// A door is as wide as the stroke is long.
pub fn circle_of(stroke: Stroke) -> Circle {
  width = if stroke.is_tap() { usual_width } else { max(stroke.span().length(), 6) }
  Circle { center: stroke.path[0] + stroke.span() / 2, radius: width / 2 }
}

pub fn cut(edit yard: Yard, stroke: Stroke) {
  center = aim(stroke, yard.obstacles) else fail Refusal.no_wall
  radius = circle_of(stroke).radius
  has_cut = walls.trim(edit yard, disc => slab.distance_to(disc, center) >= radius)
  if not has_cut { fail Refusal.no_wall }
}

// `across` is at right angles to the wall, or zero for a post that stands alone.
data Brick { disc: Disc, across: Vec2 }

// The middle of the stroke's door, or none if there's no wall near it. The aim needn't be exact, so
// the door is moved sideways onto a wall. It's never moved along one, since the stroke chose that
// stretch, whether or not it has a gap in it.
fn aim(stroke: Stroke, obstacles: [Obstacle]) -> Vec2? {
  door = circle_of(stroke)
  bricks = obstacles.filter(obstacle => obstacle.material == :wall).flat_map(bricks_of)
  near =
    bricks.filter(brick => slab.distance_to(brick.disc, door.center) <= max(door.radius, leeway))
  nearest = try near.min_by(brick => slab.distance_to(brick.disc, door.center))

  // A long drag along a wall says for itself which way is sideways. Its middle may be in a gap, or
  // inside a bend, so the wall is sought all along it.
  (from, to) = (stroke.path[0], stroke.path[stroke.path.size - 1])
  way = stroke.span().normalize_or_zero()
  is_long = stroke.span().length() > 2 * leeway
  if is_long and near.any(brick => brick.across.dot(way).abs() < steepest_slant) {
    beside =
      try bricks.min_by(brick => outline.distance_to_edge(brick.disc.center.in_mm(), from, to))
    return in_line_with(beside.disc, door.center, way.perpendicular())
  }

  in_line_with(nearest.disc, door.center, nearest.across)
}

fn in_line_with(disc: Disc, at: Vec2, across: Vec2) -> Vec2 {
  at + across * (disc.center.in_mm() - at).dot(across)
}

// A wall's direction is taken over several discs, since one that's drawn by hand wobbles.
fn bricks_of(wall: Obstacle) -> List<Brick> {
  List.filled_by(wall.discs.size, k => {
    (before, after) = (wall.discs[max(k - 3, 0)], wall.discs[min(k + 3, wall.discs.size - 1)])
    along = after.center.in_mm() - before.center.in_mm()
    Brick { disc: wall.discs[k], across: along.perpendicular().normalize_or_zero() }
  })
}
