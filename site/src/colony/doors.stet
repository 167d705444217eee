// Where a door is cut. The aim needn't be exact, so the door is moved sideways onto a wall. It's
// never moved along one, since the stroke chose that stretch, whether or not it has a gap in it.
import shading { Vec2 }
import ../bakery/outline
import ../rules/clearance { Disc }
import ../rules/yard { Obstacle }
import ./slab
import ./tools { Stroke }

// Even the narrowest door finds a wall that's this many millimeters off.
const leeway = 8

// `across` is at right angles to the wall, or zero for a post that stands alone.
data Brick { disc: Disc, across: Vec2 }

// The middle of the stroke's door, or none if there's no wall near it.
pub fn aim(stroke: Stroke, obstacles: [Obstacle]) -> Vec2? {
  door = stroke.doorway()
  bricks = obstacles.filter(obstacle => obstacle.material == :wall).flat_map(bricks_of)
  near =
    bricks.filter(brick => slab.distance_to(brick.disc, door.center) <= max(door.radius, leeway))
  nearest = try near.min_by(brick => slab.distance_to(brick.disc, door.center))

  // A long drag along a wall says for itself which way is sideways. Its middle may be in a gap, or
  // inside a bend, so the wall is sought all along it.
  (from, to) = (stroke.path[0], stroke.path[stroke.path.size - 1])
  way = (to - from).normalize_or_zero()
  if (to - from).length() > 2 * leeway and near.any(brick => brick.across.dot(way).abs() < 0.7) {
    beside =
      try bricks.min_by(brick => outline.distance_to_edge(brick.disc.center.in_mm(), from, to))
    return in_line_with(beside.disc, door.center, way.perpendicular())
  }

  in_line_with(nearest.disc, door.center, nearest.across)
}

fn in_line_with(disc: Disc, at: Vec2, across: Vec2) -> Vec2 {
  at + across * (disc.center.in_mm() - at).dot(across)
}

// A wall's direction is taken over several discs, since one that's drawn by hand wobbles.
fn bricks_of(wall: Obstacle) -> List<Brick> {
  List.filled_by(wall.discs.size, k => {
    (before, after) = (wall.discs[max(k - 3, 0)], wall.discs[min(k + 3, wall.discs.size - 1)])
    along = after.center.in_mm() - before.center.in_mm()
    Brick { disc: wall.discs[k], across: along.perpendicular().normalize_or_zero() }
  })
}
