// The Wall tool, and the trimming of walls that Door and Erase both do.
import shading { Vec2 }
import ../rules/clearance { Disc }
import ../rules/yard { Obstacle, Yard }
import ./refusal { Refusal }
import ./slab

// The wall is left out wherever it would cross a cracker or the nest, or leave the slab.
pub fn lay(edit yard: Yard, path: [Vec2]) {
  pieces = stretches_of(slab.wall_along(path), disc => {
    slab.is_building_land(disc) and yard.can_build(Obstacle { material: :wall, discs: [disc] })
  })

  if pieces.is_empty() { fail Refusal.no_room }
  for piece in pieces { _ = yard.build(piece) }
}

// Leaves only the discs of wall that `keeps` chooses, and returns whether any went.
pub fn trim(edit yard: Yard, keeps: fn(Disc) -> Bool) -> Bool {
  var has_cut = false
  for which in reverse 0..yard.obstacles.size {
    if yard.obstacles[which].material != :wall or yard.obstacles[which].discs.all(keeps) {
      continue
    }

    for piece in stretches_of(yard.demolish(which), keeps) { _ = yard.build(piece) }
    has_cut = true
  }

  has_cut
}

// The unbroken stretches that are left of a wall.
fn stretches_of(wall: Obstacle, keeps: fn(Disc) -> Bool) -> List<Obstacle> {
  var stretches: List<List<Disc>> = [[]]
  for disc in wall.discs {
    if keeps(disc) { stretches[stretches.size - 1].push(disc) } else { stretches.push([]) }
  }

  stretches.filter(discs => not discs.is_empty()).map(discs => Obstacle { material: :wall, discs })
}
