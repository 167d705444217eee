// Free ants make way for each other, and for the carriers, so that a crowd doesn't become a heap.
import shading { Vec2 }
import ./ant { Ant }

// In millimeters. A nudge is weak enough that it can't push an ant into a wall.
const elbow_room = 3.2
const strongest_nudge = 0.25

// How far each ant is pushed in this tick. Taken from left to right, an ant only has to be compared
// with the few that come just after it.
pub fn nudges(ants: [Ant]) -> List<Vec2> {
  var outdoors = List.filled_by(ants.size, id => id).filter(id => ants[id].errand != :indoors)
  outdoors.sort_with((a, b) => ants[a].at.x < ants[b].at.x)

  var pushes = List.filled(ants.size, Vec2.zero())
  for rank, id in outdoors {
    for other in outdoors[rank + 1..] {
      offset = ants[other].at - ants[id].at
      if offset.x > elbow_room { break }
      if offset.length() > elbow_room { continue }
      push = offset.normalize_or_zero() * (1 - offset.length() / elbow_room)
      pushes[other] += push
      pushes[id] -= push
    }
  }

  pushes.map(push => push * (strongest_nudge / max(push.length(), 0.5)))
}
