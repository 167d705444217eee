// What the simulation knows about a load, besides where it lies. A haul lasts only while its load
// is on the slab, and the ants act on it. The record that's kept for the viewer is a Journey.
import ../rules/roster { Roster }
import ../rules/yard { Load, Obstacle }
import ./crew { Crew }
import ./fall { Fall }
import ./mood { Mood }
import ./motion { Motion }
import ./progress { Progress }

// `flavor` says which dough and topping it's drawn with, and `motion` is how it last moved.
pub data Haul {
  flavor: Int,
  fall: Fall,
  crew: Crew,
  progress: Progress = Progress(),
  motion: Motion = Motion {},
  mood: Mood = :waiting,
}

pub fn Haul.new(load: Load, flavor: Int, fall: Fall) -> Haul {
  Haul { flavor, fall, crew: Crew(load.shape.handles.size) }
}

// One tick passes. Free ants go by the fall and the crew, for the scent and for a grip to take.
// The mood and the progress decide when the load may be eaten or gnawed in two. None of it steers a
// carrier, which never learns `walk_home`.
pub fn Haul.step(
  edit self,
  load: Load,
  roster: Roster,
  walk_home: F32?,
  obstacles: Frozen<List<Obstacle>>,
) {
  @fall.step()
  @crew.recount(load.id, roster)

  // Time isn't held against a crew that's too small to move its load.
  if @crew.size < load.shape.quorum {
    @mood = :waiting
    return
  }

  @progress.follow(walk_home, obstacles)
  @mood = mood.at_work(@progress.is_elated(), @crew.is_divided(), @crew.leaders > 0)
}
