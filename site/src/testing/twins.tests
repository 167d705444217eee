// The page's worlds are made from fixed seeds, so a twin of one says where everything should be.
import ../colony/scenes { Scene }
import ../colony/world { World, usual_memory_seconds }
import ../page/session { first_seed }

// The world as the page loads, before its first frame.
pub fn twin_of_first_world() -> World { World.under_way(:garden, first_seed) }

// The world that the menu starts, once scenes have been chosen from it `choices` times in all.
pub fn twin_of_chosen(
  scene: Scene,
  choices: Int = 1,
  memory_seconds: F32 = usual_memory_seconds,
) -> World {
  World.under_way(scene, first_seed + choices, memory_seconds: memory_seconds)
}
