// The layouts to start from. Several are after experiments with real longhorn crazy ants.
import shading { Vec2, direction, sin, vec2 }
import ../rules/yard { Obstacle }
import ./dice { Dice }
import ./slab

// Crackers go on falling until there are `crackers` of them on the slab.
pub table Scene | title: Str          | crackers: Int | story: Str {
  garden        | "Pebble garden"     | 5             | "Carriers can't see the way. Only a newcomer knows it, and not for long."
  slit          | "The tempting slit" | 2             | "One ant fits through the slit, so every newcomer leads the crew back to it."
  trap          | "The trap"          | 2             | "The way out is away from home. Try a shorter memory."
  piano         | "Piano movers"      | 1             | "A T has to be turned through two doors by a crew that can't see either."
  zigzag        | "Switchbacks"       | 4             | "Each bend needs a newcomer who has seen around it."
  bare          | "Bare slab"         | 0             | "Nothing falls here. It's all yours to draw."
}

pub fn Scene.obstacles(self, edit dice: Dice) -> List<Obstacle> {
  match self {
    :garden => strewn_with_pebbles(
      [winding_wall(0, 24), winding_wall(66, 91), winding_wall(103, 126), winding_wall(166, 190)],
      17,
      edit dice,
    )
    :slit => strewn_with_pebbles([wall(195, 42, 89), wall(195, 101, 148)], 6, edit dice)
    :trap => [trap_jaw(1), trap_jaw(-1)]
    :piano => [wall(160, 0, 81), wall(160, 109, 190), wall(194, 0, 81), wall(194, 109, 190)]
    :zigzag => [wall(120, 0, 130), wall(178, 60, 190), wall(236, 0, 130)]
    :bare => []
  }
}

fn wall(x: F32, top: F32, bottom: F32) -> Obstacle {
  slab.wall_along([vec2(x, top), vec2(x, bottom)])
}

fn winding_wall(top: Int, bottom: Int) -> Obstacle {
  slab.wall_along(List.filled_by(bottom - top + 1, k => {
    y = F32(top + k)
    vec2(206 - sin(y / 60) * 18 + sin(y / 19) * 4, y)
  }))
}

// Half of a cup that opens away from the nest. The two halves leave a slit between them.
fn trap_jaw(side: F32) -> Obstacle {
  slab.wall_along(
    List.filled_by(30, k => vec2(170, 95) + direction(side * (0.14 + F32(k) * 0.05)) * 42)
  )
}

// The pebbles keep away from the nest and from everything else, so that there are ways between.
fn strewn_with_pebbles(
  take obstacles: List<Obstacle>,
  pebbles: Int,
  edit dice: Dice,
) -> List<Obstacle> {
  wanted = obstacles.size + pebbles
  for _ in 0..400 {
    at = vec2(dice.between(45, 305), dice.between(10, 180))
    if obstacles.size == wanted or (at - slab.nest).length() < 48 or is_crowded(at, obstacles) {
      continue
    }

    obstacles.push(random_pebble(at, dice.between(3.5, 9), edit dice))
  }

  obstacles
}

fn is_crowded(at: Vec2, obstacles: [Obstacle]) -> Bool {
  obstacles.any(obstacle => obstacle.discs.any(disc => slab.distance_to(disc, at) < 38))
}

pub fn random_pebble(at: Vec2, radius: F32, edit dice: Dice) -> Obstacle {
  slab.pebble_at(at, radius, dice.between(1.1, 1.5), dice.between(0, 3))
}
