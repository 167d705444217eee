// The world that the page is showing. It's kept apart from the GPU, so it outlasts losing that.
import widgets/toasts
import ../colony/scenes { Scene }
import ../colony/ticks { tick_seconds }
import ../colony/tools { Refusal, Stroke }
import ../colony/world { World }

const first_seed = 3

// Each start has a seed of its own, so the pebbles fall differently.
pub var seed = first_seed
pub var current = World.under_way(:garden, first_seed)
pub var is_paused = false
pub var is_hurried = false

// Time that has passed, but isn't yet a whole tick.
var unspent = tick_seconds / 4.0

pub fn advance(seconds: F64) {
  if @is_paused { return }

  // A hidden tab gets no frames, so the gap is limited.
  @unspent += min(seconds, 3 * tick_seconds) * if @is_hurried { 4 } else { 1 }
  while @unspent >= tick_seconds {
    @current.step()
    @unspent -= tick_seconds
  }
}

pub fn start(scene: Scene) {
  memory = @current.memory_seconds
  @seed += 1
  @current = World.under_way(scene, @seed, memory_seconds: memory)
}

pub fn set_memory(seconds: F64) { @current.memory_seconds = F32(seconds) }

pub fn toggle_pause() { @is_paused = not @is_paused }

pub fn toggle_hurry() { @is_hurried = not @is_hurried }

pub fn apply(stroke: Stroke) {
  tools.apply(edit @current, stroke) catch refusal { toasts.show(explain(refusal)) }
  land_crackers_if_paused()
}

pub fn try_again(number: Int) {
  tools.try_again(edit @current, number) catch refusal { toasts.show(explain(refusal)) }
  land_crackers_if_paused()
}

// While time stands still, a new cracker would otherwise hang unseen in the air.
fn land_crackers_if_paused() {
  if @is_paused {
    for _, edit haul in @current.hauls { haul.falling = 0 }
  }
}

table explain(refusal: Refusal) -> Str {
  :no_room           => "There's no room for that there."
  :too_many_crackers => "The ants have their jaws full. Let them finish a cracker first."
  :no_wall           => "A door needs a wall. Tap on one."
}
