// The world that the page is showing, and any replay. They're kept apart from the GPU, so they
// outlast losing that.
import widgets/toasts
import ../colony/crackers
import ../colony/pace { Pace }
import ../colony/refusal { Refusal }
import ../colony/replay { Replay }
import ../colony/scenes { Scene }
import ../colony/stroke { Stroke, Tool }
import ../colony/ticks { tick_seconds }
import ../colony/tools
import ../colony/undoing
import ../colony/world { World }

pub const first_seed = 3

// Each start has a seed of its own, so the pebbles fall differently.
pub var seed = first_seed
pub var current = World.under_way(:garden, first_seed)
var pace_of_world = Pace {}

// While there's a replay, the world stands still, and Pause and Fast forward are the replay's.
pub var replay: Replay? = none
pub live is_watching = @replay is not none
pub live pace = @replay?.pace else @pace_of_world

// The tool of the stroke that Undo would take back.
pub live next_undo: Tool? = if @is_watching { none } else { @current.history.changes.last()?.tool }

// Time that has passed, but isn't yet a whole tick.
var unspent = tick_seconds / 4.0

pub fn advance(seconds: F64) {
  if @pace.is_paused { return }

  // A hidden tab gets no frames, so the gap is limited.
  passed = min(seconds, 3 * tick_seconds) * @pace.speed()
  if edit @replay is some(watched) { return watched.advance(passed) }

  @unspent += passed
  while @unspent >= tick_seconds {
    @current.step()
    @unspent -= tick_seconds
  }
}

pub fn start(scene: Scene) {
  memory = @current.memory_seconds
  leave_replay()
  @seed += 1
  @current = World.under_way(scene, @seed, memory_seconds: memory)
}

pub fn set_memory(seconds: F64) { @current.memory_seconds = F32(seconds) }

pub fn toggle_pause() { set_pace(@pace.with_pause_toggled()) }

pub fn toggle_hurry() { set_pace(@pace.with_hurry_toggled()) }

fn set_pace(wanted: Pace) {
  if edit @replay is some(watched) { watched.set_pace(wanted) } else { @pace_of_world = wanted }
}

pub fn watch(number: Int) { @replay = @current.replay_of(number) }

pub fn seek(moment: Size) {
  if edit @replay is some(watched) { watched.seek(moment) }
}

pub fn leave_replay() { @replay = none }

pub fn apply(stroke: Stroke) {
  if @is_watching { return }
  tools.apply(edit @current, stroke) catch refusal { toasts.show(explain(refusal)) }
  land_crackers_if_paused()
}

pub fn undo() {
  if @is_watching { return }
  undoing.undo(edit @current) catch refusal { toasts.show(explain(refusal)) }
}

pub fn try_again(number: Int) {
  leave_replay()
  crackers.try_again(edit @current, number) catch refusal { toasts.show(explain(refusal)) }
  land_crackers_if_paused()
}

// While time stands still, a new cracker would otherwise hang unseen in the air.
fn land_crackers_if_paused() {
  if @pace.is_paused { @current.land_crackers() }
}

table explain(refusal: Refusal) -> Str {
  :no_room            => "There's no room for that there."
  :too_many_crackers  => "The ants have their jaws full. Let them finish a cracker first."
  :no_wall            => "A door needs a wall. Tap on one."
  :cracker_in_the_way => "A cracker is in the way. Undo again once it has moved, or erase it."
}
