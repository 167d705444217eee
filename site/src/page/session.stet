// The world that the page is showing. It's kept apart from the GPU, so it outlasts losing that.
import widgets/toasts
import ../colony/ticks { tick_seconds }
import ../colony/tools { Refusal, Stroke }
import ../colony/world { World }

pub var current = World.under_way(:garden, 3)

// Time that has passed, but isn't yet a whole tick.
var unspent = tick_seconds / 4.0

pub fn advance(seconds: F64) {
  // A hidden tab gets no frames, so the gap is limited.
  @unspent = min(@unspent + seconds, 4.25 * tick_seconds)
  while @unspent >= tick_seconds {
    @current.step()
    @unspent -= tick_seconds
  }
}

pub fn apply(stroke: Stroke) {
  tools.apply(edit @current, stroke) catch refusal { toasts.show(explain(refusal)) }
}

table explain(refusal: Refusal) -> Str {
  :no_room           => "There's no room for that there."
  :too_many_crackers => "The ants have their jaws full. Let them finish a cracker first."
  :no_wall           => "A door needs a wall. Tap on one."
}
