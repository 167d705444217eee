// The controls for the ants' memory and for time.
import icons { Icon }
import ./session

pub view Dials() {
  live memory = F64(session.current.memory_seconds)
  live pause_label: Text = if session.pace.is_paused { "Play" } else { "Pause" }

  <label class="memory" data-tip="How long a newcomer remembers the way home">
    "Memory"
    <input
      type="range"
      aria-label="Memory"
      min="0"
      max="10"
      step="0.5"
      value={@memory}
      on.input={session.set_memory(value)}
    />
    <output>"{@memory.to_fixed(1)} s"</output>
  </label>
  <button
    class="ghost icon"
    aria-label={@pause_label}
    data-tip={@pause_label}
    on.click={session.toggle_pause()}
  >
    <Icon name={if session.pace.is_paused { icons.play } else { icons.pause }}/>
  </button>
  <button
    class="ghost icon"
    aria-label="Fast forward"
    data-tip="Fast forward"
    aria-pressed={session.pace.is_hurried}
    on.click={session.toggle_hurry()}
  >
    <Icon name={icons.fast_forward}/>
  </button>
}
