// The bar below a replay, with its slider and the way back.
import icons { Icon }
import ../colony/replay { Replay }
import ../colony/ticks { in_seconds }
import ./journeys
import ./moods
import ./session

// The keyboard's focus goes back to the row that the replay came from.
pub fn go_back() {
  number = session.replay?.journey.number else return
  session.leave_replay()
  journeys.focus_row(number)
}

pub view ReplayBar() {
  if session.replay is some(replay) { <Controls key={replay.journey.number} replay={replay}/> }
}

view Controls(replay: Replay) {
  live time = in_seconds(replay.age())
  live mood = replay.snapshot().mood

  // On a phone the list shrinks to make room, and could be left showing another journey.
  <section class="replay" aria-label="Replay" on.mount={journeys.reveal_row(replay.journey.number)}>
    <h2>"Replay of journey {replay.journey.number}"</h2>
    <p class="mood {@mood.name}">
      "{replay.snapshot().carriers.size.with_noun("ant")}, {moods.describe_moment(@mood)}"
    </p>
    <button on.click={go_back()}><Icon name={icons.arrow_left}/>"Back"</button>
    <input
      type="range"
      aria-label="Moment"
      aria-valuetext={@time}
      min="0"
      max={replay.last_moment()}
      value={replay.shown}
      on.input={session.seek(value)}
      autofocus
    />
    <time>"{@time} of {in_seconds(replay.journey.age)}"</time>
  </section>
}
