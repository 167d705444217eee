// What the colors of the chalk mean.
import ../colony/mood { Mood }

pub view Legend() {
  <ul class="legend" aria-label="Chalk colors">
    for mood in [Mood.led, :lost, :arguing, :discovering] {
      <li class="mood {mood.name}">{describe(mood)}</li>
    }
  </ul>
}

pub table describe(mood: Mood) -> Str {
  :waiting     => "waiting for help"
  :led         => "led by a newcomer"
  :lost        => "going by feel"
  :arguing     => "arguing"
  :discovering => "found a way"
}
