// What the colors of the chalk mean.
import ../colony/mood { Mood }
import ./moods

pub view Legend() {
  <ul class="legend" aria-label="Chalk colors">
    for mood in [Mood.led, :lost, :arguing, :discovering] {
      <li class="mood {mood.name}">{moods.describe_moment(mood)}</li>
    }
  </ul>
}
