// The list of journeys, and the button that shows it.
import fields
import icons { Icon }
import extra/data_table { Query, column }
import ../colony/journey { Journey, MemoryRange, Origin, Outcome }
import ../colony/mood { Mood }
import ../colony/ticks { in_seconds }
import ./moods
import ./session

var is_shown = false

pub fn toggle() { @is_shown = not @is_shown }

pub view JourneysButton() {
  <button class="journeys-button" aria-expanded={@is_shown} on.click={toggle()}>
    <Icon name={icons.route}/>
    "Journeys"
  </button>
}

pub view Journeys() {
  if @is_shown {
    <aside class="journeys" aria-label="List of journeys" tabindex="-1" autofocus>
      // Each scene starts the numbers again.
      <Rows key={session.seed}/>
    </aside>
  }
}

// `spent` has the ticks of each of `bar_moods`.
data Row {
  number: Int,
  standing: Text,
  origin: Text?,
  time: Text,
  distance: Text,
  memory: Text,
  spent: List<Int>,
}

Row is fields.Fields

const bar_moods = [Mood.led, :lost, :arguing, :discovering, :waiting]

const columns = [
  column("number", "Journey", sortable: false, cell_class: "name"),
  column("standing", "How it stands", sortable: false, cell_class: "standing"),
  column("time", "Time", sortable: false, cell_class: "figure"),
  column("distance", "Traveled", sortable: false, cell_class: "figure"),
  column("memory", "Memory", sortable: false, cell_class: "figure"),
  column("moods", "Time spent", cell_class: "moods", has_data: false),
  data_table.actions_column("Actions"),
]

view Rows() {
  var rows = all_rows()
  live listed = (session.current.logbook.newest_first(), session.current.logbook.under_way.size)

  // A full list that followed every frame would slow the world down. But it's up to date as soon as
  // a journey begins or ends, or the world stops.
  task refresh {
    restart on @listed, session.pace.is_paused, session.is_watching

    loop {
      @rows = all_rows()
      await sleep(200ms)
    }
  }

  live one_page = Query { page_size: max(@rows.size, 1) }
  live table = data_table.table(@rows, row => "{row.number}", columns, @one_page)

  if @rows.is_empty() {
    <p class="empty">
      "No journeys yet. Draw a cracker on the slab, or tap for one, to begin one."
    </p>
  } else {
    <data_table.Table table={@table} label="Journeys, newest first" class="in-pane">
      view cell(row, field) {
        match field {
          "number" => <Name number={row.number}/>
          "standing" => {
            <div>{row.standing}</div>
            if row.origin is some(origin) { <small class="muted">{origin}</small> }
          }
          "time" => "{row.time}"
          "distance" => "{row.distance}"
          "memory" => "{row.memory}"
          "moods" => <Moods spent={row.spent}/>
          else => <Actions number={row.number}/>
        }
      }
    </data_table.Table>
  }
}

fn all_rows() -> List<Row> {
  logbook = session.current.logbook
  logbook.newest_first().filter_map(number => row_of(try logbook.find(number)))
}

fn row_of(trip: Journey) -> Row {
  Row {
    number: trip.number,
    standing: describe_outcome(trip.ending?.outcome),
    origin: describe_origin(trip.origin),
    time: in_seconds(trip.age),
    distance: "{(trip.traveled / 10).to_fixed(1)} cm",
    memory: describe_memory(trip.memory),
    spent: bar_moods.map(mood => trip.spent_while(mood)),
  }
}

table describe_outcome(outcome: Outcome?) -> Str {
  none          => "under way"
  some(:home)   => "home"
  some(:gnawed) => "gnawed in two"
  some(:eaten)  => "eaten"
  some(:erased) => "erased"
}

fn describe_origin(origin: Origin) -> Text? {
  match origin {
    :fresh => none
    :half_of(whole) => "half of {whole}"
    :again_of(earlier) => "again of {earlier}"
  }
}

fn describe_memory(memory: MemoryRange?) -> Text {
  range = memory else return "–"
  (lowest, highest) = (F64(range.lowest).to_fixed(1), F64(range.highest).to_fixed(1))
  if lowest == highest { "{lowest} s" } else { "{lowest} to {highest} s" }
}

// The picture shows the cracker as it first lay.
view Name(number: Int) {
  var outline = outline_of(number)

  <b>"{number}"</b>
  <svg viewBox="-1 -1 2 2" role="img" aria-label="Shape of cracker {number}">
    <polygon points={@outline}/>
  </svg>
}

fn outline_of(number: Int) -> Text {
  first = session.current.logbook.find(number)?.first() else return ""
  points = first.shape.points.map(point => point.rotate(first.pose.facing) / first.shape.reach)
  points.map(point => "{F64(point.x).to_fixed(3)},{F64(point.y).to_fixed(3)}").join(" ")
}

view Moods(spent: List<Int>) {
  <div class="bar" aria-hidden="true">
    for k, mood in bar_moods key k { <i class={mood.name} style.flex-grow={spent[k]}></i> }
  </div>
  <ul class="times">
    for k, mood in bar_moods key k {
      <li class={mood.name}>"{moods.describe_time(mood)} {in_seconds(spent[k])}"</li>
    }
  </ul>
}

fn watch_button(number: Int) -> HtmlName { "watch-{number}" }

pub fn focus_row(number: Int) {
  if @is_shown { Window.focus(watch_button(number)) }
}

pub fn reveal_row(number: Int) {
  if @is_shown { Window.scroll_into_view(watch_button(number)) }
}

view Actions(number: Int) {
  <button
    id={watch_button(number)}
    class="small"
    aria-label="Watch journey {number}"
    aria-current={session.replay?.journey.number == number}
    on.click={session.watch(number)}
  >
    "Watch"
  </button>
  <button
    class="small"
    aria-label="Try again: journey {number}"
    on.click={session.try_again(number)}
  >
    "Try again"
  </button>
}
