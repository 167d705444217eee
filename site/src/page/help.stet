// The keyboard's shortcuts, and a dialog that explains the world.
import icons { Icon }
import widgets/dialog
import widgets/shortcuts { Command, Keys }
import ../colony/stroke { Tool }
import ./hand
import ./journeys
import ./session
import ./toolbar
import ./watching

type Action = pick_up(Tool) | undo | pause | hurry | list | go_back | explain

table key_for(tool: Tool) -> Keys {
  :cracker => "c"
  :wall    => "w"
  :door    => "d"
  :pebble  => "b"
  :erase   => "e"
}

fn command_for(tool: Tool) -> Command<Action> {
  Command { id: Action.pick_up(tool), label: toolbar.label_of(tool), keys: key_for(tool) }
}

const commands = Tool.all.map(command_for) + [
  Command { id: Action.undo, label: "Undo", keys: "z" },
  Command { id: Action.undo, label: "Undo", keys: "mod+z" },
  Command { id: Action.pause, label: "Pause or play", keys: "p" },
  Command { id: Action.hurry, label: "Fast forward", keys: "f" },
  Command { id: Action.list, label: "Show or hide the journeys", keys: "j" },
  Command { id: Action.go_back, label: "Leave a replay", keys: "escape" },
  Command { id: Action.explain, label: "Help", keys: "?" },
]

var listener = shortcuts.Listener()
var is_open = false

pub fn press_key(event: KeyEvent) {
  usable = commands.filter(command => command.id != :go_back or session.is_watching)
  wanted = @listener.press(event, usable) else return
  match wanted {
    :pick_up(tool) => hand.pick_up(tool)
    // There's no redo, so a key that's held down mustn't run through the strokes.
    :undo => if not event.repeat { session.undo() }
    :pause => session.toggle_pause()
    :hurry => session.toggle_hurry()
    :list => journeys.toggle()
    :go_back => watching.go_back()
    :explain => @is_open = true
  }
}

pub view Help() {
  <button class="ghost icon" aria-label="Help" data-tip="Help" on.click={@is_open = true}>
    <Icon name={icons.info}/>
  </button>
  if @is_open {
    <dialog.Dialog aria-label="What's going on" on.close={@is_open = false}>
      <div class="stack">
        // With the focus on Close, a small window would open it scrolled to the end.
        <h2 tabindex="-1" autofocus>"What's going on"</h2>
        <p>
          "An ant with a cracker in its face can't see the way, so it pulls along with the motion "
          "that it feels. That keeps a crew together, but it doesn't get them home."
        </p>
        <p>
          "An ant that has only just taken hold still remembers the way. It glows, and steers for "
          "a few seconds, until it forgets and goes along with the rest."
        </p>
        <p>
          <b>"Undo"</b>
          " takes back your latest wall, door, pebble or erasing, and goes back 20 strokes. There's "
          "no redo. It leaves crackers alone, so it's refused while one lies where a wall or a "
          "pebble would come back."
        </p>
        <p>
          <b>"Journeys"</b>
          " lists each cracker's trip: how long it took, how far it went, the memory that it had, "
          "and how its time was spent. It keeps those under way, and the 30 that ended last."
        </p>
        <p>
          <b>"Watch"</b>
          " opens a replay of one, while the world stands still. Move its slider, or use Play and "
          "Fast forward. Back returns to the world as you left it."
        </p>
        <p>
          <b>"Try again"</b>
          " drops the same cracker where that journey began, among today's walls and with today's "
          "memory."
        </p>
        <p>"Scroll or pinch to zoom. To look around, drag with two fingers or the right button."</p>
        <shortcuts.Sheet commands={commands}/>
        <button on.click={@is_open = false}>"Close"</button>
      </div>
    </dialog.Dialog>
  }
}
