// The row of tools, Undo, and a line on how to use the one that's in hand.
import icons { Icon }
import ../colony/stroke { Tool }
import ./hand
import ./session

// The help lists the tools by these names too.
pub table label_of(tool: Tool) -> Str {
  :cracker => "Cracker"
  :wall    => "Wall"
  :door    => "Door"
  :pebble  => "Pebble"
  :erase   => "Erase"
}

table icon_of(tool: Tool) -> icons.Drawing {
  :cracker => icons.cookie
  :wall    => icons.brick_wall
  :door    => icons.door_open
  :pebble  => icons.egg
  :erase   => icons.eraser
}

table hint_for(tool: Tool) -> Str {
  :cracker => "Draw a cracker of any shape, or tap for one from the box."
  :wall    => "Drag to lay a wall."
  :door    => "Tap a wall for a narrow door, or drag along it to choose the width."
  :pebble  => "Tap to set a pebble down, or drag to choose its size."
  :erase   => "Rub out walls, pebbles and crackers."
}

table undo_label(tool: Tool?) -> Str {
  some(:wall)   => "Undo wall"
  some(:door)   => "Undo door"
  some(:pebble) => "Undo pebble"
  some(:erase)  => "Undo erasing"
  else          => "Undo"
}

pub view Toolbar() {
  <div class="toolbar">
    <div class="segmented tools" role="group" aria-label="Tools">
      for tool in Tool.all {
        <button aria-pressed={tool == hand.tool} on.click={hand.pick_up(tool)}>
          <Icon name={icon_of(tool)}/>
          {label_of(tool)}
        </button>
      }
    </div>
    <button
      class="icon"
      aria-label={undo_label(session.next_undo)}
      data-tip={undo_label(session.next_undo)}
      disabled={session.next_undo is none}
      on.click={session.undo()}
    >
      <Icon name={icons.undo_2}/>
    </button>
  </div>
  <div class="hints">
    <p class="hint">
      if session.is_watching {
        "Tools do nothing in a replay. Go back to use them."
      } else {
        {hint_for(hand.tool)}
      }
    </p>
    // These keep room for the longest hint, so that picking a tool doesn't resize the picture.
    for tool in Tool.all { <p class="spacer">{hint_for(tool)}</p> }
  </div>
}
