// The viewer's latest strokes that changed a wall or a pebble, and that haven't been undone.
import ../rules/yard { Obstacle }
import ./stroke { Tool }

const most_changes = 20

// Nothing but a stroke changes the obstacles, and strokes are undone newest first. So putting back
// all that stood `before` one takes back just that stroke.
pub data Change { tool: Tool, before: Frozen<List<Obstacle>> }

// The newest is last.
pub type History { pub readonly changes: List<Change> = [] }
  claim @changes.size <= most_changes

pub fn History.new() -> History {
  claim result.changes.is_empty()

  History {}
}

pub fn History.add(edit self, take change: Change) {
  // The others stay just as they were, except that the oldest makes way for a 21st.
  spec dropped = if old @changes.size == 20 { 1 } else { 0 }
  claim identical(@changes, old @changes[dropped..] + [change])

  if @changes.size == most_changes { _ = @changes.remove(0) }
  @changes.push(change)
}

pub fn History.forget_newest(edit self) { _ = @changes.pop() }
