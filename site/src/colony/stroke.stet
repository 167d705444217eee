// One use of a tool, from press to release. Places are in millimeters.
import shading { Vec2 }
import ../bakery/outline

pub type Tool = cracker | wall | door | pebble | erase

pub data Stroke { tool: Tool, path: List<Vec2> } where path.size > 0

// The smallest movements are left out, so that a shaky hand still lays a smooth wall.
pub fn Stroke.extend_to(edit self, at: Vec2) {
  if (at - @path[@path.size - 1]).length() > 1.5 { @path.push(at) }
}

pub fn Stroke.is_tap(self) -> Bool { outline.length(@path) < 3 }

pub fn Stroke.span(self) -> Vec2 { @path[@path.size - 1] - @path[0] }

// The ground that a stroke, or a part of one, acts on.
pub data Circle { center: Vec2, radius: F32 }
