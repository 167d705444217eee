// A cracker's outline and the grips around it, and where it lies on the slab.
import shading { Vec2, direction }
import ./outline

pub const point_spacing = 1.5
const points_per_grip = 2

// One ant can lift this many square millimeters.
const area_per_ant = 60

// A carrier's waist is this far out from the rim that its jaws hold.
pub const arms_length = 1.9

pub data Handle { at: Vec2, outward: Vec2 }

// Where the ant that holds this handle stands.
pub fn Handle.stance(self) -> Vec2 { @at + @outward * arms_length }

// The points run clockwise around the center of mass, and none is farther from it than `reach`.
// `quorum` is the number of ants that it takes to move the cracker.
pub type Shape {
  pub readonly points: List<Vec2>,
  pub readonly handles: List<Handle>,
  pub readonly reach: F32,
  pub readonly area: F32,
  pub readonly quorum: Size,
}
  // No load moves by itself, or for one ant alone.
  claim @quorum >= 2
  // Each grip is at a point of the rim.
  claim every handle in @handles {
    any point in @points { identical(handle.at, point) }
  }

// The outline may be anywhere and run either way, but it has to have some area.
pub fn Shape.new(corners: [Vec2]) -> Shape {
  var points = outline.resample(corners + corners[..1], point_spacing)
  _ = points.pop()
  if outline.signed_area(points) < 0 { points.reverse() }
  Shape.through(points, outline.centroid(corners))
}

// These become the points of the rim as they are, so they have to run clockwise, `point_spacing`
// apart or a little less.
pub fn Shape.through(take points: List<Vec2>, center: Vec2) -> Shape {
  for edit point in points { point -= center }

  // A very large cracker is let off lightly, or its rim wouldn't have room for the crew it needs.
  (area, handles) = (outline.signed_area(points), handles_around(points))
  quorum = min((area / area_per_ant).ceil().to_int_clamped(0), handles.size * 2 / 5)
  reach = points.map(point => point.length()).max() else panic("an outline has points")
  Shape { points, handles, reach, area, quorum: max(quorum, 2) }
}

// A crevice that has no room for an ant gets no handle.
fn handles_around(points: [Vec2]) -> List<Handle> {
  handles =
    List.filled_by(points.size / points_per_grip, k => handle_at(points, k * points_per_grip))
  handles.filter(handle => not outline.encloses(points, handle.stance()))
}

pub fn handle_at(points: [Vec2], k: Int) -> Handle {
  along = outline.wrapped(points, k + 2) - outline.wrapped(points, k - 2)
  Handle { at: outline.wrapped(points, k), outward: -along.perpendicular().normalize_or_zero() }
}

// `facing` is the direction of the shape's own x axis.
pub data Pose { center: Vec2, facing: Vec2 = direction(0) }

pub fn Pose.place(self, point: Vec2) -> Vec2 { @center + point.rotate(@facing) }

pub fn Pose.place_handle(self, handle: Handle) -> Handle {
  Handle { at: @place(handle.at), outward: handle.outward.rotate(@facing) }
}

// The reverse of `place`.
pub fn Pose.local(self, at: Vec2) -> Vec2 {
  Vec2 { x: @facing.dot(at - @center), y: @facing.cross(at - @center) }
}

pub fn Pose.moved(self, shift: Vec2, turn: F32) -> Pose {
  Pose { center: @center + shift, facing: @facing.rotate(direction(turn)).normalize_or_zero() }
}
