// What the viewer can do to the world. Each use of a tool is one stroke, from press to release.
import shading { Vec2 }
import ../bakery/dough
import ../bakery/outline
import ../bakery/shape { Pose, Shape }
import ../rules/clearance { Disc }
import ../rules/yard { Obstacle, Yard }
import ./doors
import ./dropping
import ./history { Change }
import ./scenes
import ./slab
import ./world { World }

// With more than this, the colony would be spread too thin to lift any of them.
const most_crackers = 16

// In millimeters.
pub const eraser_radius = 6
const usual_door_width = 22
const usual_pebble_radius = 7

pub type Tool = cracker | wall | door | pebble | erase
pub type Refusal = no_room | too_many_crackers | no_wall | cracker_in_the_way

pub data Stroke { tool: Tool, path: List<Vec2> } where path.size > 0

// The smallest movements are left out, so that a shaky hand still lays a smooth wall.
pub fn Stroke.extend_to(edit self, at: Vec2) {
  if (at - @path[@path.size - 1]).length() > 1.5 { @path.push(at) }
}

fn Stroke.is_tap(self) -> Bool { outline.length(@path) < 3 }

fn Stroke.span(self) -> Vec2 { @path[@path.size - 1] - @path[0] }

pub data Circle { center: Vec2, radius: F32 }

// A door is as wide as the stroke is long.
pub fn Stroke.doorway(self) -> Circle {
  width = if @is_tap() { usual_door_width } else { max(@span().length(), 6) }
  Circle { center: @path[0] + @span() / 2, radius: width / 2 }
}

// A pebble grows outward from where the stroke began.
pub fn Stroke.pebble(self) -> Circle {
  radius = if @is_tap() { usual_pebble_radius } else { @span().length().clamp(3.5, 20) }
  Circle { center: @path[0], radius }
}

pub fn apply(edit world: World, stroke: Stroke) {
  // Only a door or the eraser takes anything away from the walls and pebbles.
  claim if stroke.tool is :cracker | :wall | :pebble {
    identical(world.yard.obstacles[..old world.yard.obstacles.size], old world.yard.obstacles[..])
  }

  // A stroke can be undone if it changed a wall or a pebble, which one that's refused never does.
  claim if fails or stroke.tool == :cracker {
    identical(world.yard.obstacles, old world.yard.obstacles)
  }

  claim if world.yard.obstacles != old world.yard.obstacles {
    spec dropped = if old world.history.changes.size == 20 { 1 } else { 0 }
    spec added = Change { tool: stroke.tool, before: old world.yard.obstacles }
    identical(world.history.changes, old world.history.changes[dropped..] + [added])
  } else {
    identical(world.history, old world.history)
  }

  // It leaves every crew's progress as it was.
  claim if stroke.tool != :cracker {
    every id, haul in world.hauls { identical(old world.hauls.get(id), some(haul)) }
  }

  before = copy world.yard.obstacles
  match stroke.tool {
    :cracker => return drop_cracker(edit world, stroke)
    :wall => build_wall(edit world.yard, stroke.path)
    :door => cut_door(edit world.yard, stroke)
    :pebble => place_pebble(edit world, stroke.pebble())
    :erase => erase(edit world, outline.resample(stroke.path, 2))
  }

  if world.yard.obstacles != before { world.history.add(Change { tool: stroke.tool, before }) }
  world.survey()
}

// Takes back the newest stroke in the history, if there is one.
pub fn undo(edit world: World) {
  // The walls and pebbles are as they were before that stroke, and the one before it is next.
  spec changes = old world.history.changes
  claim if succeeds and changes.last() is some(newest) {
    identical(world.yard.obstacles, newest.before)
      and identical(world.history.changes[..], changes[..changes.size - 1])
  } else {
    identical(world, old world)
  }

  // It's refused only for a cracker that's in the way.
  claim fails
    == (changes.last() is some(newest)
      and any obstacle in newest.before { not old world.yard.can_build(obstacle) })

  // It turns nothing else back, and no cracker comes, goes or moves.
  claim world.tick == old world.tick and world.delivered == old world.delivered
  claim identical(world.yard.loads, old world.yard.loads)
  claim identical(world.logbook, old world.logbook) and identical(world.roster, old world.roster)

  // It leaves every crew's progress as it was.
  claim identical(world.hauls, old world.hauls)

  newest = world.history.changes.last() else return
  if not world.yard.restore(newest.before) { fail Refusal.cracker_in_the_way }
  world.history.forget_newest()
  world.survey()
}

fn drop_cracker(edit world: World, stroke: Stroke) {
  if world.yard.loads.size >= most_crackers { fail Refusal.too_many_crackers }
  (cracker, center) = if stroke.is_tap() {
    (dropping.next_from_the_box(edit world), stroke.path[0])
  } else {
    baked = dough.bake(stroke.path)
    (Shape(baked), outline.centroid(baked))
  }

  if dropping.drop_near(edit world, cracker, Pose { center }) is none { fail Refusal.no_room }
}

// Drops the cracker of a journey that's in the logbook, as it lay when that journey began.
pub fn try_again(edit world: World, number: Int) {
  claim identical(world.yard.obstacles, old world.yard.obstacles)
  claim identical(world.roster, old world.roster) and identical(world.history, old world.history)

  // A refusal makes no row.
  claim if fails { identical(world.logbook, old world.logbook) }
  claim if old world.yard.loads.size >= 16 { fails }

  if world.yard.loads.size >= most_crackers { fail Refusal.too_many_crackers }
  earlier = world.logbook.find(number) else panic("only a journey that's listed can be tried again")
  first = copy earlier.first()
  landed = dropping.drop_near(edit world, first.shape, first.pose, origin: :again_of(number))
  if landed is none { fail Refusal.no_room }
}

// The wall is left out wherever it would cross a cracker or the nest, or leave the slab.
fn build_wall(edit yard: Yard, path: [Vec2]) {
  pieces = stretches_of(
    slab.wall_along(path),
    disc => is_building_land(disc) and yard.can_build(Obstacle { material: :wall, discs: [disc] }),
  )
  if pieces.is_empty() { fail Refusal.no_room }
  for piece in pieces { _ = yard.build(piece) }
}

fn cut_door(edit yard: Yard, stroke: Stroke) {
  center = doors.aim(stroke, yard.obstacles) else fail Refusal.no_wall
  radius = stroke.doorway().radius
  walls = yard.obstacles.filter(obstacle => obstacle.material == :wall)
  if walls.all(wall => wall.discs.all(disc => slab.distance_to(disc, center) >= radius)) {
    fail Refusal.no_wall
  }

  trim_walls(edit yard, disc => slab.distance_to(disc, center) >= radius)
}

fn place_pebble(edit world: World, circle: Circle) {
  pebble = scenes.random_pebble(circle.center, circle.radius, edit world.dice)
  if not (pebble.discs.all(is_building_land) and world.yard.build(pebble)) { fail Refusal.no_room }
}

fn erase(edit world: World, spots: [Vec2]) {
  for which in reverse 0..world.yard.loads.size {
    if spots.any(spot => world.yard.loads[which].covers(spot)) { world.remove_load(which, :erased) }
  }

  // Once the walls are trimmed, whatever is still in the way is a pebble, and goes whole.
  trim_walls(edit world.yard, disc => not is_rubbed(disc, spots))
  for which in reverse 0..world.yard.obstacles.size {
    if world.yard.obstacles[which].discs.any(disc => is_rubbed(disc, spots)) {
      _ = world.yard.demolish(which)
    }
  }
}

fn is_rubbed(disc: Disc, spots: [Vec2]) -> Bool {
  spots.any(spot => slab.distance_to(disc, spot) < eraser_radius)
}

fn is_building_land(disc: Disc) -> Bool {
  slab.distance_to(disc, slab.nest) > slab.mound_radius
    and slab.distance_to_edge(disc.center.in_mm()) > -2
}

fn trim_walls(edit yard: Yard, keeps: fn(Disc) -> Bool) {
  for which in reverse 0..yard.obstacles.size {
    if yard.obstacles[which].material != :wall or yard.obstacles[which].discs.all(keeps) {
      continue
    }

    for piece in stretches_of(yard.demolish(which), keeps) { _ = yard.build(piece) }
  }
}

// The unbroken stretches that are left of a wall.
fn stretches_of(wall: Obstacle, keeps: fn(Disc) -> Bool) -> List<Obstacle> {
  var stretches: List<List<Disc>> = [[]]
  for disc in wall.discs {
    if keeps(disc) { stretches[stretches.size - 1].push(disc) } else { stretches.push([]) }
  }

  stretches.filter(discs => not discs.is_empty()).map(discs => Obstacle { material: :wall, discs })
}
