// These make strokes and undo them. Places are in millimeters.
import shading { vec2 }
import ../rules/yard { Load, Obstacle }
import ./helpers { drag, draw_square, lay_wall_across, run, run_until_ended, tap, use_tool }
import ./random_viewer { Drag, Ground }
import ./slab
import ./stroke { Tool }

fn tools_to_undo(world: World) -> List<Tool> { world.history.changes.map(change => change.tool) }

test "undoing a wall leaves whole the one that it crossed" {
  var world = World.under_way(:bare, 4)
  drag(edit world, :wall, vec2(100, 40), vec2(100, 150))
  first = copy world.yard.obstacles
  drag(edit world, :wall, vec2(60, 95), vec2(140, 95))

  undo(edit world)
  expect world.yard.obstacles == first and world.room.at(vec2(100, 95)) < 0
  undo(edit world)
  expect world.yard.obstacles.is_empty() and tools_to_undo(world).is_empty()
}

test "a door that's undone lets no cracker through" {
  set_time_limit(3m)
  var world = World.under_way(:bare, 4)
  lay_wall_across(edit world, 255)
  tap(edit world, :door, 255, 95)
  expect tools_to_undo(world) == [:wall, :door] and world.home.bearing(vec2(230, 95)) is not none
  undo(edit world)
  expect tools_to_undo(world) == [:wall] and world.home.bearing(vec2(230, 95)) is none

  draw_square(edit world, 230, 95)
  run_until_ended(edit world, 1)
  trip = world.logbook.find(1) else panic("the square has a journey")
  expect trip.ending?.outcome == :gnawed and trip.age > 70 * 60
  expect trip.snapshots.all(seen => seen.pose.center.x < 255)
}

test "a cracker goes on home once the wall that held it up is undone" {
  set_time_limit(3m)
  var world = World.under_way(:bare, 4)
  lay_wall_across(edit world, 255)
  draw_square(edit world, 230, 95)
  run(edit world, 20)
  pose = world.yard.loads[0].pose

  undo(edit world)
  expect world.yard.obstacles.is_empty() and world.yard.loads[0].pose == pose
  expect world.logbook.find(1)?.age == 20 * 60
  run_until_ended(edit world, 1)
  expect world.logbook.find(1)?.ending?.outcome == :home
}

test "undoing a stroke from before a cracker got home leaves the time and the count as they are" {
  set_time_limit(3m)
  var world = World.under_way(:bare, 4)
  tap(edit world, :pebble, 150, 30)
  draw_square(edit world, 230, 95)
  run_until_ended(edit world, 1)
  now = world.tick

  undo(edit world)
  expect world.yard.obstacles.is_empty() and world.tick == now and world.delivered == 1
}

test "one stroke's erased pebble and wall come back together, but not its cracker" {
  var world = World(:garden, 3)
  draw_square(edit world, 175, 78)
  scenery = copy world.yard.obstacles
  pebble = scenery[4].discs[4].center.in_mm()
  use_tool(edit world, :erase, [pebble, vec2(175, 78), vec2(200, 78)])
  expect not world.yard.obstacles.has(scenery[1]) and not world.yard.obstacles.has(scenery[4])
  expect tools_to_undo(world) == [:erase]

  undo(edit world)
  expect world.yard.obstacles == scenery and tools_to_undo(world).is_empty()
  expect world.yard.loads.is_empty() and world.logbook.find(1)?.ending?.outcome == :erased
}

test "a stroke that's refused, or changes no wall or pebble, isn't one to undo" {
  var world = World.under_way(:bare, 4)
  tap(edit world, :pebble, 150, 30)
  expect tap(edit world, :door, 60, 150) fails Refusal.no_wall
  expect tap(edit world, each(Tool.wall, :pebble), 288, 95) fails Refusal.no_room
  tap(edit world, :erase, 200, 150)
  draw_square(edit world, 60, 60)
  draw_square(edit world, 60, 110)
  tap(edit world, :erase, 60, 110)
  expect tools_to_undo(world) == [:pebble]

  undo(edit world)
  expect world.yard.obstacles.is_empty() and world.logbook.under_way.keys() == [1]
  expect world.logbook.find(2)?.ending?.outcome == :erased
}

test "Undo goes back 20 strokes, and no more" {
  var world = World(:bare, 4)
  for k in 0..21 {
    tap(edit world, :pebble, F32(30 + k % 7 * 30), F32(30 + k / 7 * 60))
  }

  pebbles = copy world.yard.obstacles
  for presses in 1..=21 {
    undo(edit world)
    expect world.yard.obstacles[..] == pebbles[..max(21 - presses, 1)]
  }
}

test "a door can't be undone on a cracker that's going through it, but can once it's past" {
  set_time_limit(3m)
  var world = World.under_way(:bare, 4)
  lay_wall_across(edit world, 200)
  whole = copy world.yard.obstacles
  drag(edit world, :door, vec2(200, 65), vec2(200, 125))
  draw_square(edit world, 175, 95)
  while world.yard.loads[0].pose.center.x < 200 { world.step() }

  with_door = copy world.yard.obstacles
  expect undo(edit world) fails Refusal.cracker_in_the_way
  expect world.yard.obstacles == with_door and tools_to_undo(world) == [:wall, :door]

  while world.yard.loads[0].pose.center.x < 225 { world.step() }
  undo(edit world)
  expect world.yard.obstacles == whole
}

test "an erased pebble can't come back under a cracker, but can once that's erased" {
  var world = World(:bare, 4)
  drag(edit world, :pebble, vec2(100, 95), vec2(104, 95))
  tap(edit world, :erase, 100, 95)
  draw_square(edit world, 100, 95)
  expect undo(edit world) fails Refusal.cracker_in_the_way

  tap(edit world, :erase, 100, 95)
  undo(edit world)
  expect world.yard.obstacles.size == 1 and tools_to_undo(world) == [:pebble]
}

// This plain model keeps what each stroke added and took away, where the history keeps layouts.
data Difference { tool: Tool, added: List<Obstacle>, taken: List<Obstacle> }

fn without(take obstacles: List<Obstacle>, unwanted: [Obstacle]) -> List<Obstacle> {
  for one in unwanted {
    if obstacles.find(one) is some(which) { _ = obstacles.remove(which) }
  }

  obstacles
}

// A hundredth of a millimeter allows for rounding.
fn is_in_the_way(load: Load, obstacle: Obstacle) -> Bool {
  obstacle.discs.any(disc => {
    load.covers(disc.center.in_mm())
      or load.rim.any(point => slab.distance_to(disc, point.in_mm()) < 0.41)
  })
}

type Deed = use(Drag) | press_undo | let_pass(u8)
type Deeds = List<Deed> where it.size <= 30

// It's small, so that strokes often meet the garden's wall and each other.
const around_the_wall = Ground { top_left: vec2(160, 55), spacing: vec2(1.0 / 4, 1.0 / 3) }

test "whatever the viewer does, Undo takes back the newest stroke and nothing else" (deeds: Deeds) {
  set_time_limit(3m)
  var world = World(:garden, deeds.size), made = List<Difference>()
  for deed in deeds + List.filled(deeds.size / 2, Deed.press_undo) {
    before = copy world.yard.obstacles
    match deed {
      :use(stroke) => {
        stroke.make(edit world, around_the_wall)
        after = world.yard.obstacles
        (added, taken) = (without(after.value, before), without(before.value, after))
        if added.size + taken.size > 0 { made.push(Difference { tool: stroke.tool, added, taken }) }
        if made.size > 20 { _ = made.remove(0) }
      }
      :let_pass(ticks) => for _ in 0..ticks % 30 { world.step() }
      :press_undo => expect_undo_of(edit made, edit world)
    }

    expect tools_to_undo(world) == made.map(difference => difference.tool)
  }
}

fn expect_undo_of(edit made: List<Difference>, edit world: World) {
  before = copy world.yard.obstacles
  undo(edit world) catch :cracker_in_the_way {
    returning = made[made.size - 1].taken
    expect world.yard.loads.any(load => returning.any(obstacle => is_in_the_way(load, obstacle)))
    expect world.yard.obstacles == before
    return
  }

  newest = made.pop() else Difference { tool: :wall, added: [], taken: [] }
  wanted = without(before.value, newest.added) + newest.taken
  expect world.yard.obstacles.size == wanted.size
    and without(wanted, world.yard.obstacles).is_empty()
}
