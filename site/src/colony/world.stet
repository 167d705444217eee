// The whole world, and the order in which things happen in a tick.
import shading { vec2 }
import ../bakery/shape { Pose, Shape }
import ../rules/roster { AntId, LoadId, Roster, Ticks }
import ../rules/yard { Yard }
import ./ant { Ant }
import ./carrying
import ./dice { Dice }
import ./dropping
import ./eating { Meal }
import ./fall
import ./field { Field, Goal }
import ./foraging
import ./haul { Haul }
import ./history { History }
import ./journey { Journey, Origin, Outcome }
import ./logbook { Logbook }
import ./replay { Replay }
import ./scenes { Scene }
import ./slab
import ./snapshot { Snapshot }
import ./ticks { tick_seconds, ticks_a_second }
import ./trail { Mark, Trail }

pub const population = 420
pub const usual_memory_seconds = 3

// The yard and the roster keep their own rules, so the rest of the world can be open. `room`,
// `home` and `food` are how far each place is from an obstacle, from the nest and from a free grip.
pub data World {
  scene: Scene,
  yard: Yard,
  roster: Roster,
  ants: List<Ant>,
  hauls: Map<LoadId, Haul> = Map(),
  trails: Map<LoadId, Trail> = Map(),
  meals: List<Meal> = [],
  logbook: Logbook = Logbook(),
  history: History = History(),
  room: Field,
  home: Field,
  food: Field,
  dice: Dice,
  tick: Ticks = 0,
  memory_seconds: F32 = usual_memory_seconds,
  delivered: Size = 0,
  next_recipe: Size = 0,
}

// It has no crackers yet, and all of the ants are still in the nest.
pub fn World.new(scene: Scene, seed: Int) -> World {
  var dice = Dice(seed), ants = List<Ant>()
  for _ in 0..population {
    var newborn = Ant(dice.heading(), dice.between(0, 1))
    newborn.begin(:indoors, dice.between(0, 8))
    ants.push(newborn)
  }

  var solids = Yard()
  for obstacle in scene.obstacles(edit dice) { _ = solids.build(obstacle) }
  room = field.room_among(solids.obstacles)
  (home, food) = (field.walks_to([Goal { at: slab.nest }], room), field.walks_to([], room))
  World { scene, yard: solids, roster: Roster(population), ants, room, home, food, dice }
}

// A world that has been going for a little while, so that there's something to see at once.
pub fn World.under_way(
  scene: Scene,
  seed: Int,
  memory_seconds: F32 = usual_memory_seconds,
) -> World {
  // A scene's own walls aren't strokes.
  claim result.history.changes.is_empty()

  var world = World(scene, seed)
  world.memory_seconds = memory_seconds
  for edit ant in world.ants {
    at = vec2(world.dice.between(0, slab.size.x), world.dice.between(0, slab.size.y))
    if world.room.at(at) > 1 {
      ant.shift_to(at)
      ant.errand = :scouting
    }
  }

  for _ in 0..scene.crackers { dropping.drop_by_chance(edit world) }
  if scene.crackers > 0 {
    for _ in 0..10 * ticks_a_second { world.step() }
  }

  world
}

// It starts again each hour, since an F32 couldn't count a long day in ticks.
pub fn World.time(self) -> F32 { F32(@tick % (3600 * ticks_a_second)) * tick_seconds }

pub fn World.step(edit self) {
  // Only the viewer can add, move or take away a wall or a pebble.
  claim identical(@yard.obstacles, old @yard.obstacles)
  claim identical(@history, old @history)

  // A carrier that keeps hold loses a tick of its memory, and learns nothing new.
  claim @roster.holds.size == old @roster.holds.size
  claim every id, before in old @roster.holds {
    before is none or @roster.holds[id] is none or roster.is_a_tick_older(before, @roster.holds[id])
  }

  @tick += 1
  if @tick % ticks_a_second == 0 { @food = foraging.scent_of_food(self) }
  if @tick % (3 * ticks_a_second) == 1 { dropping.drop_by_chance(edit self) }
  foraging.step(edit self)
  carrying.step(edit self)
  @roster.fade_memories()
  @step_hauls()
  @record_loads()
  eating.step(edit self)
}

// Eating goes by the hauls later in this tick, and foraging does in the next.
fn World.step_hauls(edit self) {
  for load in @yard.loads {
    @hauls[load.id].step(load, @roster, @home.walk_from(load.pose.center), @yard.obstacles)
  }
}

// The chalk and the journeys are only for the viewer, and no ant goes by them. A trail outlasts its
// load.
fn World.record_loads(edit self) {
  for which, load in @yard.loads {
    mark = Mark { pose: load.pose, mood: @hauls[load.id].mood, made: @tick }
    @trails.get_or_insert(load.id, Trail { shape: load.shape }).follow(mark)
    @logbook.under_way[journey.number_of(load.id)].follow(
      load.pose,
      mark.mood,
      @memory_seconds,
      () => Snapshot(@yard, which, mark.mood, @roster, @ants),
    )
  }

  for _, edit left in @trails { left.fade(@tick) }
  @trails.retain((_, left) => not left.marks.is_empty())
}

// Call this after changing the obstacles.
pub fn World.survey(edit self) {
  room_before = replace(edit @room, field.room_among(@yard.obstacles))
  @dig_out_ants(room_before)
  @home = field.walks_to([Goal { at: slab.nest }], @room)
}

// A free ant that has been built over comes out on open ground that it could have walked to. If
// there's none left, it burrows home.
fn World.dig_out_ants(edit self, room_before: Field) {
  for id, edit ant in @ants {
    is_built_over = @room.at(ant.at) < min(room_before.at(ant.at), 0)
    if not is_built_over or @roster.holds[id] is not none { continue }

    if field.way_out(ant.at, room_before, @room) is some(place) {
      ant.shift_to(place)
    } else {
      ant.shift_to(slab.nest)
      ant.begin(:indoors, 3)
    }
  }
}

// A half is already lying on the slab, and any other cracker falls.
pub fn World.add_load(
  edit self,
  shape: Frozen<Shape>,
  pose: Pose,
  origin: Origin = :fresh,
) -> LoadId? {
  id = try @yard.drop(shape, pose)
  (which, number) = (@yard.loads.size - 1, journey.number_of(id))
  flavor = @inherited_flavor(origin) else id
  descent = if origin is :half_of(_) { fall.landed } else { fall.from_overhead }
  @hauls[id] = Haul(@yard.loads[which], flavor, descent)
  @logbook.under_way[number] = Journey(number, origin, flavor, @snapshot(which))
  id
}

// A half or a second try looks like the cracker that it came from. A fresh one has its own flavor.
fn World.inherited_flavor(self, origin: Origin) -> Int? {
  match origin {
    :fresh => none
    :half_of(number) | :again_of(number) =>
      @logbook.find(number)?.flavor else panic("it came from a journey that's listed")
  }
}

pub fn World.remove_load(edit self, which: Size, outcome: Outcome) {
  @logbook.end(journey.number_of(@yard.loads[which].id), outcome, @snapshot(which))
  for carrier in @crew_of(@yard.loads[which].id) { carrying.let_go(edit self, carrier) }
  _ = @hauls.swap_remove(@yard.remove_load(which).id)
}

// Ends every fall at once.
pub fn World.land_crackers(edit self) {
  for _, edit haul in @hauls { haul.fall = fall.landed }
}

pub fn World.snapshot(self, which: Size) -> Snapshot {
  Snapshot(@yard, which, @hauls[@yard.loads[which].id].mood, @roster, @ants)
}

// The last moment of a journey that's under way is now.
pub fn World.replay_of(self, number: Int) -> Replay? {
  found = try @logbook.find(number)
  if found.ending is some(ending) { return Replay(found, ending.last) }
  which = @yard.loads.find_where(load => load.id == journey.load_of(number))
    else panic("a journey that's under way has a load")
  Replay(found, Frozen.of(@snapshot(which)))
}

pub fn World.crew_of(self, load: LoadId) -> List<AntId> {
  var crew = List<AntId>()
  for id, hold in @roster.holds {
    if hold?.grip.load == load { crew.push(id) }
  }

  crew
}

pub data Tally { carrying: Int, leading: Int, delivered: Int }

pub fn World.tally(self) -> Tally {
  Tally {
    carrying: @roster.holds.count(hold => hold is not none),
    leading: @roster.holds.count(hold => hold?.recall() is not none),
    delivered: @delivered,
  }
}
