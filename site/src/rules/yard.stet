// Everything solid on the slab. Other modules can only propose changes to it, and those that would
// break a rule are refused.
import shading { Vec2 }
import ../bakery/outline
import ../bakery/shape { Handle, Pose, Shape }
import ./clearance { Bounds, Disc, Point, Rim, clears, is_clear }
import ./roster { LoadId, Roster }
import ./sweep

pub type Material = wall | pebble
pub data Obstacle { material: Material, discs: List<Disc> }

// The rules are about `rim`, but `shape` and `pose` are what's drawn, so they have to agree.
pub type Load {
  pub readonly id: LoadId,
  pub readonly shape: Frozen<Shape>,
  pub readonly pose: Pose,
  pub readonly rim: Rim,
  bounds: Bounds,
}
  claim @rim == rim_at(@shape, @pose) and @bounds.has_all(@rim)
  claim clearance.has_short_edges(@rim) and clearance.is_on_slab(@rim)

pub fn rim_at(shape: Shape, pose: Pose) -> Rim {
  shape.points.map(point => Point.near(pose.place(point)))
}

pub fn Load.covers(self, at: Vec2) -> Bool {
  (at - @pose.center).length() <= @shape.reach and outline.encloses(@shape.points, @pose.local(at))
}

pub fn Load.handle(self, place: Size) -> Handle { @pose.place_handle(@shape.handles[place]) }

// The roster knows nothing of shapes, so it may list a grip that this rim doesn't have. An ant that
// holds one of those isn't counted.
pub fn Load.crew_size(self, roster: Roster) -> Size {
  claim result == roster.grips_taken(@id, @shape.handles.size)

  roster.crew_size(@id, @shape.handles.size)
}

// `next_id` never goes down, so a new load can't inherit the crew of one that has gone.
// `obstacles` is frozen so that any number of snapshots can share it.
pub type Yard {
  pub readonly obstacles: Frozen<List<Obstacle>> = Frozen.of([]),
  pub readonly loads: List<Load> = [],
  next_id: LoadId = 0,
}
  // No load's rim ever touches a wall or a pebble.
  claim every load in @loads {
    every obstacle in @obstacles { is_clear(load.rim, obstacle.discs) }
  }
  // Nor does it touch another load's.
  claim every one in @loads {
    every other in @loads {
      one.id == other.id or clearance.are_apart(one.rim, other.rim)
    }
  }
  // A crew is counted by its load's id, so no two loads share one.
  claim every later in 0..@loads.size {
    every earlier in 0..later { @loads[earlier].id != @loads[later].id }
  }
  claim every load in @loads { load.id < @next_id }

pub fn Yard.new() -> Yard {
  claim result.obstacles.is_empty() and result.loads.is_empty()

  Yard {}
}

fn Yard.has_room_for(self, id: LoadId, rim: [Point]) -> Bool {
  bounds = Bounds.around(rim)
  clearance.has_short_edges(rim)
    and clearance.is_on_slab(rim)
    and @obstacles.all(obstacle => clears(rim, obstacle.discs))
    and @loads.all(load => load.id == id or clearance.stays_off(rim, bounds, load.rim, load.bounds))
}

// ## Loads

// This is the only way that a load can move.
pub fn Yard.carry(edit self, which: Size, pose: Pose, roster: Roster) -> Bool {
  require which < @loads.size
  spec before = old @loads[which]
  spec wanted = rim_at(before.shape, pose)
  spec has_quorum = before.crew_size(roster) >= before.shape.quorum
  claim result
    == (has_quorum
      and clearance.is_short_stride(before.rim, wanted)
      and old @has_room_for(before.id, wanted))
  claim if result { identical(@loads[which].pose, pose) } else { identical(self, old self) }
  claim @loads[which].id == before.id and identical(@loads[which].shape, before.shape)
  claim @loads.size == old @loads.size and identical(@obstacles, old @obstacles)
  claim @next_id == old @next_id
  claim every other in 0..@loads.size {
    other == which or identical(@loads[other], old @loads[other])
  }

  // Whatever its quorum is, a load never slides off by itself or with a single ant.
  claim if before.crew_size(roster) < 2 { identical(self, old self) }

  // No part of the rim touches an obstacle on its way from where it was to where it is.
  claim every obstacle in @obstacles {
    sweep.slides_clear(before.rim, @loads[which].rim, obstacle.discs)
  } by {
    sweep.short_moves_slide_clear(before.rim, @loads[which].rim, obstacle.discs)
  }

  if @loads[which].crew_size(roster) < @loads[which].shape.quorum { return false }
  rim = rim_at(@loads[which].shape, pose)
  if not (clearance.is_short_stride(@loads[which].rim, rim)
      and @has_room_for(@loads[which].id, rim)) {
    return false
  }

  @loads[which] = Load { ..@loads[which], pose, rim, bounds: Bounds.around(rim) }
  true
}

// A new load may not touch anything, or cover an obstacle.
pub fn Yard.can_drop(self, shape: Frozen<Shape>, pose: Pose) -> Bool {
  rim = rim_at(shape, pose)
  if not @has_room_for(@next_id, rim) { return false }
  load = Load { id: @next_id, shape, pose, rim, bounds: Bounds.around(rim) }
  not @obstacles.any(obstacle => is_under(obstacle, load))
}

pub fn Yard.drop(edit self, shape: Frozen<Shape>, pose: Pose) -> LoadId? {
  claim (result is none) == not old @can_drop(shape, pose)
  claim if result is none { identical(self, old self) }
  claim if result is some(id) {
    spec added = @loads[old @loads.size]
    @loads.size == old @loads.size + 1
      and added.id == id
      and identical(added.shape, shape)
      and identical(added.pose, pose)
  }

  claim if result is some(id) { old @next_id <= id < @next_id }
  claim identical(@loads[..old @loads.size], old @loads[..])
  claim identical(@obstacles, old @obstacles)

  if not @can_drop(shape, pose) { return none }
  rim = rim_at(shape, pose)
  @loads.push(Load { id: @next_id, shape, pose, rim, bounds: Bounds.around(rim) })
  @next_id += 1
  @next_id - 1
}

pub fn Yard.remove_load(edit self, which: Size) -> Load {
  require which < @loads.size
  claim identical(@loads, old @loads[..which] + old @loads[which + 1..])
  claim identical(result, old @loads[which])
  claim identical(@obstacles, old @obstacles) and @next_id == old @next_id

  @loads.remove(which)
}

// ## Obstacles

pub fn Yard.can_build(self, obstacle: Obstacle) -> Bool {
  @loads.all(load => clears(load.rim, obstacle.discs) and not is_under(obstacle, load))
}

pub fn Yard.build(edit self, take obstacle: Obstacle) -> Bool {
  claim result == old @can_build(obstacle)
  claim if result {
    identical(@obstacles, old @obstacles + [obstacle])
  } else {
    identical(self, old self)
  }

  claim identical(@loads, old @loads) and @next_id == old @next_id

  if not @can_build(obstacle) { return false }
  @obstacles.edit_value(it => it.push(obstacle))
  true
}

pub fn Yard.demolish(edit self, which: Size) -> Obstacle {
  require which < @obstacles.size
  claim identical(@obstacles, old @obstacles[..which] + old @obstacles[which + 1..])
  claim identical(result, old @obstacles[which])
  claim identical(@loads, old @loads) and @next_id == old @next_id

  @obstacles.edit_value(it => it.remove(which))
}

// Puts back the obstacles of an earlier time. It's all or nothing, since a load may have come to
// lie where one of them stood.
pub fn Yard.restore(edit self, earlier: Frozen<List<Obstacle>>) -> Bool {
  claim result == every obstacle in earlier { old @can_build(obstacle) }
  claim if result { identical(@obstacles, earlier) } else { identical(self, old self) }
  claim identical(@loads, old @loads) and @next_id == old @next_id

  if not earlier.all(obstacle => @can_build(obstacle)) { return false }
  @obstacles = earlier
  true
}

fn is_under(obstacle: Obstacle, load: Load) -> Bool {
  obstacle.discs.any(disc => load.covers(disc.center.in_mm()))
}
