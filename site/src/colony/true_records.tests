// These keep a plain diary of every load at every tick, and compare the journeys with it.
import shading { Vec2, vec2 }
import ../bakery/shape { Pose }
import ../rules/yard { Obstacle }
import ./helpers { drag, draw_square, lay_wall_across, tap }
import ./mood { Mood }
import ./random_viewer { Drag, Ground }
import ./undoing
import ./world { World }

// `carriers` has each one's place and the ticks of memory that it has left.
data Entry {
  age: Int,
  pose: Pose,
  mood: Mood,
  carriers: List<(Vec2, Int)>,
  obstacles: Frozen<List<Obstacle>>,
}

// `settings` has the Memory of each tick, and `moods` how the crew was doing.
data Diary { entries: List<Entry> = [], settings: List<F32> = [], moods: List<Mood> = [] }

fn write_up(edit diaries: Map<Int, Diary>, world: World, has_ticked: Bool) {
  for load in world.yard.loads {
    edit diary = diaries.get_or_insert(load.id + 1, Diary {})
    mood = world.hauls[load.id].mood
    if has_ticked {
      diary.settings.push(world.memory_seconds)
      diary.moods.push(mood)
    }

    carriers = world.crew_of(load.id)
      .map(id => (world.ants[id].at, Int(world.roster.holds[id]?.memory else 0)))
    obstacles = world.yard.obstacles
    diary.entries.push(Entry { age: diary.moods.size, pose: load.pose, mood, carriers, obstacles })
  }
}

fn expect_true_record(world: World, number: Int, diary: Diary) {
  var replay = world.replay_of(number) else panic("it isn't in the logbook")
  trip = copy replay.journey
  expect trip.age == diary.moods.size and replay.age() == trip.age
  expect trip.memory?.lowest == diary.settings.min()
    and trip.memory?.highest == diary.settings.max()
  for mood in Mood.all {
    expect trip.spent_while(mood) == diary.moods.count(other => other == mood)
  }

  centers = diary.entries.map(entry => entry.pose.center)
  steps = List.filled_by(centers.size - 1, k => F64((centers[k + 1] - centers[k]).length()))
  expect trip.traveled.is_near(steps.sum(), 0.001)

  var age_before = 0
  for moment in 0..=replay.last_moment() {
    replay.seek(moment)
    seen = replay.snapshot()
    shown = Entry {
      age: replay.age(),
      pose: seen.pose,
      mood: seen.mood,
      carriers: seen.carriers.map(ant => (ant.at, Int(ant.memory))),
      obstacles: seen.obstacles,
    }

    expect diary.entries.has(shown) and 0 <= shown.age - age_before <= 15
    if moment == 0 { expect shown == diary.entries[0] }
    if moment == replay.last_moment() { expect shown == diary.entries[diary.entries.size - 1] }
    age_before = shown.age
  }

  // The last moment has all of the chalk, and there's no gap in it.
  marks = replay.chalk().marks
  for mark in marks {
    expect diary.entries.any(
      entry => entry.age == mark.made and entry.pose == mark.pose and entry.mood == mark.mood
    )
  }

  for entry in diary.entries {
    expect entry.age == 0
      or marks.any(
        mark => mark.made <= entry.age and (mark.pose.center - entry.pose.center).length() < 3
      )
  }
}

type Deed = use(Drag) | erase_one(u8) | undo | set_memory(u8) | let_pass(u8)
type Deeds = List<Deed> where it.size <= 12

// No cracker has time to get home from here.
const the_west = Ground { top_left: vec2(0, 0), spacing: vec2(0.5, 0.75) }

test "whatever the viewer does, each moment of a replay is one that really was" (deeds: Deeds) {
  set_time_limit(3m)
  var world = World.under_way(:bare, deeds.size), diaries = Map<Int, Diary>()
  draw_square(edit world, 60, 95)
  write_up(edit diaries, world, false)
  for deed in [Deed.let_pass(100)] + deeds {
    match deed {
      :use(stroke) => stroke.make(edit world, the_west)
      :erase_one(which) => if world.yard.loads.get(which % 3)?.pose.center is some(at) {
        tap(edit world, :erase, at.x, at.y)
      }
      :undo => undoing.undo(edit world) catch :cracker_in_the_way {}
      :set_memory(halves) => world.memory_seconds = F32(halves % 21) / 2
      :let_pass(ticks) => for _ in 0..ticks % 101 {
        world.step()
        write_up(edit diaries, world, true)
      }
    }

    write_up(edit diaries, world, false)
  }

  expect world.logbook.newest_first() == List.filled_by(diaries.size, k => diaries.size - k)
  for number, diary in diaries { expect_true_record(world, number, diary) }
}

test "a crew that's held up by a wall until it's rubbed out is recorded truly, in all five moods" {
  set_time_limit(3m)
  var world = World.under_way(:bare, 4), diaries = Map<Int, Diary>()
  lay_wall_across(edit world, 100)
  world.memory_seconds = 1
  draw_square(edit world, 60, 95)
  write_up(edit diaries, world, false)
  for tick in 0..40 * 60 {
    if tick == 25 * 60 { drag(edit world, :erase, vec2(100, 0), vec2(100, 190)) }
    world.step()
    write_up(edit diaries, world, true)
  }

  expect Mood.all.all(mood => diaries[1].moods.has(mood))
  expect_true_record(world, 1, diaries[1])
}
