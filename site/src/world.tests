import random
import shading { vec2 }
import ./cave { most_sinkholes }
import ./playing {
  chapter_of, next_chapter_within, run_for_seconds, run_frame, run_to_chapter, tap_ground,
}

fn sinkhole_places(world: World) -> List<F32> {
  world.cave.boundary.sinkholes.map(junction => world.cave.network.junctions[junction].x)
}

fn with_one_sinkhole(seed: u16, x: F32) -> World {
  var world = World.new(seed)
  for place in sinkhole_places(world) { tap_ground(edit world, place) }
  tap_ground(edit world, x)
  world
}

test "a tap on the ground opens a sinkhole there, and another plugs it" {
  var world = World.new(3)
  before = sinkhole_places(world)
  world.obey(:tap(vec2(150, 108)))
  expect sinkhole_places(world) is [_, _, x] and (x - 150).abs() < 2.5
  world.obey(:tap(vec2(153, 112)))
  expect sinkhole_places(world) == before
}

test "a tap on the edge of one sinkhole doesn't plug its neighbor" {
  var world = World.new(3)
  tap_ground(edit world, 99)
  [far, neighbor, tapped] = sinkhole_places(world) else panic("there are three")
  tap_ground(edit world, tapped - 2)
  expect sinkhole_places(world) == [far, neighbor]
}

test "a tap on the bare ground by the cliff doesn't plug a sinkhole 20 m away" {
  var world = World.new(3)
  tap_ground(edit world, 177)
  before = sinkhole_places(world)
  tap_ground(edit world, 197)
  expect before.all(x => sinkhole_places(world).has(x))
}

test "a tap plugs just the sinkhole that it's in, and anywhere else it opens one nearby" {
  var world = World.new(u16(each(0..4))), rng = random.new(1)
  for _ in 0..500 {
    (x, before) = (F32(rng.float() * 204.0 - 7.0), sinkhole_places(world))
    tap_ground(edit world, x)
    after = sinkhole_places(world)
    nearest = before.min_by(other => (other - x).abs()) else 999
    if (nearest - x).abs() < funnels.radius {
      expect after == before.filter(other => other != nearest)
    } else {
      // None can open at the very ends of the plateau, and a seventh silts up the oldest.
      expect after.any(other => (other - x).abs() < if 3 < x < 182 { 2.5 } else { 17 })
      expect before[before.size / most_sinkholes..].all(other => after.has(other))
    }
  }
}

test "a tap deep in the rock, or in the valley, does nothing" {
  var world = World.new(3)
  world.obey(:tap(each(vec2(150, 60), vec2(230, 110), vec2(-40, 105))))
  expect sinkhole_places(world) == sinkhole_places(World.new(3))
}

test "a tap on the shaft under a sinkhole doesn't plug it" {
  var world = World.new(3)
  before = sinkhole_places(world)
  world.obey(:tap(world.cave.network.junctions[world.cave.boundary.sinkholes[0]] - vec2(0, 2)))
  expect sinkhole_places(world) == before
}

test "the story follows the cave from one level to the next" {
  set_time_limit(2m)
  var world = World.new(3)
  expect chapter_of(world) == :seeping
  expect next_chapter_within(edit world, 50, :held, fps: 4) == :breakthrough
    and 10.0 < world.time < 30.0
  expect next_chapter_within(edit world, 50, :held, fps: 4) == :rounding
  expect next_chapter_within(edit world, 50, :held, fps: 4) == :ripe

  world.obey(:drag_river(50.0))
  expect next_chapter_within(edit world, 50, :held, fps: 4) == :capturing
    and world.story.levels == [80.0]
  expect next_chapter_within(edit world, 50, :held, fps: 4) == :breakthrough
    and world.story.levels == [80.0, 50.0]
}

test "with every sinkhole plugged, the story says that no water gets in" {
  var world = World.new(3)
  for junction in copy world.cave.boundary.sinkholes {
    world.obey(:tap(world.cave.network.junctions[junction]))
  }

  expect chapter_of(world) == :dry
}

test "the motes are gone within 3 seconds of the last sinkhole being plugged, at any speed" {
  set_time_limit(2m)
  var world = World.new(3)
  run_for_seconds(edit world, 33, :held, fps: 4)
  [first, last] = sinkhole_places(world) else panic("there are two")
  tap_ground(edit world, first)
  run_for_seconds(edit world, 3, :held, fps: 4)
  expect world.motes.all.size > 100

  tap_ground(edit world, last)
  pace = each(0.0, 1.0, 3.0)
  for _ in 0..12 { world.advance(0.25, pace: pace) }
  expect world.motes.all.is_empty()
}

test "an added sinkhole goes where there's the most room" {
  var world = World.new(3)
  world.obey(:add_sinkhole)
  expect sinkhole_places(world) is [_, _, x] and x > 170
  world.obey(:add_sinkhole)
  expect sinkhole_places(world) is [_, _, _, x] and 120 < x < 145
}

test "left to a wild river, other rocks end up with four levels too" {
  set_time_limit(3m)
  var world = World.new(each(100, 104))
  run_to_chapter(edit world, :finished, :wild, fps: 4)
  expect world.story.levels == [80.0, 58.0, 36.0, 14.0]
}

type Move = ask(Request) | watch(quarter_seconds: u8)
type Moves = List<Move> where it.size <= 12

test "whatever is asked of any rock, its steps go on, and the rain comes out at the cliff" (
  seed: u16,
  moves: Moves,
) {
  set_time_limit(3m)
  var world = World.new(seed)
  for move in moves {
    match move {
      :ask(request) => world.obey(request)
      :watch(quarter_seconds) => for _ in 0..quarter_seconds % 4 {
        run_frame(edit world, :held, fps: 4)
      }
    }
  }

  before = copy world.cave.rock
  world.obey(:add_sinkhole)
  world.advance(1.0)
  expect world.cave.rock.acid_spent > before.acid_spent
  for junction, water in world.cave.flow.water {
    expect water == 0 or world.cave.network.junctions[junction].x > 195
  }
}

test "a paused cave doesn't change, even as the river is lowered and a sinkhole is plugged" {
  var world = World.new(3)
  before = copy world.cave
  world.obey(:drag_river(40.0))
  world.obey(:tap(before.network.junctions[before.boundary.sinkholes[0]]))
  world.advance(2.0, pace: 0.0)
  expect world.cave.boundary.river == 40.0 and world.cave.boundary.sinkholes.size == 1
  expect world.cave.rock.passages == before.rock.passages
}

test "the first level keeps its stream while the river sinks, since no other way is open yet" {
  set_time_limit(2m)
  var world = World.new(3)
  run_to_chapter(edit world, :ripe, :held, fps: 4)
  main_route = world.cave.flow.currents
    .filter(current => current.water > 150_000_000)
    .map(current => current.branch.joint)
  expect main_route.size > 20

  world.obey(:deepen_valley)
  for _ in 0..20 {
    world.advance(0.1)
    for joint in main_route {
      water = world.cave.flow.currents.sum(current => if current.branch.joint == joint {
        current.water
      } else {
        0
      })

      expect not world.cave.rock.passages[joint].is_abandoned(water)
    }
  }
}

test "a spring that no crack can capture isn't said to be losing a race for ever" {
  set_time_limit(2m)
  var world = with_one_sinkhole(1, 183)
  run_to_chapter(edit world, :ripe, :held, fps: 4)
  world.obey(:deepen_valley)
  run_for_seconds(edit world, 60, :held, fps: 4)
  expect world.story.levels == [80.0] and chapter_of(world) != :capturing
}

// Watches for a minute, which is time enough for any chapter that promises another.
fn expect_promise_kept(edit world: World) {
  chapter = chapter_of(world)
  if chapter is not :seeping | :breakthrough | :rounding | :capturing { return }
  expect next_chapter_within(edit world, 60, :held, fps: 4) != chapter
}

test "wherever the only sinkhole is, whatever the story says is under way comes to an end" {
  set_time_limit(3m)
  var world = with_one_sinkhole(each(4, 12, 20), each(5, 165, 183))
  for _ in 0..3 { expect_promise_kept(edit world) }
  world.obey(:deepen_valley)
  world.advance(3.0)
  for _ in 0..3 { expect_promise_kept(edit world) }
}

test "a level whose river drops by only a few meters still finishes growing" {
  set_time_limit(3m)
  var world = World.new(each(8, 19, 39))
  run_to_chapter(edit world, :rounding, :held, fps: 4)
  world.obey(:drag_river(each(75.0, 74.0)))
  expect_promise_kept(edit world)
  expect chapter_of(world) == :ripe and world.story.levels == [80.0]
}

test "a stranded stream is said to be so, and a sinkhole further inland then starts the next level" {
  set_time_limit(2m)
  var world = with_one_sinkhole(1, 183)
  run_to_chapter(edit world, :ripe, :held, fps: 4)
  world.obey(:deepen_valley)
  run_to_chapter(edit world, :stranded, :held, fps: 4)
  tap_ground(edit world, 100)
  expect next_chapter_within(edit world, 50, :held, fps: 4) == :capturing
  expect next_chapter_within(edit world, 50, :held, fps: 4) == :breakthrough
    and world.story.levels == [80.0, 58.0]
}

test "a small drop and then a large one make no level at a height that the river only passed" {
  set_time_limit(2m)
  var world = World.new(3)
  run_to_chapter(edit world, :ripe, :held, fps: 4)
  world.obey(:drag_river(73.0))
  run_for_seconds(edit world, 20, :held, fps: 4)
  world.obey(:deepen_valley)
  run_for_seconds(edit world, 20, :held, fps: 4)
  expect world.story.levels == [80.0, 51.0]
}

test "however the river is lowered, each level is at a height where it rested" {
  set_time_limit(3m)
  seed = u16(each(0..6))
  var world = World.new(seed), rng = random.new(seed), rests: List<F64> = [highest_river]
  run_for_seconds(edit world, rng.between(10, 25), :held, fps: 4)
  for _ in 0..5 {
    world.obey(:drag_river(world.cave.boundary.river - rng.float() * 8.0))
    run_for_seconds(edit world, rng.between(3, 12), :held, fps: 4)
    rests.push(world.cave.boundary.river)
    if rng.chance(0.5) {
      world.obey(:deepen_valley)
      run_for_seconds(edit world, rng.between(6, 15), :held, fps: 4)
      rests.push(world.cave.boundary.river)
    }
  }

  expect world.story.levels.size >= 2
  for level in world.story.levels { expect rests.has(level) }
}

test "asking to lower the river doesn't stop it short of where it has just been dragged" {
  var world = World.new(3)
  world.obey(:drag_river(20.0))
  world.advance(0.5, pace: 0.0)
  world.obey(:deepen_valley)
  world.advance(10.0, pace: 0.0)
  expect world.cave.boundary.river == 20.0
}
