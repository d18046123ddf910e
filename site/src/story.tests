import random
import ./cave { highest_river }
import ./land/terraces { most_stands }
import ./playing {
  chapter_of, next_chapter_within, run_for_seconds, run_frame, run_to_chapter, run_to_year,
  sinkhole_places, tap_first_sinkholes, tap_ground,
}
import ./world { World }

// The terraces have a place for every level that there can be.
expect highest_river - F64(most_stands) * least_drop < lowest_river

fn caption(world: World) -> Str { chapter_of(world).caption }

test "the story follows the cave from one level to the next" {
  set_time_limit(2m)
  var world = World.new(3)
  expect chapter_of(world) == :seeping
  expect next_chapter_within(edit world, 50, :held, fps: 4) == :breakthrough
    and 10.0 < world.time < 30.0
  expect next_chapter_within(edit world, 50, :held, fps: 4) == :rounding
  expect next_chapter_within(edit world, 50, :held, fps: 4) == :ripe

  world.obey(:drag_river(50.0))
  expect next_chapter_within(edit world, 50, :held, fps: 4) == :capturing
    and world.story.levels == [80.0]
  expect next_chapter_within(edit world, 50, :held, fps: 4) == :breakthrough
    and world.story.levels == [80.0, 50.0]
}

test "with every sinkhole plugged, the story says that no water gets in" {
  var world = World.new(3)
  for junction in copy world.cave.boundary.sinkholes {
    world.obey(:tap(world.cave.network.junctions[junction]))
  }

  expect chapter_of(world) == :dry
}

test "left to a wild river, other rocks end up with four levels too" {
  set_time_limit(3m)
  var world = World.new(each(100, 104))
  run_to_chapter(edit world, :finished, :wild, fps: 4)
  expect world.story.levels == [80.0, 58.0, 36.0, 14.0]
}

test "a small drop and then a large one make no level at a height that the river only passed" {
  set_time_limit(2m)
  var world = World.new(3)
  run_to_chapter(edit world, :ripe, :held, fps: 4)
  world.obey(:drag_river(73.0))
  run_for_seconds(edit world, 20, :held, fps: 4)
  world.obey(:deepen_valley)
  run_for_seconds(edit world, 20, :held, fps: 4)
  expect world.story.levels == [80.0, 51.0]
}

test "however the river is lowered, each level is at a height where it rested" {
  set_time_limit(3m)
  seed = u16(each(0..6))
  var world = World.new(seed), rng = random.new(seed), rests: List<F64> = [highest_river]
  run_for_seconds(edit world, rng.between(10, 25), :held, fps: 4)
  for _ in 0..5 {
    world.obey(:drag_river(world.cave.boundary.river - rng.float() * 8.0))
    run_for_seconds(edit world, rng.between(3, 12), :held, fps: 4)
    rests.push(world.cave.boundary.river)
    if rng.chance(0.5) {
      world.obey(:deepen_valley)
      run_for_seconds(edit world, rng.between(6, 15), :held, fps: 4)
      rests.push(world.cave.boundary.river)
    }
  }

  expect world.story.levels.size >= 2
  for level in world.story.levels { expect rests.has(level) }
}

fn with_one_sinkhole(seed: u16, x: F32) -> World {
  var world = World.new(seed)
  for place in sinkhole_places(world) { tap_ground(edit world, place) }
  tap_ground(edit world, x)
  world
}

// Watches for a minute, which is time enough for any chapter that promises another.
fn expect_promise_kept(edit world: World) {
  chapter = chapter_of(world)
  if chapter is not :seeping | :breakthrough | :rounding | :capturing { return }
  expect next_chapter_within(edit world, 60, :held, fps: 4) != chapter
}

test "wherever the only sinkhole is, whatever the story says is under way comes to an end" {
  set_time_limit(3m)
  var world = with_one_sinkhole(each(4, 12, 20), each(5, 165, 183))
  for _ in 0..3 { expect_promise_kept(edit world) }
  world.obey(:deepen_valley)
  world.advance(3.0)
  for _ in 0..3 { expect_promise_kept(edit world) }
}

test "a level whose river drops by only a few meters still finishes growing" {
  set_time_limit(3m)
  var world = World.new(each(8, 19, 39))
  run_to_chapter(edit world, :rounding, :held, fps: 4)
  world.obey(:drag_river(each(75.0, 74.0)))
  expect_promise_kept(edit world)
  expect chapter_of(world) == :ripe and world.story.levels == [80.0]
}

test "a stranded stream is said to be so, and a sinkhole further inland then starts the next level" {
  set_time_limit(4m)
  var world = with_one_sinkhole(1, 183)
  run_to_chapter(edit world, :ripe, :held, fps: 4)
  world.obey(:deepen_valley)

  // If nobody helps, it makes no level, and isn't said to be in a race for ever.
  var unhelped = copy world
  run_for_seconds(edit unhelped, 60, :held, fps: 4)
  expect unhelped.story.levels == [80.0] and chapter_of(unhelped) != :capturing

  run_to_chapter(edit world, :stranded, :held, fps: 4)
  tap_ground(edit world, 100)
  expect next_chapter_within(edit world, 50, :held, fps: 4) == :capturing
  expect next_chapter_within(edit world, 50, :held, fps: 4) == :breakthrough
    and world.story.levels == [80.0, 58.0]
}

test "with sinkholes far inland, a level that's slow to start isn't blamed on the cliff" {
  set_time_limit(5m)
  var world = World.new(3)
  run_to_year(edit world, 24_000, :held, fps: 4)
  for frame in 1..=800 {
    world.obey(:drag_river(80.0 - 66.0 * F64(frame) / 800.0))
    run_frame(edit world, :held, fps: 4)
  }

  run_to_year(edit world, 180_000, :held, fps: 4)
  expect caption(world)
    == "The water still has an easy way out above the river, so a new level is slow to start."
  run_to_year(edit world, 250_000, :held, fps: 4)
  expect world.story.levels.size == 2
}

test "a lone sinkhole by the cliff is still told to move inland" {
  set_time_limit(3m)
  var world = World.new(222)
  tap_first_sinkholes(edit world)
  tap_ground(edit world, 181)
  run_to_year(edit world, 56_000, :wild, fps: 12)
  expect caption(world).ends_with("Open a sinkhole further from the cliff.")
}

fn dragged_to(height: F64) -> World {
  var world = World.new(3)
  world.obey(:drag_river(height))
  run_to_year(edit world, 36_000, :held, fps: 4)
  world
}

test "a level below 22 m is said to be the last, and the river can still be lowered" {
  set_time_limit(3m)
  var world = dragged_to(each(20.0, 21.9))
  expect caption(world)
    == "This level has nearly stopped growing. The valley has no room for another."

  // So a wild river cuts down from here, too.
  expect world.is_at_rest()
  world.obey(:deepen_valley)
  run_to_year(edit world, 37_000, :held, fps: 4)
  expect caption(world).starts_with("The river can cut no deeper.")
}

test "a level at 22 m or more still offers another" {
  set_time_limit(3m)
  expect caption(dragged_to(each(22.0, 23.0))).ends_with("Drag the river down to start another.")
}
