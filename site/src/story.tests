import ./playing { chapter_of, run_frame, run_to_year, tap_first_sinkholes, tap_ground }
import ./world { World }

fn caption(world: World) -> Str { chapter_of(world).caption }

test "with sinkholes far inland, a level that's slow to start isn't blamed on the cliff" {
  set_time_limit(5m)
  var world = World.new(3)
  run_to_year(edit world, 24_000, :held, fps: 4)
  for frame in 1..=800 {
    world.obey(:drag_river(80.0 - 66.0 * F64(frame) / 800.0))
    run_frame(edit world, :held, fps: 4)
  }

  run_to_year(edit world, 180_000, :held, fps: 4)
  expect caption(world)
    == "The water still has an easy way out above the river, so a new level is slow to start."
  run_to_year(edit world, 250_000, :held, fps: 4)
  expect world.story.levels.size == 2
}

test "a lone sinkhole by the cliff is still told to move inland" {
  set_time_limit(3m)
  var world = World.new(222)
  tap_first_sinkholes(edit world)
  tap_ground(edit world, 181)
  run_to_year(edit world, 56_000, :wild, fps: 12)
  expect caption(world).ends_with("Open a sinkhole further from the cliff.")
}

fn dragged_to(height: F64) -> World {
  var world = World.new(3)
  world.obey(:drag_river(height))
  run_to_year(edit world, 36_000, :held, fps: 4)
  world
}

test "a level below 22 m is said to be the last, and the river can still be lowered" {
  set_time_limit(3m)
  var world = dragged_to(each(20.0, 21.9))
  expect caption(world)
    == "This level has nearly stopped growing. The valley has no room for another."

  // So a wild river cuts down from here, too.
  expect world.is_at_rest()
  world.obey(:deepen_valley)
  run_to_year(edit world, 37_000, :held, fps: 4)
  expect caption(world).starts_with("The river can cut no deeper.")
}

test "a level at 22 m or more still offers another" {
  set_time_limit(3m)
  expect caption(dragged_to(each(22.0, 23.0))).ends_with("Drag the river down to start another.")
}
