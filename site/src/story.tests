import ./playing { leave_alone, tap_ground }
import ./world { World }

fn caption(world: World) -> Str { world.story.chapter(world.cave).caption }

// The river doesn't cut down by itself.
fn watch(edit world: World, until_year: Int) {
  while world.story.years < until_year { world.advance(0.25) }
}

test "with sinkholes far inland, a level that's slow to start isn't blamed on the cliff" {
  set_time_limit(5m)
  var world = World.new(3)
  watch(edit world, 24_000)
  for frame in 1..=800 {
    world.obey(:drag_river(80.0 - 66.0 * F64(frame) / 800.0))
    world.advance(0.25)
  }

  watch(edit world, 180_000)
  expect caption(world)
    == "The water still has an easy way out above the river, so a new level is slow to start."
  watch(edit world, 250_000)
  expect world.story.levels.size == 2
}

test "a lone sinkhole by the cliff is still told to move inland" {
  set_time_limit(3m)
  var world = World.new(222)
  for x in [25, 90, 181] { tap_ground(edit world, F32(x)) }
  leave_alone(edit world, 56_000)
  expect caption(world).ends_with("Open a sinkhole further from the cliff.")
}

fn dragged_to(height: F64) -> World {
  var world = World.new(3)
  world.obey(:drag_river(height))
  watch(edit world, 36_000)
  world
}

test "a level below 22 m is said to be the last, and the river can still be lowered" {
  set_time_limit(3m)
  var world = dragged_to(each(20.0, 21.9))
  expect caption(world)
    == "This level has nearly stopped growing. The valley has no room for another."

  // So a wild river cuts down from here, too.
  expect world.is_at_rest()
  world.obey(:deepen_valley)
  watch(edit world, 37_000)
  expect caption(world).starts_with("The river can cut no deeper.")
}

test "a level at 22 m or more still offers another" {
  set_time_limit(3m)
  expect caption(dragged_to(each(22.0, 23.0))).ends_with("Drag the river down to start another.")
}
