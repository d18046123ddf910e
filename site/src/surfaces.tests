import ./draw/tunnels
import ./draw/hollows { margin }
import ./report { Report }
import ./timeline { Timeline }
import ./survey { Survey }
import ./world { World }

// The small flows depend a little on the frame rate, so this keeps to four frames a second.
fn watch_alone(edit world: World, until_year: Int) {
  while world.story.years < until_year {
    if world.is_at_rest() { world.obey(:deepen_valley) }
    world.advance(0.25)
  }
}

// Whether any of the tunnels that are drawn puts water at a place.
fn is_drawn_wet(world: World, at: Vec2) -> Bool {
  tunnels.of(world).any(tunnel => tunnel.map_at(at).b > margin)
}

fn expect_full(world: World, at: Vec2, condition: Str) {
  survey = Survey.near(at, world.cave, world.logbook) else panic("there's no passage there")
  expect survey.kind == :tube and survey.condition() == condition
  expect survey.water_depth == survey.shape.height() and is_drawn_wet(world, at)
}

test "the first rock's upright tubes have water up to the water table, and air above it" {
  set_time_limit(3m)
  var world = World.new(3)

  // The page rounds its years down to the nearest 500.
  watch_alone(edit world, 66_300)
  expect_full(world, vec2(175.7, 34.7), "Flooded, with 6% of a sinkhole’s rain.")
  expect is_drawn_wet(world, vec2(175.5, 35.9)) and not is_drawn_wet(world, vec2(175.3, 36.4))
  expect_full(world.in_year(20_000), vec2(146.1, 78.3), "Flooded, with 5% of a sinkhole’s rain.")

  watch_alone(edit world, 100_200)
  report = Report.new(world)
  expect report.passage_length == 1931 and report.rock_removed == 12_840
  expect Timeline.new(world).levels.map(level => level.year) == [10_650, 33_400, 56_200, 79_750]
  expect_full(world, vec2(28.1, 12.9), "Abandoned, so it keeps its shape.")
  expect is_drawn_wet(world, vec2(28, 14)) and not is_drawn_wet(world, vec2(28, 14.3))
  shaft = Survey.near(vec2(28.4, 15.8), world.cave, world.logbook) else panic("there's a shaft")
  expect shaft.kind == :shaft and shaft.water_depth == 0.0
}
