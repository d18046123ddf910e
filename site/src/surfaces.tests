import random
import ./draw/hollows { margin }
import ./draw/tunnels { Tunnel }
import ./land/network { column_count }
import ./playing { left_alone, meddle, run_frame, run_to_year, step, survey_at }
import ./survey { Survey }
import ./world { World }

// Whether any of the tunnels that are drawn puts water at a place.
fn is_drawn_wet(world: World, at: Vec2) -> Bool {
  tunnels.of(world).any(tunnel => tunnel.map_at(at).b > margin)
}

fn expect_full(world: World, at: Vec2, condition: Str) {
  survey = survey_at(at, world)
  expect survey.kind == :tube and survey.condition() == condition
  expect survey.water_depth == survey.shape.height() and is_drawn_wet(world, at)
}

test "the first rock's upright tubes have water up to the water table, and air above it" {
  set_time_limit(3m)

  // The page rounds its years down to the nearest 500.
  var world = left_alone(3, 66_300, fps: 4)
  expect_full(world, vec2(175.7, 34.7), "Flooded, with 6% of a sinkhole’s rain.")
  expect is_drawn_wet(world, vec2(175.5, 35.9)) and not is_drawn_wet(world, vec2(175.3, 36.4))
  expect_full(world.in_year(20_000), vec2(146.1, 78.3), "Flooded, with 5% of a sinkhole’s rain.")

  run_to_year(edit world, 100_200, :wild, fps: 4)
  expect_full(world, vec2(28.1, 12.9), "Abandoned, so it keeps its shape.")
  expect is_drawn_wet(world, vec2(28, 14)) and not is_drawn_wet(world, vec2(28, 14.3))
  shaft = survey_at(vec2(28.4, 15.8), world)
  expect shaft.kind == :shaft and shaft.water_depth == 0.0
}

test "an upright tube that's partly under water has a stream, and isn't said to be flooded" {
  set_time_limit(3m)
  tube = survey_at(vec2(194.6, 13.3), left_alone(27, 100_000, fps: 4))
  expect tube.kind == :tube and tube.size() == "4.2 m across"
  expect tube.water_depth.to_fixed(1) == "2.9"
  expect tube.condition() == "A stream of 200% of a sinkhole’s rain."
}

// The water table, as the rock is tinted by it. At a junction that's no more than damp, that's the
// river or the water in the bed beneath.
fn table_at(cave: Cave, junction: Size) -> F32 {
  (heads, beneath) = (cave.table.heads, max(junction - column_count, 0))
  if is_ponded(cave, junction) { return F32(heads[junction]) }
  F32(
    min(
      heads[junction],
      if is_ponded(cave, beneath) { heads[beneath] } else { cave.boundary.river },
    )
  )
}

// Places down the middle of a passage and along its bottom, each with how far along it is.
fn places_in(tunnel: Tunnel) -> List<(F32, Vec2)> {
  var places = List<(F32, Vec2)>()
  for n in 0..=4 {
    progress = F32(n) / 4
    middle = tunnel.from.mix(tunnel.to, progress)
    places.push((progress, middle))
    if not tunnel.is_shaft {
      places.push((progress, middle - vec2(0, (tunnel.radius + tunnel.slot_depth) * 0.9)))
    }
  }

  places + [(1, tunnel.to - vec2(0, tunnel.radius * 0.9))]
}

// Returns how many places were more than a meter below the water table.
fn expect_water_shown(world: World) -> Int {
  (cave, passages) = (world.cave, tunnels.of(world))
  joints = List
    .filled_by(cave.network.joints.size, k => k)
    .filter(k => cave.channels.joints[k].width > 0.2)
  var deep = 0
  for n, tunnel in passages {
    joint = cave.network.joints[joints[n]]
    (first, last) = (table_at(cave, joint.a), table_at(cave, joint.b))
    highest_head = F32(max(cave.table.heads[joint.a], cave.table.heads[joint.b]))
    for (progress, at) in places_in(tunnel) {
      texel = tunnel.map_at(at)
      if texel.r <= margin { continue }

      // Above the heads, the only water is a stream along the beds.
      has_stream = not tunnel.is_shaft and tunnel.stream >= least_stream
      if at.y > highest_head + 0.01 and not has_stream { expect texel.b <= margin }
      if at.y >= mix(first, last, progress) - 1 { continue }
      deep += 1
      expect texel.b > margin

      // The search for a passage is slow, so it's left to those that reach near the surface.
      if max(tunnel.from.y, tunnel.to.y) < min(first, last) - 2 { continue }
      survey = Survey.near(at, cave, world.logbook) else continue
      if survey.shape == cave.channels.joints[joints[n]].shape { expect survey.water_depth > 0.0 }
    }
  }

  deep
}

test "however a cave is played with, no passage is shown empty well below the water table" {
  set_time_limit(5m)
  seed = u16(each(3, 8, 11, 14, 27))
  var world = World.new(seed), rng = random.new(seed), deep = 0
  for n in 0..1500 {
    if not world.story.levels.is_empty() { meddle(edit world, edit rng) }
    step(edit world)
    if n % 30 == 0 { deep += expect_water_shown(world) }
  }

  for year in 5000..=75_000 by 5000 { deep += expect_water_shown(world.in_year(year)) }
  expect deep > 10_000
}

test "no passage is shown empty well below the water table, wherever the river is in an old level" {
  set_time_limit(5m)
  var world = left_alone(each(1, 3, 14), 26_000, fps: 4)
  for n in 0..40 {
    world.obey(:drag_river(80.0 - F64(n) * 0.25))
    run_frame(edit world, :held, fps: 4)
    expect expect_water_shown(world) > 0
  }
}
