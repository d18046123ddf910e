import random
import shading { vec2 }
import ./playing { left_alone, meddle, run_to_year, step, survey_at, tap_first_sinkholes, top_tube }
import ./snapshot { with_pool }
import ./survey { Survey }
import ./world { World }

// A passage after a step, as it's read from the cave. `air` is in meters, at the wetter end.
data Reading { is_dry: Bool, air: F64, height: F64 }

fn readings_of(cave: Cave) -> List<Reading> {
  var water = List.filled(cave.network.joints.size, 0)
  for current in cave.flow.currents { water[current.branch.joint] += current.water }
  List.filled_by(water.size, k => {
    (joint, channel) = (cave.network.joints[k], cave.channels.joints[k])
    (floor, height) = (channel.shape.floor(), channel.shape.height())
    depth_at_a = cave.table.heads[joint.a] - F64(cave.network.junctions[joint.a].y) - floor
    depth_at_b = cave.table.heads[joint.b] - F64(cave.network.junctions[joint.b].y) - floor
    air = height - max(depth_at_a, depth_at_b)
    is_abandoned = 50 * water[k] <= cave.rock.passages[k].volume()
    is_dry = joint.course == :along and channel.width >= 0.7 and is_abandoned and air > 0.0
    Reading { is_dry, air, height }
  })
}

test "however the cave is played with, stalactites grow while it's dry, and go when it isn't" {
  set_time_limit(4m)
  seed = u16(each(0..3))
  var world = World.new(seed), rng = random.new(seed), grown = 0, dissolved = 0
  expect world.logbook.stalactites.all(longest => longest == 0)
  for _ in 0..1000 {
    if not world.story.levels.is_empty() { meddle(edit world, edit rng) }
    before = world.logbook.stalactites
    step(edit world)
    for k, reading in readings_of(world.cave) {
      (was, now) = (before[k], world.logbook.stalactites[k])
      if not reading.is_dry {
        expect now == 0
        if was > 10 { dissolved += 1 }
      } else if F64(was + 1) / 1000.0 <= min(reading.air, reading.height * 2.0 / 3.0) {
        expect now == was + 1
        grown += 1
      } else {
        expect now == was
      }
    }
  }

  expect grown > 1000 and dissolved > 0
}

test "in a very old cave, the longest stalactite of each passage stops where it meets its stalagmite" {
  set_time_limit(3m)
  var world = left_alone(3, 40_000, fps: 12)

  // Only the years pass here. The tallest passage fills in under 4,000 steps.
  var logbook = world.logbook
  for _ in 0..5000 { logbook.follow(world.cave, 40_000) }
  var columns = 0
  for k, reading in readings_of(world.cave) {
    if not reading.is_dry { continue }
    longest = meters(logbook.stalactites[k])
    expect longest <= reading.air and longest * 1.5 <= reading.height
    if reading.air > reading.height * 0.7 {
      expect longest * 1.5 > reading.height - 0.002
      columns += 1
    }
  }

  expect columns > 50
}

test "water that rises dissolves nothing until it reaches the roof, and then it dissolves all" {
  set_time_limit(2m)
  var world = left_alone(3, 40_000, fps: 12)
  k = world.logbook.stalactites.find(world.logbook.stalactites.max() else 0) else panic("no joints")
  expect after_step(100, world.cave, k, 0) == 101

  // The pool is 5 cm short of the roof, so a tip that's above it can grow no further than that.
  end = each(world.cave.network.joints[k].a, world.cave.network.joints[k].b)
  pooled = with_pool(world.cave, k, end, 0.0505)
  expect [0, 49, 50, 100].map(was => after_step(was, pooled, k, 0)) == [1, 50, 50, 100]
  expect after_step(100, with_pool(world.cave, k, end, -0.0005), k, 0) == 0

  trickle = world.cave.rock.passages[k].volume() / 50
  expect after_step(100, world.cave, k, trickle) == 101
  expect after_step(100, world.cave, k, trickle + 1) == 0
}

test "a stalactite whose tip a pool has covered keeps its length" {
  set_time_limit(3m)
  var world = left_alone(30, 100_000, fps: 4)
  for until_year in [110_000, 118_000] {
    world.obey(:add_sinkhole)
    run_to_year(edit world, until_year, :wild, fps: 4)
  }

  place = vec2(118.8, 74.1)
  (before, tube) = (survey_at(place, world.in_year(117_000)), survey_at(place, world))
  expect tube.size() == "1.7 m across" and tube.abandoned_since is not none
  expect tube.water_depth.to_fixed(1) == "1.3"
  expect tube.stalactites() == "Stalactites up to 1.1 m long"
  expect meters(tube.longest_stalactite) > tube.shape.height() - tube.water_depth
  expect tube.longest_stalactite == before.longest_stalactite
}

fn is_flooded_and_bare(survey: Survey) -> Bool {
  survey.water_depth == survey.shape.height() and survey.longest_stalactite == 0
}

test "the older a level is, the longer its stalactites, and each year of the past has its own" {
  set_time_limit(3m)
  var world = left_alone(3, 100_000, fps: 12)
  expect survey_at(top_tube, world).stalactites() == "Stalactites up to 1.3 m long"
  expect survey_at(vec2(172, 55), world).stalactites() == "Stalactites up to 0.8 m long"
  expect survey_at(vec2(172, 33), world).stalactites() == "Stalactites up to 0.4 m long"
  expect is_flooded_and_bare(survey_at(vec2(172, 11), world))

  expect is_flooded_and_bare(survey_at(top_tube, world.in_year(20_000)))
  drained = survey_at(top_tube, world.in_year(36_000))
  expect drained.abandoned_since is not none and drained.stalactites() is none
  expect survey_at(top_tube, world.in_year(50_000)).stalactites() == "Stalactites up to 0.3 m long"
  expect is_flooded_and_bare(survey_at(vec2(172, 55), world.in_year(50_000)))
  expect survey_at(top_tube, world.in_year(80_000)).stalactites() == "Stalactites up to 0.9 m long"
}

test "a tube that's abandoned under water has none until the river lets it drain" {
  set_time_limit(3m)
  var world = left_alone(3, 20_000, fps: 12)
  tap_first_sinkholes(edit world)
  run_to_year(edit world, 40_000, :wild, fps: 12)
  expect survey_at(top_tube, world).abandoned_since == 20_050
    and is_flooded_and_bare(survey_at(top_tube, world))

  world.obey(:deepen_valley)
  run_to_year(edit world, 60_000, :wild, fps: 12)
  expect survey_at(top_tube, world).abandoned_since == 20_050
  expect survey_at(top_tube, world).stalactites() == "Stalactites up to 0.4 m long"
}

test "a stream that comes back dissolves them, and the next dry spell starts from nothing" {
  set_time_limit(3m)
  canyon = vec2(66.6, 85.5)
  var world = World.new(3)
  run_to_year(edit world, 20_000, :held, fps: 12)
  wet = survey_at(canyon, world)
  expect wet.kind == :canyon and wet.condition().starts_with("A stream")
  expect wet.longest_stalactite == 0

  tap_first_sinkholes(edit world)
  run_to_year(edit world, 35_000, :held, fps: 12)
  expect survey_at(canyon, world).stalactites() == "Stalactites up to 0.3 m long"

  tap_first_sinkholes(edit world)
  while survey_at(canyon, world).abandoned_since is not none { step(edit world) }
  expect world.story.years < 38_000 and survey_at(canyon, world).longest_stalactite == 0

  run_to_year(edit world, 40_000, :held, fps: 12)
  tap_first_sinkholes(edit world)
  run_to_year(edit world, 50_000, :held, fps: 12)
  expect survey_at(canyon, world).stalactites() == "Stalactites up to 0.2 m long"
  expect survey_at(canyon, world.in_year(30_000)).stalactites() == "Stalactites up to 0.2 m long"
  expect survey_at(canyon, world.in_year(38_000)).longest_stalactite == 0
}
