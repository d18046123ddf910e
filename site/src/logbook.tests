import random
import ./playing { left_alone, meddle, run_to_year, step, survey_at, tap_first_sinkholes, top_tube }
import ./report { Report }
import ./world { World }

// What a step left, as it's read from the cave and not from the logbook.
data Reading { year: Int, river: F64, is_counted: List<Bool>, is_abandoned: List<Bool> }

fn reading_of(world: World) -> Reading {
  var water = List.filled(world.streams.size, 0)
  for current in world.cave.flow.currents { water[current.branch.joint] += current.water }
  Reading {
    year: world.story.years,
    river: world.cave.boundary.river,
    is_counted: world.cave.channels.joints.map(channel => channel.width >= 0.7),
    is_abandoned: List.filled_by(
      water.size,
      k => 50 * water[k] <= world.cave.rock.passages[k].volume(),
    ),
  }
}

test "however the cave is played with, its dates are those that a search of every step finds" {
  set_time_limit(3m)
  seed = u16(each(0..3))
  var world = World.new(seed), rng = random.new(seed), readings = [reading_of(world)].list()
  for _ in 0..700 {
    if not world.story.levels.is_empty() { meddle(edit world, edit rng) }
    step(edit world)
    readings.push(reading_of(world))
  }

  var opened_length = 0.0
  for k, joint in world.cave.network.joints {
    first = readings.find_where(reading => reading.is_counted[k])
    expect world.logbook.openings[k]
      == first.map(at => Opening { year: readings[at].year, river: readings[at].river })
    if first is not none { opened_length += joint.length }

    last_wet = readings.find_last_where(reading => not reading.is_abandoned[k]) else -1
    expect world.logbook.abandoned_since[k] == readings.get(last_wet + 1)?.year
  }

  expect opened_length > 100.0 and F64(Report.new(world).passage_length) == opened_length.round()
}

test "a tube is abandoned from the first step after the plugging, and each spell has its own date" {
  set_time_limit(2m)
  opened = "Opened in year 10,850, with the river at 80 m"
  var world = left_alone(3, 20_000, fps: 12)
  expect survey_at(top_tube, world).dates() == [opened]

  tap_first_sinkholes(edit world)
  run_to_year(edit world, 23_000, :wild, fps: 12)
  expect survey_at(top_tube, world).dates() == [opened, "Abandoned since year 20,050"]

  tap_first_sinkholes(edit world)
  run_to_year(edit world, 25_000, :wild, fps: 12)
  expect survey_at(top_tube, world).dates() == [opened]

  tap_first_sinkholes(edit world)
  run_to_year(edit world, 26_000, :wild, fps: 12)
  expect survey_at(top_tube, world).dates() == [opened, "Abandoned since year 25,050"]
}
