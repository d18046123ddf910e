import random
import shading { vec2 }
import ./cave { most_sinkholes }
import ./playing { run_for_seconds, run_frame, run_to_chapter, sinkhole_places, tap_ground }

test "a tap on the ground opens a sinkhole there, and another plugs it" {
  var world = World.new(3)
  before = sinkhole_places(world)
  world.obey(:tap(vec2(150, 108)))
  expect sinkhole_places(world) is [_, _, x] and (x - 150).abs() < 2.5
  world.obey(:tap(vec2(153, 112)))
  expect sinkhole_places(world) == before
}

test "a tap on the edge of one sinkhole doesn't plug its neighbor" {
  var world = World.new(3)
  tap_ground(edit world, 99)
  [far, neighbor, tapped] = sinkhole_places(world) else panic("there are three")
  tap_ground(edit world, tapped - 2)
  expect sinkhole_places(world) == [far, neighbor]
}

test "a tap on the bare ground by the cliff doesn't plug a sinkhole 20 m away" {
  var world = World.new(3)
  tap_ground(edit world, 177)
  before = sinkhole_places(world)
  tap_ground(edit world, 197)
  expect before.all(x => sinkhole_places(world).has(x))
}

test "a tap plugs just the sinkhole that it's in, and anywhere else it opens one nearby" {
  var world = World.new(u16(each(0..4))), rng = random.new(1)
  for _ in 0..500 {
    (x, before) = (F32(rng.float() * 204.0 - 7.0), sinkhole_places(world))
    tap_ground(edit world, x)
    after = sinkhole_places(world)
    nearest = before.min_by(other => (other - x).abs()) else 999
    if (nearest - x).abs() < funnels.radius {
      expect after == before.filter(other => other != nearest)
    } else {
      // None can open at the very ends of the plateau, and a seventh silts up the oldest.
      expect after.any(other => (other - x).abs() < if 3 < x < 182 { 2.5 } else { 17 })
      expect before[before.size / most_sinkholes..].all(other => after.has(other))
    }
  }
}

test "a tap deep in the rock, or in the valley, does nothing" {
  var world = World.new(3)
  world.obey(:tap(each(vec2(150, 60), vec2(230, 110), vec2(-40, 105))))
  expect sinkhole_places(world) == sinkhole_places(World.new(3))
}

test "a tap on the shaft under a sinkhole doesn't plug it" {
  var world = World.new(3)
  before = sinkhole_places(world)
  world.obey(:tap(world.cave.network.junctions[world.cave.boundary.sinkholes[0]] - vec2(0, 2)))
  expect sinkhole_places(world) == before
}

test "the motes are gone within 3 seconds of the last sinkhole being plugged, at any speed" {
  set_time_limit(2m)
  var world = World.new(3)
  run_for_seconds(edit world, 33, :held, fps: 4)
  [first, last] = sinkhole_places(world) else panic("there are two")
  tap_ground(edit world, first)
  run_for_seconds(edit world, 3, :held, fps: 4)
  expect world.motes.all.size > 100

  tap_ground(edit world, last)
  pace = each(0.0, 1.0, 3.0)
  for _ in 0..12 { world.advance(0.25, pace: pace) }
  expect world.motes.all.is_empty()
}

test "an added sinkhole goes where there's the most room" {
  var world = World.new(3)
  world.obey(:add_sinkhole)
  expect sinkhole_places(world) is [_, _, x] and x > 170
  world.obey(:add_sinkhole)
  expect sinkhole_places(world) is [_, _, _, x] and 120 < x < 145
}

type Move = ask(Request) | watch(quarter_seconds: u8)
type Moves = List<Move> where it.size <= 12

test "whatever is asked of any rock, its steps go on, and the rain comes out at the cliff" (
  seed: u16,
  moves: Moves,
) {
  set_time_limit(3m)
  var world = World.new(seed)
  for move in moves {
    match move {
      :ask(request) => world.obey(request)
      :watch(quarter_seconds) => for _ in 0..quarter_seconds % 4 {
        run_frame(edit world, :held, fps: 4)
      }
    }
  }

  before = copy world.cave.rock
  world.obey(:add_sinkhole)
  world.advance(1.0)
  expect world.cave.rock.acid_spent > before.acid_spent
  for junction, water in world.cave.flow.water {
    expect water == 0 or world.cave.network.junctions[junction].x > 195
  }
}

test "a paused cave doesn't change, even as the river is lowered and a sinkhole is plugged" {
  var world = World.new(3)
  before = copy world.cave
  world.obey(:drag_river(40.0))
  world.obey(:tap(before.network.junctions[before.boundary.sinkholes[0]]))
  world.advance(2.0, pace: 0.0)
  expect world.cave.boundary.river == 40.0 and world.cave.boundary.sinkholes.size == 1
  expect world.cave.rock.passages == before.rock.passages
}

test "the first level keeps its stream while the river sinks, since no other way is open yet" {
  set_time_limit(2m)
  var world = World.new(3)
  run_to_chapter(edit world, :ripe, :held, fps: 4)
  main_route = world.cave.flow.currents
    .filter(current => current.water > 150_000_000)
    .map(current => current.branch.joint)
  expect main_route.size > 20

  world.obey(:deepen_valley)
  for _ in 0..20 {
    world.advance(0.1)
    for joint in main_route {
      water = world.cave.flow.currents.sum(current => if current.branch.joint == joint {
        current.water
      } else {
        0
      })

      expect not world.cave.rock.passages[joint].is_abandoned(water)
    }
  }
}

test "asking to lower the river doesn't stop it short of where it has just been dragged" {
  var world = World.new(3)
  world.obey(:drag_river(20.0))
  world.advance(0.5, pace: 0.0)
  world.obey(:deepen_valley)
  world.advance(10.0, pace: 0.0)
  expect world.cave.boundary.river == 20.0
}
