import random { Rng }

fn rainy_cave(seed: u16) -> Cave {
  var cave = Cave.new(seed)
  cave.open_sinkhole(cave.junction_under(25))
  cave.open_sinkhole(cave.junction_under(90))
  cave
}

fn run(edit cave: Cave, steps: Int) {
  for _ in 0..steps { cave.step() }
}

// The height of the spring that carries most of the water, if one does and it's a real stream.
fn main_spring(cave: Cave) -> F64? {
  enough = max(cave.flow.rain.sum() / 2, full_stream)
  F64(cave.network.junctions[try cave.flow.water.find_where(water => water > enough)].y)
}

// The joints along the beds whose tubes are wide enough to stand in.
fn big_tubes(cave: Cave) -> List<Int> {
  List
    .filled_by(cave.network.joints.size, k => k)
    .filter(
      k => cave.network.joints[k].course == :along and cave.channels.joints[k].shape.radius > 1.0
    )
}

fn height_of(cave: Cave, joint: Int) -> F64 {
  F64(cave.network.junctions[cave.network.joints[joint].a].y)
}

test "rain spreads through a maze, until one route breaks through at the river's level" {
  set_time_limit(2m)
  var cave = rainy_cave(each(1, 2, 3))
  run(edit cave, 30)
  expect cave.flow.currents.count(current => current.water > 0) > 2000
  expect main_spring(cave) is none

  run(edit cave, 420)
  expect main_spring(cave) is some(height) and (height - 80.0).abs() < 4.0
  expect 30 < big_tubes(cave).size < 130
  expect big_tubes(cave).all(joint => 66.0 < height_of(cave, joint) < 86.0)
}

test "lowering the river starts a new level, and leaves the old one as it was" {
  set_time_limit(2m)
  var cave = rainy_cave(each(1, 2))
  run(edit cave, 450)
  old_level = big_tubes(cave)
  cave.lower_river(58.0)
  run(edit cave, 350)
  expect main_spring(cave) is some(height) and (height - 58.0).abs() < 4.0

  before = cave.rock.passages
  run(edit cave, 150)
  expect old_level.count(joint => cave.rock.passages[joint] == before[joint]) * 2 > old_level.size
  expect big_tubes(cave).count(joint => height_of(cave, joint) < 62.0) > 25
  expect big_tubes(cave).count(joint => 63.0 < height_of(cave, joint) < 67.0) == 0
}

test "flooded routes become tubes, and drained ones become canyons" {
  set_time_limit(2m)
  var cave = rainy_cave(1)
  run(edit cave, 450)
  var high_tubes = 0, high_canyons = 0, low_tubes = 0, low_canyons = 0
  for joint, passage in cave.rock.passages {
    if height_of(cave, joint) > 86.0 {
      high_tubes += passage.tube
      high_canyons += passage.canyon
    } else if height_of(cave, joint) < 78.0 {
      low_tubes += passage.tube
      low_canyons += passage.canyon
    }
  }

  expect high_canyons > 2 * high_tubes
  expect low_tubes > 100 * low_canyons
}

fn water_by_joint(cave: Cave) -> List<Int> {
  var water = List.filled(cave.network.joints.size, 0)
  for current in cave.flow.currents { water[current.branch.joint] = current.water }
  water
}

test "after a capture the water settles down, and doesn't slosh from route to route" {
  set_time_limit(2m)
  var cave = rainy_cave(each(1, 4))
  run(edit cave, 500)
  cave.lower_river(59.0)
  run(edit cave, 350)
  for _ in 0..50 {
    before = water_by_joint(cave)
    cave.step()
    var moved = 0
    for joint, water in water_by_joint(cave) { moved += (water - before[joint]).abs() }
    expect moved < before.sum() / 20
  }
}

// How far the share of a junction's water that any joint has got is from the share that its width
// and its fall call for. It's worked out from the joints, and not from the drainage or its eases.
fn worst_share(cave: Cave, channels: Channels) -> F64 {
  var sent = List.filled(cave.network.junctions.size, 0), worst = 0.0
  for current in cave.flow.currents { sent[current.from] += current.water }
  carried = water_by_joint(cave)
  for junction, meeting in cave.network.joints_at {
    if sent[junction] < 100_000 { continue }
    flows = meeting.map(
      k => channels.flow(k, junction, cave.network.joints[k].other_end(junction), cave.table.heads)
    )
    for route, k in meeting {
      if flows[route] == 0.0 { continue }
      share = F64(carried[k]) / F64(sent[junction])
      worst = max(worst, (share - flows[route] / flows.sum()).abs())
    }
  }

  worst
}

test "in a growing cave, each joint takes the share of water that its width and fall call for" {
  set_time_limit(2m)
  var cave = rainy_cave(each(3, 10))
  for _ in 0..4 {
    run(edit cave, 100)
    before = copy cave.channels
    cave.step()
    expect cave.flow.currents.count(current => current.water >= 100_000) > 50
    expect worst_share(cave, before) < 0.001
  }
}

test "without a sinkhole, nothing dissolves" {
  var cave = Cave.new(1)
  run(edit cave, 20)
  expect cave.rock.acid_spent == 0
}

test "the river can't rise, or cut into the basement" {
  var cave = Cave.new(1)
  cave.lower_river(60.0)
  cave.lower_river(70.0)
  expect cave.boundary.river == 60.0
  cave.lower_river(-500.0)
  expect cave.boundary.river == lowest_river
}

test "a sinkhole too many silts up the oldest" {
  var cave = Cave.new(1)
  sinkholes = List.filled_by(most_sinkholes + 1, k => cave.junction_under(F32(k) * 25))
  for sinkhole in sinkholes { cave.open_sinkhole(sinkhole) }
  expect cave.boundary.sinkholes == sinkholes[1..]
}

// Plugs a sinkhole or lowers the river about once in so many calls, and opens one twice as often.
fn play_with(edit cave: Cave, edit rng: Rng, rarity: Int) {
  match rng.below(rarity) {
    0 | 1 => cave.open_sinkhole(cave.junction_under(F32(rng.between(-50, 300))))
    2 => cave.plug_sinkhole(rng.choice(cave.boundary.sinkholes) else 0)
    3 => cave.lower_river(cave.boundary.river - rng.float() * 30.0)
    else => {}
  }
}

test "however it's played with, water only leaves by the springs" {
  set_time_limit(2m)
  seed = u16(each(5, 6, 7))
  var cave = rainy_cave(seed), rng = random.new(seed)
  for _ in 0..500 {
    play_with(edit cave, edit rng, rarity: 60)
    cave.step()
    expect cave.table.heads.all(head => -20.0 < head < 130.0)
    for junction, water in cave.flow.water {
      expect water == 0 or cave.boundary.has_spring_at(junction, cave.network)
    }
  }
}

// The most by which any joint's water is more than its width and its fall can carry, as a fraction
// of one sinkhole's rain. Uphill, a joint can carry nothing.
fn worst_overload(cave: Cave, channels: Channels) -> F64 {
  overloads = cave.flow.currents.map(current => {
    carried = channels.flow(current.branch.joint, current.from, current.branch.to, cave.table.heads)
    F64(current.water) / F64(full_stream) - carried
  })

  overloads.max() else panic("there are currents")
}

test "however it's played with, no stream is sent uphill, or down a joint too narrow for it" {
  set_time_limit(3m)
  seed = u16(each(0..6))
  var cave = rainy_cave(seed), rng = random.new(seed)
  for _ in 0..900 {
    play_with(edit cave, edit rng, rarity: 200)
    before = copy cave.channels
    cave.step()
    expect worst_overload(cave, before) < 0.15
  }
}
