import ./rules/drainage { Branch }

fn way(to: Size, water: u16) -> Current {
  Current { from: 0, branch: Branch { joint: to, to, ease: 1 }, water, acid: 0 }
}

test "motes divide as the water does" {
  var rng = random.new(1), wide = 0
  for _ in 0..1000 {
    if choose([way(1, 100), way(2, 300)], edit rng)?.branch.to == 2 { wide += 1 }
  }

  expect 700 < wide < 800
  expect choose([], edit rng) is none
}

test "motes reach the cliff, and die out once the rain stops" {
  var cave = Cave.new(3), motes = Motes.new()
  sinkhole = cave.junction_under(170)
  cave.open_sinkhole(sinkhole)
  for _ in 0..40 { cave.step() }
  motes.learn_ways(cave)
  for _ in 0..150 { motes.advance(cave, 0.1) }
  expect motes.all.any(mote => mote.at.x > 198)

  cave.plug_sinkhole(sinkhole)
  cave.step()
  motes.learn_ways(cave)
  motes.advance(cave, 40.0)
  expect motes.all.is_empty()
}
