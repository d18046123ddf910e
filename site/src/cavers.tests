test "cavers stay out of a flooded cave, and explore it once it has drained" {
  set_time_limit(2m)
  var cave = Cave.new(3), party = Party.new()
  cave.open_sinkhole(cave.junction_under(90))
  for _ in 0..500 {
    cave.step()
    party.advance(cave, 0.1)
    expect party.cavers.is_empty()
  }

  cave.lower_river(55.0)
  for _ in 0..300 { cave.step() }
  var furthest: F32 = 200
  for _ in 0..1500 {
    party.advance(cave, 0.1)
    expect party.cavers.size <= most_cavers
    for caver in party.cavers {
      expect caver.feet.y > 55
      furthest = min(furthest, caver.feet.x)
    }
  }

  expect furthest < 170
}
