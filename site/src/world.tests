import shading { vec2 }

fn sinkhole_places(world: World) -> List<F32> {
  world.cave.boundary.sinkholes.map(junction => world.cave.network.junctions[junction].x)
}

test "a tap on the ground opens a sinkhole there, and another plugs it" {
  var world = World.new(3)
  before = sinkhole_places(world)
  world.obey(:tap(vec2(150, 108)))
  expect sinkhole_places(world) is [_, _, x] and (x - 150).abs() < 2.5
  world.obey(:tap(vec2(153, 112)))
  expect sinkhole_places(world) == before
}

test "a tap deep in the rock, or in the valley, does nothing" {
  var world = World.new(3)
  world.obey(:tap(each(vec2(150, 60), vec2(230, 110), vec2(-40, 105))))
  expect sinkhole_places(world) == sinkhole_places(World.new(3))
}
