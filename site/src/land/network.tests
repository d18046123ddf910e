test "there are thousands of joints, and all of them are hairlines" {
  network = Network.new(1)
  expect network.joints.size > 3000
  expect network.joints.all(joint => 0.01 < joint.opening < 0.13 and 1.0 < joint.length < 6.0)
}

test "junctions lie on the planes between the beds" {
  network = Network.new(2)
  for junction, at in network.junctions {
    plane = network.strata.flat_plane(F32(junction / column_count))
    expect (network.strata.flat_height(at) - plane).abs() < 0.01
  }
}

test "a joint is inside shale just where it crosses a lens" {
  network = Network.new(each(1, 2, 3))
  for lens in network.strata.lenses {
    crossing =
      network.joints.filter(joint => joint.course == :across and joint.b / column_count == lens.bed)
    expect crossing.any(joint => joint.shale == :inside)
    for joint in crossing {
      x = network.junctions[joint.a].x
      if lens.from <= x <= lens.to { expect joint.shale == :inside }
      if x < lens.from - 2 or x > lens.to + 2 { expect joint.shale == :clear }
    }
  }
}

test "a joint that lies on shale has no floor to cut" {
  along = Network.new(1).joints.filter(joint => joint.course == :along)
  expect along.all(joint => (joint.shale == :below) == (joint.floor_depth == 0.0))
}
