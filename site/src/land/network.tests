test "there are thousands of joints, and all of them are hairlines" {
  network = Network.new(1)
  expect network.joints.size > 3000
  expect network.joints.all(joint => 0.01 < joint.opening < 0.13 and 1.0 < joint.length < 6.0)
}

test "junctions lie on the planes between the beds" {
  network = Network.new(2)
  for junction, at in network.junctions {
    plane = network.strata.flat_plane(F32(junction / column_count))
    expect (network.strata.flat_height(at) - plane).abs() < 0.01
  }
}

test "a joint is inside shale just where it crosses a lens" {
  network = Network.new(each(1, 2, 3))
  for lens in network.strata.lenses {
    crossing =
      network.joints.filter(joint => joint.course == :across and joint.b / column_count == lens.bed)
    expect crossing.any(joint => joint.is_in_shale)
    for joint in crossing {
      x = network.junctions[joint.a].x
      if lens.from <= x <= lens.to { expect joint.is_in_shale }
      if x < lens.from - 2 or x > lens.to + 2 { expect not joint.is_in_shale }
    }
  }
}

test "a joint that lies on shale has no floor to cut" {
  network = Network.new(1)
  for joint in network.joints.filter(other => other.course == :along) {
    (plane, a, b) = (joint.a / column_count, network.junctions[joint.a], network.junctions[joint.b])
    if plane == 0 or network.strata.has_shale(plane - 1, a.x, b.x) {
      expect -0.4 < joint.clearance.below < 0.1
    } else if not network.strata.has_shale(plane - 1, a.x - 2.3, b.x + 2.3) {
      expect joint.clearance.below > 1.0
    }
  }
}
