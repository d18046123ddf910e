import ../land/network { junction_at }
import ../land/shape
import ../land/strata { bed_count, cliff_x }
import ../rules/rock { Rock }

fn settled(network: Network, channels: Channels, boundary: Boundary) -> WaterTable {
  var table = WaterTable.new(network, boundary.river)
  for _ in 0..150 { table.settle(network, channels, boundary) }
  table
}

fn untouched(network: Network) -> Channels {
  Channels.new(network, Rock.new(network.joints.map(shape.wall_of)))
}

test "without rain, the water in the rock stands level with the river" {
  network = Network.new(1)
  table = settled(network, untouched(network), Boundary { sinkholes: [], river: 50.0 })
  for junction, at in network.junctions {
    if at.y < 45 { expect (table.heads[junction] - 50.0).abs() < 0.01 }
  }
}

test "hairlines can't swallow a stream, and what they do take comes out at the cliff" {
  network = Network.new(1)
  (channels, sinkhole) = (untouched(network), junction_at(20, bed_count))
  boundary = Boundary { sinkholes: [sinkhole], river: 80.0 }
  table = settled(network, channels, boundary)

  var outflow = 0.0
  for k, joint in network.joints {
    if boundary.has_spring_at(joint.b, network) {
      outflow += channels.flow(k, joint.a, joint.b, table.heads)
    }
  }

  intake = table.intake(sinkhole, network)
  expect 0.0 < intake < 0.02
  expect (outflow / intake - 1.0).abs() < 0.05
}

test "the springs are the junctions on the cliff that are above the riverbed" (seed: u16) {
  network = Network.new(seed)
  for river in [80.0, 47.5, 14.0] {
    for junction, at in network.junctions {
      expect Boundary { sinkholes: [], river }.has_spring_at(junction, network)
        == (at.x > cliff_x(at.y) - 0.5 and F64(at.y) > river - 4.0)
    }
  }
}
