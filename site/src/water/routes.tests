import ../land/network { junction_at }
import ../land/shape
import ../rules/rock { Bite, Rock }

test "of two routes with the same fall, the wider is the easier" {
  network = Network.new(1)
  middle = junction_at(30, 10)
  [west, east, ..] = network.joints_at[middle] else panic("a plane runs both ways")
  wider = each(west, east)
  var rock = Rock.new(network.joints.map(shape.wall_of))
  _ = rock.dissolve(wider, 1, Bite { form: :tube, amount: 1_000_000 })

  var heads = List.filled(network.junctions.size, 80.0)
  heads[middle] = 81.0
  drainage =
    find(network, Channels.new(network, rock), heads, Boundary { sinkholes: [], river: 80.0 })
  fork = drainage.forks.last() else panic("there are junctions")
  expect drainage.forks.size == heads.size and fork.junction == middle
  expect fork.branches.size == network.joints_at[middle].size
  expect fork.branches.max_by(branch => branch.ease)?.joint == wider
}

test "a water table that's flat, or isn't even numbers, still leaves no junction without a way out" {
  network = Network.new(4)
  channels = Channels.new(network, Rock.new(network.joints.map(shape.wall_of)))
  odd = each(80.0, F64.nan(), F64.infinity())
  heads = List.filled_by(junction_count, junction => if junction % 7 == 0 { odd } else { 80.0 })
  boundary = Boundary { sinkholes: [], river: 80.0 }
  drainage = find(network, channels, heads, boundary)
  expect drainage.forks.size == junction_count
  for fork in drainage.forks {
    expect fork.branches.is_empty() == boundary.has_spring_at(fork.junction, network)
  }
}
