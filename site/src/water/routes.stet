// Reads the drainage off the water table.
import ../land/network { Network }
import ../rules/drainage { Branch, Drainage, Fork }
import ../rules/shares
import ./channels { Channels }
import ./table { Boundary }

data Reached { junction: Size, head: F64 }

fn is_lower(a: Reached, b: Reached) -> Bool { a.head < b.head }

// Works upstream from the springs, always taking the lowest junction that's in reach. So every
// junction gets a way out, even while the water table is still settling.
pub fn find(network: Network, channels: Channels, heads: [F64], boundary: Boundary) -> Drainage {
  var drainage = Drainage.new(heads.size), frontier = Heap<Reached>()
  var is_reached = List.filled_by(heads.size, junction => boundary.has_spring_at(junction, network))
  for junction, head in heads {
    if is_reached[junction] { frontier.push(Reached { junction, head }, is_lower) }
  }

  while frontier.pop(is_lower) is some(next) {
    is_spring = boundary.has_spring_at(next.junction, network)
    branches = if is_spring {
      []
    } else {
      ways_out(next.junction, drainage, network, channels, heads)
    }

    drainage.add(Fork { junction: next.junction, branches })
    for joint in network.joints_at[next.junction] {
      junction = network.joints[joint].other_end(next.junction)
      if not replace(edit is_reached[junction], true) {
        frontier.push(Reached { junction, head: heads[junction] }, is_lower)
      }
    }
  }

  drainage
}

data Way { joint: Size, to: Size, flow: F64 }

// A route's ease is the flow that its width and its fall would give it. A junction that has no flow
// at all still needs somewhere to send any stray drop.
fn ways_out(
  junction: Size,
  downstream: Drainage,
  network: Network,
  channels: Channels,
  heads: [F64],
) -> List<Branch> {
  var ways = List<Way>(), most = 0.0
  for joint in network.joints_at[junction] {
    to = network.joints[joint].other_end(junction)
    if not downstream.has(to) { continue }
    flow = channels.flow(joint, junction, to, heads)
    ways.push(Way { joint, to, flow })
    most = max(most, flow)
  }

  if most == 0.0 {
    widest =
      ways.max_by(way => channels.joints[way.joint].width) else panic("it was reached by a joint")
    return [Branch { joint: widest.joint, to: widest.to, ease: 1 }]
  }

  ways.filter_map(way => {
    ease = shares.Ease.of((way.flow / most * F64(shares.most_ease)).to_int_clamped())
    Branch { joint: way.joint, to: way.to, ease: try ease }
  })
}
