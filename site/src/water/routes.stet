// Reads the drainage off the water table.
import ../land/network { Network, is_in_one_piece, junction_count }
import ../rules/drainage { Branch, Drainage, Fork }
import ../rules/shares
import ./channels { Channels }
import ./table { Boundary }

data Reached { junction: Size, head: F64 }

fn is_lower(a: Reached, b: Reached) -> Bool { a.head < b.head }

spec fn runs_along_joints(junction: Int, branches: [Branch], network: Network) -> Bool {
  every branch in branches {
    branch.joint < network.joints.size and network.joints[branch.joint].joins(junction, branch.to)
  }
}

spec fn times_waiting(frontier: Heap<Reached>, junction: Int) -> Int {
  frontier.items().count(reached => reached.junction == junction)
}

// Whether each junction that's been reached is either in the drainage or waiting to go in, once.
spec fn is_accounted_for(is_reached: [Bool], drainage: Drainage, frontier: Heap<Reached>) -> Bool {
  is_reached.size == junction_count
    and drainage.ranks.size == junction_count
    and every waiting in frontier.items() { waiting.junction < junction_count }
    and every junction, reached in is_reached {
      times_waiting(frontier, junction) + (if drainage.has(junction) { 1 } else { 0 })
        == if reached { 1 } else { 0 }
    }
}

// Works upstream from the springs, always taking the lowest junction that's in reach. So every
// junction gets a way out, even while the water table is still settling.
pub fn find(network: Network, channels: Channels, heads: [F64], boundary: Boundary) -> Drainage {
  require heads.size == junction_count

  // Every junction is in the drainage, and has a way out unless it's a spring.
  claim result.ranks.size == junction_count
  claim every junction in 0..junction_count { result.has(junction) }
  claim every fork in result.forks {
    fork.branches.is_empty() == boundary.has_spring_at(fork.junction, network)
  }

  claim every fork in result.forks { runs_along_joints(fork.junction, fork.branches, network) }

  var drainage = Drainage.new(heads.size), frontier = Heap<Reached>()
  var is_reached = List.filled_by(heads.size, junction => boundary.has_spring_at(junction, network))
  for junction, head in heads {
    invariant every waiting in frontier.items() { waiting.junction < junction }
    invariant every k, reached in is_reached {
      times_waiting(frontier, k) == if reached and k < junction { 1 } else { 0 }
    }

    if is_reached[junction] { frontier.push(Reached { junction, head }, is_lower) }
  }

  while frontier.pop(is_lower) is some(next) {
    invariant is_accounted_for(is_reached, drainage, frontier)

    // So once nothing is waiting, what's been reached has spread along every joint.
    invariant every joint in network.joints {
      if drainage.has(joint.a) or drainage.has(joint.b) {
        is_reached[joint.a] and is_reached[joint.b]
      }
    }

    is_spring = boundary.has_spring_at(next.junction, network)
    branches = if is_spring {
      []
    } else {
      ways_out(next.junction, drainage, network, channels, heads)
    }

    drainage.add(Fork { junction: next.junction, branches })
    reach_from(next.junction, proof_only(drainage), network, heads, edit is_reached, edit frontier)
  }

  proof is_in_one_piece(network, is_reached)
  drainage
}

fn reach_from(
  junction: Size,
  drainage: ProofOnly<Drainage>,
  network: Network,
  heads: [F64],
  edit is_reached: [Bool],
  edit frontier: Heap<Reached>,
) {
  proved require is_accounted_for(is_reached, drainage, frontier)
  claim is_accounted_for(is_reached, drainage, frontier)
  claim every other, reached in old is_reached {
    if reached { is_reached[other] }
  }

  claim every k in network.joints_at[junction] { is_reached[network.joints[k].other_end(junction)] }

  for joint in network.joints_at[junction] {
    other = network.joints[joint].other_end(junction)
    if not replace(edit is_reached[other], true) {
      frontier.push(Reached { junction: other, head: heads[other] }, is_lower)
    }
  }
}

data Way { joint: Size, to: Size, flow: F64 }

// A route's ease is the flow that its width and its fall would give it. A junction that has no flow
// at all still needs somewhere to send any stray drop.
fn ways_out(
  junction: Size,
  downstream: Drainage,
  network: Network,
  channels: Channels,
  heads: [F64],
) -> List<Branch> {
  claim not result.is_empty() and runs_along_joints(junction, result, network)
  claim every branch in result { downstream.has(branch.to) }

  var ways = List<Way>(), most = 0.0
  for joint in network.joints_at[junction] {
    to = network.joints[joint].other_end(junction)
    if not downstream.has(to) { continue }
    flow = channels.flow(joint, junction, to, heads)
    ways.push(Way { joint, to, flow })
    most = max(most, flow)
  }

  branches = ways.filter_map(way => {
    ease = shares.Ease.of((way.flow / most * F64(shares.most_ease)).to_int_clamped())
    Branch { joint: way.joint, to: way.to, ease: try ease }
  })

  if not branches.is_empty() { return branches }
  widest =
    ways.max_by(way => channels.joints[way.joint].width) else panic("it was reached by a joint")
  [Branch { joint: widest.joint, to: widest.to, ease: 1 }]
}
