import ../land/shape
import ../land/strata { depth_in_shale }
import ../rules/rock { Passage }

// A tunnel without the raggedness that it's drawn with.
fn is_open_at(tunnel: Tunnel, at: Vec2) -> Bool {
  distance_to_line(at, tunnel.from, tunnel.to) < tunnel.radius or tunnel.inside_slot(at) > 0
}

// A tunnel whose tube and slot each have so many tenths of the most that they can have.
fn grown(network: Network, k: Size, tube: Int, canyon: Int) -> Tunnel? {
  joint = network.joints[k]
  :limestone(fullest) = shape.wall_of(joint) else return none
  passage = Passage { tube: fullest.tube * tube / 10, canyon: fullest.canyon * canyon / 10 }
  Tunnel.new(network, k, Shape.new(joint, passage), Waterline {}, Stream {})
}

// The joints that start near a lens, and a grid of places around each.
fn near_lenses(network: Network) -> List<(Size, List<Vec2>)> {
  var found = List<(Size, List<Vec2>)>()
  for k, joint in network.joints {
    at = network.junctions[joint.a]
    if at.y < 20 or depth_in_shale(network.strata, at) < -5 { continue }
    found.push((k, List.filled_by(1600, n => at + vec2(F32(n % 40 - 16), F32(n / 40 - 24)) * 0.3)))
  }

  found
}

test "a tunnel is laid out clear of the shale, and never closes a place that it has opened" {
  set_time_limit(2m)
  network = Network.new(each(3, 4))

  // With no tube at all, nothing can hide what the slot does.
  small = each(0, 1)
  for (k, places) in near_lenses(network) {
    [fullest, tube, slot, young] = [(10, 10), (10, 1), (small, 10), (small, 1)].filter_map(
      ((a, b)) => grown(network, k, a, b)
    ) else continue
    for at in places {
      if is_open_at(fullest, at) { expect depth_in_shale(network.strata, at) < 0 }
      if is_open_at(tube, at) or is_open_at(slot, at) { expect is_open_at(fullest, at) }
      if is_open_at(young, at) { expect is_open_at(tube, at) and is_open_at(slot, at) }
    }
  }
}
