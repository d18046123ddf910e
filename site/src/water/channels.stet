// The joints as water finds them. Flows here are fractions of one sinkhole's rain, and a head is
// the height that water would stand at.
import ../land/network { Network }
import ../land/shape { Shape }
import ../rules/rock { Rock }

pub data Channel { shape: Shape, width: F64, conductance: F64 }

// `floors` has the lowest point of each junction.
pub data Channels { joints: List<Channel>, floors: List<F64> }

// Whether each channel has the shape of the rock that's been taken from its joint.
pub spec fn Channels.are_cut_in(self, network: Network, rock: Rock) -> Bool {
  @joints.size == network.joints.size
    and rock.passages.size >= network.joints.size
    and every k, joint in network.joints {
      identical(@joints[k].shape, Shape.new(joint, rock.passages[k]))
    }
}

pub fn Channels.new(network: Network, rock: Rock) -> Channels {
  claim result.are_cut_in(network, rock)

  var joints = List<Channel>(), floors = network.junctions.map(at => F64(at.y))
  for k, joint in network.joints {
    form = Shape.new(joint, rock.passages[k])
    width = form.width(joint)
    joints.push(Channel { shape: form, width, conductance: conductivity(width) / joint.length })
    if joint.course == :along {
      floors[joint.a] = min(floors[joint.a], F64(network.junctions[joint.a].y) + form.floor())
      floors[joint.b] = min(floors[joint.b], F64(network.junctions[joint.b].y) + form.floor())
    }
  }

  Channels { joints, floors }
}

// A crack that's twice as wide carries sixteen times as much. In a large passage the water is
// turbulent, and gains less.
fn conductivity(width: F64) -> F64 { 500.0 * width.powi(4) / (1.0 + 2.0 * width * width) }

// How much of the channel is wet, from 0 to 1, when the water at its upper end is this deep.
pub fn Channel.fullness(self, depth: F64) -> F64 { depth / (depth + @width / 2.0) }

// How fast `fullness` rises with the depth.
pub fn Channel.filling_rate(self, depth: F64) -> F64 {
  @width / 2.0 / (depth + @width / 2.0).powi(2)
}

// What a joint carries from one of its junctions to the other, or 0 if that's uphill.
pub fn Channels.flow(self, joint: Size, from: Size, to: Size, heads: [F64]) -> F64 {
  fullness = @joints[joint].fullness(heads[from] - @floors[from])
  @joints[joint].conductance * fullness * max(heads[from] - heads[to], 0.0)
}
