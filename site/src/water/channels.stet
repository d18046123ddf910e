// The joints as water finds them. Flows here are fractions of one sinkhole's rain, and a head is
// the height that water would stand at.
import ../land/network { Network }
import ../land/shape { Shape }
import ../rules/rock { Rock }

// Water has to rise above the `sill` to get through.
pub data Channel { shape: Shape, width: F64, conductance: F64, sill: F64 = 0.0 }

// `floors` has the lowest point of each junction.
pub data Channels { joints: List<Channel>, floors: List<F64> }

pub fn Channels.new(network: Network, rock: Rock) -> Channels {
  var joints = List<Channel>(), floors = network.junctions.map(at => F64(at.y))
  for k, joint in network.joints {
    form = Shape.new(joint, rock.passages[k])
    width = form.width(joint)

    // A pipe that's twice as wide carries sixteen times as much.
    var channel = Channel { shape: form, width, conductance: 500.0 * width.powi(4) / joint.length }
    if joint.course == :along {
      floor_a = F64(network.junctions[joint.a].y) + form.floor()
      floor_b = F64(network.junctions[joint.b].y) + form.floor()
      channel.sill = max(floor_a, floor_b)
      floors[joint.a] = min(floors[joint.a], floor_a)
      floors[joint.b] = min(floors[joint.b], floor_b)
    }

    joints.push(channel)
  }

  for k, joint in network.joints {
    if joint.course == :across { joints[k].sill = max(floors[joint.a], floors[joint.b]) }
  }

  Channels { joints, floors }
}

// How much of the channel is wet, from 0 to 1, when water stands at `head` at its upper end.
pub fn Channel.fullness(self, head: F64) -> F64 {
  depth = max(head - @sill, 0.0)
  depth / (depth + @width / 2.0)
}

// How fast `fullness` rises with the head.
pub fn Channel.filling_rate(self, head: F64) -> F64 {
  if head < @sill { return 0.0 }
  @width / 2.0 / (head - @sill + @width / 2.0).powi(2)
}

pub fn Channel.flow(self, upper: F64, lower: F64) -> F64 {
  @conductance * @fullness(upper) * max(upper - lower, 0.0)
}
