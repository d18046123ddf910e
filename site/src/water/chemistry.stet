// How much rock a current dissolves in one step, and in what form.
import ../land/network { Joint, Network }
import ../land/shape
import ../rules/flow { Current }
import ../rules/rock { Bite }
import ./channels { Channels }

// What one sinkhole takes in a step, once the rock can swallow it all.
pub const full_stream = 100_000_000

// The area that a full stream of fresh rain opens in a step, for each meter of a passage's width.
const flooded_rate = 0.015
const drained_rate = 0.055

// A stream cuts its floor only where it's shallow. Pools wait for the lip below them to wear down.
const deepest_cutting = 0.5

pub fn bite(
  current: Current,
  network: Network,
  channels: Channels,
  heads: [F64],
  river: F64,
) -> Bite {
  if current.water == 0 { return Bite { form: :tube, amount: 0 } }

  (joint, channel) = (network.joints[current.branch.joint], channels.joints[current.branch.joint])
  height = F64(network.junctions[joint.a].y + network.junctions[joint.b].y) / 2.0
  surface = match joint.course {
    :along => (heads[joint.a] + heads[joint.b]) / 2.0
    :across => heads[current.branch.to]
  }

  area = vigor(current, channels, heads) * channel.width
  if surface > height + channel.shape.center {
    rate = flooded_rate * mixing(height - river)
    return Bite { form: :tube, amount: spend(area * rate, joint, current) }
  }

  is_pool = joint.course == :along and surface - height - channel.shape.floor() > deepest_cutting
  Bite {
    form: :canyon,
    amount: if is_pool { 0 } else { spend(area * drained_rate, joint, current) },
  }
}

// More water dissolves faster, which is how a slight lead grows. That slows to nothing as the
// passage nears the width that suits its stream.
fn vigor(current: Current, channels: Channels, heads: [F64]) -> F64 {
  // The water table only balances roughly, so a crack can be sent more than it could really carry.
  capacity = 2.0 * channels.flow(current.branch.joint, current.from, current.branch.to, heads)
  stream = min(F64(current.water) / F64(full_stream), capacity)
  acidity = F64(current.acid) / F64(current.water)
  grown_width = 0.8 * stream.pow(0.2) + 2.1 * stream.pow(0.7)
  acidity * stream.pow(0.4)
    * max(1.0 - channels.joints[current.branch.joint].width / grown_width, 0.0)
}

// Water is hungriest just below the river's level, where what sinks from above mixes with what's
// standing in the rock.
fn mixing(above_river: F64) -> F64 { 0.35 + 4.5 * (-((above_river + 3.5) / 4.5).powi(2)).exp() }

// The acid weakens as it's used up along the joint, so some is always left.
fn spend(area: F64, joint: Joint, current: Current) -> Int {
  wanted = F64(shape.amount_of(area, joint))
  (wanted * F64(current.acid) / max(wanted + F64(current.acid), 1.0)).to_int_clamped()
}
