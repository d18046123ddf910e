// How much water each joint has carried lately. A trickle can change its way from one step to the
// next, so the picture shows an average that doesn't flicker.
import ./cave { Cave }
import ./land/network { is_on_cliff }
import ./water/chemistry { full_stream }

// Both are fractions of what one sinkhole takes in.
pub data Stream { water: F32 = 0, acid: F32 = 0 }

pub fn Stream.acidity(self) -> F32 { @acid / max(@water, 1e-9) }

const memory: F32 = 0.8

// No joint really has more of a fall than this, in meters.
const steepest_fall = 8.0

pub fn follow(edit streams: [Stream], cave: Cave) {
  for edit stream in streams {
    stream.water *= memory
    stream.acid *= memory
  }

  for current in cave.flow.currents {
    if current.water == 0 { continue }
    capacity = cave.channels.joints[current.branch.joint].conductance * steepest_fall
    water = F32(min(F64(current.water) / F64(full_stream), capacity)) * (1 - memory)
    edit stream = streams[current.branch.joint]
    stream.water += water
    stream.acid += water * F32(current.acid) / F32(current.water)
  }
}

pub fn at_springs(streams: [Stream], cave: Cave) -> Stream {
  var total = Stream {}
  for k, joint in cave.network.joints {
    if not is_on_cliff(joint.b) { continue }
    total.water += streams[k].water
    total.acid += streams[k].acid
  }

  total
}
