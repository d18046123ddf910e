// How much water each joint has carried lately. It's averaged over a few steps, so that the picture
// doesn't flicker while the water table settles.
import ./rules/flow { Flow }
import ./water/chemistry { full_stream }

// Both are fractions of what one sinkhole takes in.
pub data Stream { water: F32 = 0, acid: F32 = 0 }

pub fn Stream.acidity(self) -> F32 { @acid / max(@water, 1e-9) }

const memory: F32 = 0.7

pub fn follow(edit streams: [Stream], flow: Flow) {
  for edit stream in streams {
    stream.water *= memory
    stream.acid *= memory
  }

  weight = (1 - memory) / F32(full_stream)
  for current in flow.currents {
    edit stream = streams[current.branch.joint]
    stream.water += F32(current.water) * weight
    stream.acid += F32(current.acid) * weight
  }
}
