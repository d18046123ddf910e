// The cave, and all that goes on in and around it. None of it is on the GPU.
import ./cave { Cave }
import ./streams { Stream }

const steps_per_second = 12.0

// `time` is in seconds of watching, and `steps_due` is how far the cave has fallen behind it.
pub type World {
  pub readonly cave: Cave,
  pub readonly streams: List<Stream>,
  pub readonly time: F64 = 0.0,
  steps_due: F64 = 0.0,
}

pub fn World.new(seed: u16) -> World {
  var young = Cave.new(seed)
  young.open_sinkhole(young.junction_under(25))
  young.open_sinkhole(young.junction_under(90))
  World { streams: List.filled(young.network.joints.size, Stream {}), cave: young }
}

pub fn World.advance(edit self, seconds: F64) {
  @time += seconds
  @steps_due += seconds * steps_per_second
  while @steps_due >= 1.0 {
    @steps_due -= 1.0
    @cave.step()
    streams.follow(edit @streams, @cave.flow)
  }
}
