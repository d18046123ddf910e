// Specks that ride the water from the sinkholes to the river. At each junction a speck picks a way
// by its share of the water, so the specks show how the flow divides.
import random { Rng }
import shading { Vec2, mix, vec2 }
import ./cave { Cave }
import ./land/network { junction_count }
import ./rules/flow { Current }
import ./surfaces
import ./water/chemistry { full_stream }

const motes_per_second = 30.0
const most_motes = 3600

// Once no water is getting in, the motes die out over this many seconds.
const draining_seconds: F32 = 2.5

// A joint that runs dry is forgotten as a way at once, unless it's more than this many meters wide.
// So motes can leave an old passage, but don't wander into dry cracks.
const widest_forgotten = 0.5

// A mote swims straight from `at` to `goal`, which is beside `junction`. `lane` is its place across
// the water, from 0 at the bottom to 1 at the top. It has `life` seconds to reach a spring.
pub data Mote {
  at: Vec2,
  goal: Vec2,
  junction: Size,
  lane: F32,
  velocity: Vec2 = Vec2.zero(),
  speed: F32 = 6,
  acidity: F32 = 1,
  life: F32 = 40,
}

// `ways` lists the currents that leave each junction.
pub type Motes {
  pub readonly all: List<Mote> = [],
  ways: List<List<Current>>,
  rng: Rng,
  due: F64 = 0.0,
}

pub fn Motes.new() -> Motes {
  Motes { ways: List.filled(junction_count, []), rng: random.new(1) }
}

// Call this after the cave's flow has changed. Where a passage has run dry, its old ways are
// kept, so that the motes that are already there can get out.
pub fn Motes.learn_ways(edit self, cave: Cave) {
  for edit ways in @ways {
    ways.retain(way => cave.channels.joints[way.branch.joint].width > widest_forgotten)
  }

  for current in cave.flow.currents {
    if current.water > 0 { @ways[current.from].clear() }
  }

  for current in cave.flow.currents {
    if current.water > 0 { @ways[current.from].push(current) }
  }
}

pub fn Motes.advance(edit self, cave: Cave, seconds: F64) {
  @due += seconds * motes_per_second
  while @due >= 1.0 {
    @due -= 1.0
    for junction in cave.boundary.sinkholes { @release(junction, cave) }
  }

  for edit mote in @all {
    if cave.boundary.sinkholes.is_empty() {
      mote.life = min(mote.life, mote.lane * draining_seconds)
    }

    var seconds_left = F32(seconds)
    mote.life -= seconds_left
    while mote.life > 0 and mote.swim(edit seconds_left) {
      if choose(@ways[mote.junction], edit @rng) is some(current) {
        mote.enter(current, cave)
      } else {
        mote.life = 0
      }
    }
  }

  @all.retain(mote => mote.life > 0)
}

fn Motes.release(edit self, junction: Size, cave: Cave) {
  if @all.size >= most_motes { return }
  (throat, lane) = (cave.network.junctions[junction], F32(@rng.float()))
  @all.push(Mote { at: throat + vec2(0, F32(@rng.float()) + 0.1), goal: throat, junction, lane })
}

// Swims for as long as it can, and returns whether it reached its goal.
fn Mote.swim(edit self, edit seconds: F32) -> Bool {
  needed = (@goal - @at).length() / @speed
  @velocity = (@goal - @at).normalize_or_zero() * @speed
  if needed >= seconds {
    @at += @velocity * seconds
    return false
  }

  @at = @goal
  seconds -= needed
  true
}

fn choose(ways: [Current], edit rng: Rng) -> Current? {
  var drop = rng.float() * F64(ways.sum(way => way.water))
  for way in ways {
    drop -= F64(way.water)
    if drop < 0.0 { return way }
  }

  none
}

fn Mote.enter(edit self, current: Current, cave: Cave) {
  stream = F32(current.water) / F32(full_stream)
  @junction = current.branch.to
  @acidity = F32(current.acid) / F32(current.water)
  @speed = (7 + stream.pow(0.3) * 9) * mix(0.75, 1.25, 1 - (@lane * 2 - 1).powi(2))
  @goal = surfaces.place_in_water(cave, current.branch.joint, @junction, @lane)
}
