// Cavers, who come in by the mouths that the river has left dry, and wander wherever they fit.
import random { Rng }
import shading { Vec2, vec2 }
import ./cave { Cave }
import ./land/network { is_on_cliff }
import ./surfaces

const most_cavers = 9
const seconds_between_arrivals = 14.0

// These are in meters, and meters a second.
const least_height = 1.1
const walking_speed = 2.4
const climbing_speed = 1.3

// A caver is `progress` of the way along `joint`, toward the junction `goal`. `feet` follows that
// place smoothly, since the floor has steps in it.
pub data Caver {
  joint: Size,
  goal: Size,
  progress: F64 = 0.0,
  feet: Vec2,
  facing: F32 = -1,
  stride: F32 = 0,
}

pub type Party { pub readonly cavers: List<Caver> = [], rng: Rng, until_arrival: F64 = 0.0 }

pub fn Party.new() -> Party { Party { rng: random.new(2) } }

fn is_passable(cave: Cave, k: Size) -> Bool {
  joint = cave.network.joints[k]
  cave.channels.joints[k].shape.height() >= least_height
    and not surfaces.is_ponded(cave, joint.a)
    and not surfaces.is_ponded(cave, joint.b)
}

pub fn Party.advance(edit self, cave: Cave, seconds: F64) {
  @until_arrival -= seconds
  if @until_arrival <= 0.0 {
    @until_arrival = seconds_between_arrivals
    @arrive(cave)
  }

  for edit caver in @cavers { caver.move(cave, seconds, edit @rng) }

  // Those who get back to daylight go home, and so does anyone whom the water catches up with.
  @cavers.retain(caver => caver.progress < 1.0 and is_passable(cave, caver.joint))
}

fn Party.arrive(edit self, cave: Cave) {
  if @cavers.size == most_cavers { return }
  mouths = List
    .filled_by(cave.network.joints.size, k => k)
    .filter(k => is_on_cliff(cave.network.joints[k].b) and is_passable(cave, k))
  joint = @rng.choice(mouths) else return
  mouth = cave.network.joints[joint]
  @cavers.push(Caver { joint, goal: mouth.a, feet: foothold(cave, joint, mouth.b) })
}

fn Caver.move(edit self, cave: Cave, seconds: F64, edit rng: Rng) {
  joint = cave.network.joints[@joint]
  speed = if joint.course == :along { walking_speed } else { climbing_speed }
  @progress += speed * seconds / joint.length
  @stride += F32(speed * seconds)

  (from, to) = (foothold(cave, @joint, joint.other_end(@goal)), foothold(cave, @joint, @goal))
  @feet = @feet.mix(from.mix(to, F32(min(@progress, 1.0))), F32(min(seconds * 6.0, 1.0)))
  if joint.course == :along { @facing = (to.x - from.x).clamp(-1, 1) }
  if @progress >= 1.0 and not is_on_cliff(@goal) { @turn(cave, edit rng) }
}

// A caver only turns back at a dead end.
fn Caver.turn(edit self, cave: Cave, edit rng: Rng) {
  onward = cave.network.joints_at[@goal].filter(k => k != @joint and is_passable(cave, k))
  @joint = rng.choice(onward) else @joint
  @goal = cave.network.joints[@joint].other_end(@goal)
  @progress = 0.0
}

fn foothold(cave: Cave, k: Size, junction: Size) -> Vec2 {
  at = cave.network.junctions[junction]
  match cave.network.joints[k].course {
    :along => at + vec2(0, F32(cave.channels.joints[k].shape.floor()))
    :across => vec2(at.x, F32(cave.channels.floors[junction]))
  }
}
