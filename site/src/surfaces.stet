// Where the water is seen to stand in a passage.
import shading { Vec2, mix, vec2 }
import ./cave { Cave }
import ./land/network { column_count }

// A stream that's smaller than this isn't worth showing in a passage.
pub const least_stream: F32 = 0.01

// A shallow stream is shown deeper than it is, so that it can be seen.
fn stream_depth(stream: F32) -> F32 { 0.2 + stream.sqrt() * 0.35 }

// Water that's deeper than this has backed up, and isn't just running over a floor.
const deepest_film = 0.6

pub fn is_ponded(cave: Cave, junction: Size) -> Bool {
  cave.table.heads[junction] - cave.channels.floors[junction] > deepest_film
}

const no_water: F32 = -99

// `ends` is the height of a joint's stream at each end, and `pool` is that of any standing water.
pub data Levels { ends: Vec2 = vec2(no_water, no_water), pool: F32 = no_water }

// The height of the water, `progress` of the way along the joint.
pub fn Levels.at(self, progress: F32) -> F32 { max(mix(@ends.x, @ends.y, progress), @pool) }

pub fn levels(cave: Cave, k: Size, stream: F32) -> Levels {
  joint = cave.network.joints[k]
  heads = vec2(F32(cave.table.heads[joint.a]), F32(cave.table.heads[joint.b]))
  var found = Levels { pool: pool_in(cave, k) }
  if joint.course == :along and stream >= least_stream {
    ends = vec2(cave.network.junctions[joint.a].y, cave.network.junctions[joint.b].y)
    found.ends = heads.max(ends + F32(cave.channels.joints[k].shape.floor()) + stream_depth(stream))
  } else if joint.course == :across and is_ponded(cave, joint.a) {
    // A fissure that's too narrow to drain the pond above it runs full.
    found.ends = heads
  }

  found
}

// Water stands as high as the lower head, so long as that's more than a film at either end.
fn pool_in(cave: Cave, k: Size) -> F32 {
  (joint, heads, floors) = (cave.network.joints[k], cave.table.heads, cave.channels.floors)
  surface = min(heads[joint.a], heads[joint.b])
  if surface - min(floors[joint.a], floors[joint.b]) > deepest_film { return F32(surface) }
  if joint.course == :along { no_water } else { pool_at_foot(cave, k) }
}

// An upright tube's round end reaches below its junction, and can dip into the water beneath.
fn pool_at_foot(cave: Cave, k: Size) -> F32 {
  (foot, form) = (cave.network.joints[k].b, cave.channels.joints[k].shape)
  bottom = F64(cave.network.junctions[foot].y) + form.center - form.radius
  var beneath = foot
  while beneath >= column_count
      and cave.channels.floors[beneath] > bottom
      and not is_ponded(cave, beneath) {
    beneath -= column_count
  }

  surface = min(cave.table.heads[foot], cave.table.heads[beneath])
  if surface - bottom > deepest_film { F32(surface) } else { no_water }
}

// A place in the water at one end of a joint. `lane` runs from 0 on one side of it to 1 on the
// other.
pub fn place_in_water(cave: Cave, k: Size, junction: Size, lane: F32) -> Vec2 {
  (at, shape) = (cave.network.junctions[junction], cave.channels.joints[k].shape)
  (floor, head) = (F32(cave.channels.floors[junction]), F32(cave.table.heads[junction]))
  if cave.network.joints[k].course == :across {
    width = if is_ponded(cave, junction) { F32(shape.radius) } else { min(F32(shape.radius), 0.3) }
    return vec2(at.x + (lane * 2 - 1) * width * 0.7, min(at.y, max(head, floor + 0.2)))
  }

  bottom = at.y + F32(shape.floor())
  top = min(bottom + F32(shape.height()), max(head, bottom + 0.45))
  vec2(at.x, mix(bottom, top, 0.15 + lane * 0.7))
}
