// Where the water is seen to stand in a passage, in the picture and in the notebook.
//
// A passage can have running water, which slopes from end to end, and a pool, which lies level.
// Its water stands at the higher of the two. `Waterline.new` says when it has each.
import shading { Vec2, mix, vec2 }
import ./cave { Cave }
import ./land/network { column_count }
import ./lines { progress_along }

// A stream that's smaller than this isn't worth showing in a passage.
pub const least_stream: F32 = 0.01

// Water that's deeper than this has backed up, and isn't just running over a floor.
const deepest_film = 0.6

fn is_pool(surface: F64, bottom: F64) -> Bool { surface - bottom > deepest_film }

pub fn is_ponded(cave: Cave, junction: Size) -> Bool {
  is_pool(cave.table.heads[junction], cave.channels.floors[junction])
}

// `running` is the height of the running water at each end of a joint, and `pool` is the pool's.
pub data Waterline { running: Vec2? = none, pool: F32? = none }

// `stream` is the joint's flow, as a fraction of one sinkhole's rain.
pub fn Waterline.new(cave: Cave, k: Size, stream: F32) -> Waterline {
  joint = cave.network.joints[k]
  heads = vec2(F32(cave.table.heads[joint.a]), F32(cave.table.heads[joint.b]))
  match joint.course {
    // A stream runs over the floor, unless the water table is higher.
    :along => Waterline {
      running: if stream >= least_stream {
        heads.max(stream_on_floor(cave, k, stream))
      } else {
        none
      },
      pool: pool_between_ends(cave, k),
    }

    // An upright passage that's too narrow to drain the pond above it runs full.
    :across => Waterline {
      running: if is_ponded(cave, joint.a) { heads } else { none },
      pool: pool_between_ends(cave, k) else pool_at_foot(cave, k),
    }
  }
}

// The height of the water, if there is any, `progress` of the way along the joint. A tube's round
// ends reach into its neighbors, and there running water spills away by `past_ends`.
pub fn Waterline.height_at(self, progress: F32, past_ends: F32 = 0) -> F32? {
  ends = @running else return @pool
  running = mix(ends.x, ends.y, progress) - past_ends
  max(running, @pool else running)
}

// How deep the water is in the notebook's cross section, which is taken halfway along. An upright
// passage can be dry there and yet under water at the lamp, so it has the deeper of the two.
pub fn depth_in_section(cave: Cave, k: Size, stream: F32, lamp: Vec2) -> F64 {
  (joint, form) = (cave.network.joints[k], cave.channels.joints[k].shape)
  (from, to) = (cave.network.junctions[joint.a], cave.network.junctions[joint.b])
  water = Waterline.new(cave, k, stream)
  halfway = water.height_at(0.5) else return 0.0
  var depth = F64(halfway) - (F64(from.y + to.y) / 2.0 + form.floor())
  if joint.course == :across and water.height_at(progress_along(lamp, from, to)) is some(surface) {
    // A lamp in the rock beneath the passage measures from the passage's bottom.
    depth = max(depth, F64(surface - max(lamp.y, to.y + F32(form.center - form.radius))))
  }

  depth.clamp(0.0, form.height())
}

// The stream's height at each end. A shallow one is shown deeper than it is, or it wouldn't show.
fn stream_on_floor(cave: Cave, k: Size, stream: F32) -> Vec2 {
  joint = cave.network.joints[k]
  ends = vec2(cave.network.junctions[joint.a].y, cave.network.junctions[joint.b].y)
  ends + F32(cave.channels.joints[k].shape.floor()) + (0.2 + stream.sqrt() * 0.35)
}

// Water stands as high as the lower of two junctions' heads, so long as that's more than a film.
fn pool_over(bottom: F64, one: Size, other: Size, cave: Cave) -> F32? {
  surface = min(cave.table.heads[one], cave.table.heads[other])
  if is_pool(surface, bottom) { F32(surface) } else { none }
}

fn pool_between_ends(cave: Cave, k: Size) -> F32? {
  (joint, floors) = (cave.network.joints[k], cave.channels.floors)
  pool_over(min(floors[joint.a], floors[joint.b]), joint.a, joint.b, cave)
}

// An upright tube's round end reaches below its junction, and can dip into the water beneath.
fn pool_at_foot(cave: Cave, k: Size) -> F32? {
  (foot, form) = (cave.network.joints[k].b, cave.channels.joints[k].shape)
  bottom = F64(cave.network.junctions[foot].y) + form.center - form.radius
  pool_over(bottom, foot, water_beneath(foot, bottom, cave), cave)
}

// The junction whose head says where the water is, between `top` and the height `bottom` under it.
// One that's only damp has its head just over its floor, wherever the water is. So this goes down
// past those, to the first that's ponded or whose floor is as low as `bottom`, or to the lowest
// plane.
fn water_beneath(top: Size, bottom: F64, cave: Cave) -> Size {
  var junction = top
  while junction >= column_count {
    if is_ponded(cave, junction) or cave.channels.floors[junction] <= bottom { break }
    junction -= column_count
  }

  junction
}

// A place in the water at one end of a joint. `lane` runs from 0 on one side of it to 1 on the
// other.
pub fn place_in_water(cave: Cave, k: Size, junction: Size, lane: F32) -> Vec2 {
  (at, shape) = (cave.network.junctions[junction], cave.channels.joints[k].shape)
  (floor, head) = (F32(cave.channels.floors[junction]), F32(cave.table.heads[junction]))
  if cave.network.joints[k].course == :across {
    width = if is_ponded(cave, junction) { F32(shape.radius) } else { min(F32(shape.radius), 0.3) }
    return vec2(at.x + (lane * 2 - 1) * width * 0.7, min(at.y, max(head, floor + 0.2)))
  }

  bottom = at.y + F32(shape.floor())
  top = min(bottom + F32(shape.height()), max(head, bottom + 0.45))
  vec2(at.x, mix(bottom, top, 0.15 + lane * 0.7))
}
