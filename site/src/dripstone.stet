// How stalactites grow. A passage's are all known from its longest, which is counted in
// millimeters.
import ./cave { Cave }
import ./land/network { Network }
import ./land/shape { Shape, passable_width }
import ./rules/rock { Passage }

// A step is 50 years, so this is 1 cm in 500.
const growth_per_step = 1

// A stalagmite is this much as tall as the stalactite above it is long.
pub const stalagmite_share = 0.5

pub fn meters(millimeters: Int) -> F64 { F64(millimeters) / 1000.0 }

// How wide a stalactite of this length is at its root, and so is its stalagmite. Both are in
// meters.
pub fn thickness(length: F64) -> F64 { length.sqrt() * 0.28 }

// Whether a passage runs along the beds, with no more than a trickle, and with the water below its
// roof at both ends.
pub spec fn is_clear_of_water(
  network: Network,
  k: Size,
  passage: Passage,
  heads: [F64],
  water: Int,
) -> Bool {
  joint = network.joints[k]
  form = Shape.new(joint, passage)
  joint.course == :along
    and 50 * water <= passage.tube + passage.canyon
    and joint.a < heads.size
    and joint.b < heads.size
    and heads[joint.a] < F64(network.junctions[joint.a].y) + form.center + form.radius
    and heads[joint.b] < F64(network.junctions[joint.b].y) + form.center + form.radius
}

// Whether the longest stalactite should go from `was` to `now` millimeters in a step.
pub spec fn follows_rule(was: Int, now: Int, cave: Cave, k: Size, water: Int) -> Bool {
  channel = cave.channels.joints[k]
  grown = F64(was + 1) / 1000.0
  if not (channel.width >= 0.7
      and is_clear_of_water(cave.network, k, cave.rock.passages[k], cave.table.heads, water)) {
    now == 0
  } else if grown <= channel.shape.height() / 1.5 and grown <= headroom(cave, k) {
    now == was + 1
  } else {
    now == was
  }
}

// What becomes of a joint's longest stalactite in a step when `water` has run through the joint.
pub fn after_step(longest: Size, cave: Cave, k: Size, water: Int) -> Size {
  claim follows_rule(longest, result, cave, k, water)

  if not is_dry(cave, k, water) { return 0 }
  meets_stalagmite = cave.channels.joints[k].shape.height() / (1.0 + stalagmite_share)
  grown = longest + growth_per_step
  if meters(grown) <= min(meets_stalagmite, headroom(cave, k)) { grown } else { longest }
}

fn is_dry(cave: Cave, k: Size, water: Int) -> Bool {
  cave.network.joints[k].course == :along
    and cave.channels.joints[k].width >= passable_width
    and cave.rock.passages[k].is_abandoned(water)
    and headroom(cave, k) > 0.0
}

// How far the roof is above the water, at the end where they're closer.
fn headroom(cave: Cave, k: Size) -> F64 {
  joint = cave.network.joints[k]
  min(headroom_at(joint.a, cave, k), headroom_at(joint.b, cave, k))
}

fn headroom_at(junction: Size, cave: Cave, k: Size) -> F64 {
  form = cave.channels.joints[k].shape
  F64(cave.network.junctions[junction].y) + form.center + form.radius - cave.table.heads[junction]
}
