// How stalactites grow. A passage's are all known from its longest, which is counted in
// millimeters.
import ./cave { Cave }
import ./report { passable_width }

// A step is 50 years, so this is 1 cm in 500.
const growth_per_step = 1

// A stalagmite is this much as tall as the stalactite above it is long.
pub const stalagmite_share = 0.5

pub fn meters(millimeters: Int) -> F64 { F64(millimeters) / 1000.0 }

// How wide a stalactite of this length is at its root, and so is its stalagmite. Both are in
// meters.
pub fn thickness(length: F64) -> F64 { length.sqrt() * 0.28 }

// What becomes of a joint's longest stalactite in a step when `water` has run through the joint.
pub fn after_step(longest: Size, cave: Cave, k: Size, water: Int) -> Size {
  if not is_dry(cave, k, water) { return 0 }
  meets_stalagmite = cave.channels.joints[k].shape.height() / (1.0 + stalagmite_share)
  grown = longest + growth_per_step
  if meters(grown) <= min(meets_stalagmite, headroom(cave, k)) { grown } else { longest }
}

fn is_dry(cave: Cave, k: Size, water: Int) -> Bool {
  cave.network.joints[k].course == :along
    and cave.channels.joints[k].width >= passable_width
    and cave.rock.passages[k].is_abandoned(water)
    and headroom(cave, k) > 0.0
}

// How far the roof is above the water, at the end where they're closer.
fn headroom(cave: Cave, k: Size) -> F64 {
  joint = cave.network.joints[k]
  min(headroom_at(joint.a, cave, k), headroom_at(joint.b, cave, k))
}

fn headroom_at(junction: Size, cave: Cave, k: Size) -> F64 {
  form = cave.channels.joints[k].shape
  F64(cave.network.junctions[junction].y) + form.center + form.radius - cave.table.heads[junction]
}
