// Turns an amount of dissolved rock into the shape of a passage.
import math { pi }
import ../rules/rock { Amount, Passage, Wall }
import ./clearance { Clearance, largest_radius }
import ./network { Joint }

part shape_rounding

pub const units_per_cubic_meter = 8_000_000.0

// A person can squeeze through a joint that's this many meters wide. From then on it counts as a
// passage, which has an opening date and can grow stalactites.
pub const passable_width = 0.7

const canyon_width = 0.8
const deepest_canyon = 3.2
const widest_shaft = 2.2

// A round tube, with a slot cut into its floor. In a joint that runs across the beds, the slot is
// cut into the walls, and `slot_depth` is how far it is between them. `center` and `slot_center`
// are how far the tube and the start of the slot are above the joint. All are in meters.
pub data Shape {
  radius: F64,
  slot_width: F64,
  slot_depth: F64,
  center: F64 = 0.0,
  slot_center: F64 = 0.0,
}

pub fn Shape.new(joint: Joint, passage: Passage) -> Shape {
  radius = (area(passage.tube, joint) / pi).sqrt()
  slot_area = area(passage.canyon, joint)
  slot_width = min(slot_area.sqrt(), canyon_width)
  slot_depth = max(slot_width, slot_area / canyon_width)
  slot_radius = if joint.course == :along { slot_width / 2.0 } else { slot_depth / 2.0 }
  Shape {
    radius,
    slot_width,
    slot_depth,
    center: center_for(radius, joint.clearance),
    slot_center: center_for(slot_radius, joint.clearance),
  }
}

// A hollow grows evenly around its joint until one side meets shale, and then only the other grows.
fn center_for(radius: F64, clearance: Clearance) -> F64 {
  max(radius - clearance.below, min(clearance.above - radius, 0.0))
}

fn area(amount: Amount, joint: Joint) -> F64 { F64(amount) / units_per_cubic_meter / joint.length }

pub fn amount_of(area: F64, joint: Joint) -> Amount {
  (area * joint.length * units_per_cubic_meter).to_int_clamped(0, 1_000_000_000)
}

// The height of the floor above the joint. It's negative, except right on top of shale.
pub fn Shape.floor(self) -> F64 { @center - @radius - @slot_depth }

pub fn Shape.height(self) -> F64 { 2.0 * @radius + @slot_depth }

// How wide the way is for water.
pub fn Shape.width(self, joint: Joint) -> F64 {
  (joint.opening.powi(2) + (2.0 * @radius).powi(2) + @slot_width.powi(2)).sqrt()
}

// The limestone that's within a joint's reach. Even the widest tube leaves room for its canyon to
// stop short of any shale beneath.
pub fn wall_of(joint: Joint) -> Wall {
  if joint.is_in_shale { return :insoluble }
  clearance = joint.clearance
  radius = min(largest_radius, clearance.beside)
  under_tube = clearance.below + center_for(radius, clearance) - radius
  largest_slot = if joint.course == :along { min(under_tube, deepest_canyon) } else { widest_shaft }
  slot_depth = largest_slot.clamp(0.0, 2.0 * radius)
  :limestone(Passage {
    tube: amount_of(pi * radius * radius, joint),
    canyon: amount_of(min(slot_depth, canyon_width) * slot_depth, joint),
  })
}

// Claims about lengths allow a thousandth of a millimeter for rounding.
const rounding = 1e-6

// Whether a circle that's this far above a joint is one that the joint's clearance allows.
spec fn allows(clearance: Clearance, center: F64, radius: F64) -> Bool {
  0.0 <= radius <= min(largest_radius, clearance.beside) + rounding
    and center - radius >= -clearance.below - rounding
    and center + radius <= clearance.above + rounding
}

// Whether the roof, the floor and the walls all stop short of the shale.
pub spec fn Shape.fits(self, joint: Joint) -> Bool {
  allows(joint.clearance, @center, @radius) and match joint.course {
    :along => allows(joint.clearance, @slot_center, @slot_width / 2.0)
      and @floor() >= -joint.clearance.below - rounding
    :across => allows(joint.clearance, @slot_center, @slot_depth / 2.0)
  }
}

pub proof fn stays_clear_of_shale(joint: Joint, passage: Passage) {
  require wall_of(joint) is :limestone(fullest) and fullest.contains(passage)
  claim Shape.new(joint, passage).fits(joint)

  // These are the limits that `wall_of` sets.
  radius = min(largest_radius, joint.clearance.beside)
  under_tube = joint.clearance.below + center_for(radius, joint.clearance) - radius
  largest_slot = if joint.course == :along { min(under_tube, deepest_canyon) } else { widest_shaft }
  depth = largest_slot.clamp(0.0, 2.0 * radius)

  area_within(passage.tube, pi * radius * radius, joint)
  radius_within(area(passage.tube, joint), radius)
  area_within(passage.canyon, min(depth, canyon_width) * depth, joint)
  slot_within(area(passage.canyon, joint), depth)
  shape = Shape.new(joint, passage)
  prove 0.0 <= shape.radius <= radius + 1e-7
  prove 0.0 <= shape.slot_width <= shape.slot_depth <= depth + 1e-7
  center_clears(shape.radius, shape.center, joint.clearance)
  if joint.course == :along {
    slot_clears(shape.slot_width, shape.slot_center, depth, joint.clearance)
    floor_clears(shape, radius, depth, joint.clearance)
  } else {
    slot_clears(shape.slot_depth, shape.slot_center, depth, joint.clearance)
  }
}

// Whether no size has shrunk, the floor hasn't risen, and the tube's roof hasn't sunk.
pub spec fn Shape.is_no_narrower_than(self, other: Shape) -> Bool {
  @radius >= other.radius
    and @slot_width >= other.slot_width - rounding
    and @slot_depth >= other.slot_depth
    and @floor() <= other.floor() + rounding
    and @center + @radius >= other.center + other.radius - rounding
}

pub proof fn never_narrows(joint: Joint, before: Passage, after: Passage) {
  require after.contains(before)
  claim Shape.new(joint, after).is_no_narrower_than(Shape.new(joint, before))

  (was, now) = (Shape.new(joint, before), Shape.new(joint, after))
  prove 0.0 <= was.radius <= 10.0 and 0.0 <= now.radius <= 10.0
  prove 0.0 <= was.slot_depth <= 400.0 and 0.0 <= now.slot_depth <= 400.0
  prove was.radius <= now.radius
  prove was.slot_depth <= now.slot_depth
  slots_widen(area(before.canyon, joint), area(after.canyon, joint))
  prove now.slot_width >= was.slot_width - rounding
  circles_nest(was.radius, now.radius, joint.clearance)
  prove -20.0 <= was.center <= 20.0 and -20.0 <= now.center <= 20.0
  floors_sink(was, now)
  prove now.center + now.radius >= was.center + was.radius - rounding
}
