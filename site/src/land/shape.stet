// Turns an amount of dissolved rock into the shape of a passage.
import math { pi }
import ../rules/rock { Amount, Passage, Wall }
import ./clearance { Clearance, largest_radius }
import ./network { Joint }

pub const units_per_cubic_meter = 8_000_000.0

const canyon_width = 0.8
const deepest_canyon = 3.2
const widest_shaft = 2.2

// A round tube, with a slot cut into its floor. In a joint that runs across the beds, the slot is
// cut into the walls, and `slot_depth` is how far it is between them. `center` and `slot_center`
// are how far the tube and the start of the slot are above the joint. All are in meters.
pub data Shape {
  radius: F64,
  slot_width: F64,
  slot_depth: F64,
  center: F64 = 0.0,
  slot_center: F64 = 0.0,
}

pub fn Shape.new(joint: Joint, passage: Passage) -> Shape {
  radius = (area(passage.tube, joint) / pi).sqrt()
  slot_area = area(passage.canyon, joint)
  slot_width = min(slot_area.sqrt(), canyon_width)
  slot_depth = max(slot_width, slot_area / canyon_width)
  slot_radius = if joint.course == :along { slot_width / 2.0 } else { slot_depth / 2.0 }
  Shape {
    radius,
    slot_width,
    slot_depth,
    center: center_for(radius, joint.clearance),
    slot_center: center_for(slot_radius, joint.clearance),
  }
}

// A hollow grows evenly around its joint until one side meets shale, and then only the other grows.
fn center_for(radius: F64, clearance: Clearance) -> F64 {
  max(radius - clearance.below, min(clearance.above - radius, 0.0))
}

fn area(amount: Amount, joint: Joint) -> F64 { F64(amount) / units_per_cubic_meter / joint.length }

pub fn amount_of(area: F64, joint: Joint) -> Amount {
  (area * joint.length * units_per_cubic_meter).to_int_clamped(0, 1_000_000_000)
}

// The height of the floor above the joint. It's negative, except right on top of shale.
pub fn Shape.floor(self) -> F64 { @center - @radius - @slot_depth }

pub fn Shape.height(self) -> F64 { 2.0 * @radius + @slot_depth }

// How wide the way is for water.
pub fn Shape.width(self, joint: Joint) -> F64 {
  (joint.opening.powi(2) + (2.0 * @radius).powi(2) + @slot_width.powi(2)).sqrt()
}

// The limestone that's within a joint's reach. Even the widest tube leaves room for its canyon to
// stop short of any shale beneath.
pub fn wall_of(joint: Joint) -> Wall {
  if joint.is_in_shale { return :insoluble }
  clearance = joint.clearance
  radius = min(largest_radius, clearance.beside)
  under_tube = clearance.below + center_for(radius, clearance) - radius
  slot_depth = match joint.course {
    :along => min(under_tube, deepest_canyon)
    :across => min(2.0 * radius, widest_shaft)
  }

  :limestone(Passage {
    tube: amount_of(pi * radius * radius, joint),
    canyon: amount_of(min(slot_depth, canyon_width) * slot_depth, joint),
  })
}
