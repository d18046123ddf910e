// Turns an amount of dissolved rock into the shape of a passage.
import math { pi }
import ../rules/rock { Amount, Passage, Wall }
import ./network { Joint }

pub const units_per_cubic_meter = 8_000_000.0

const widest_tube = 4.4
const canyon_width = 0.8
const deepest_canyon = 3.2
const widest_shaft = 2.2

// A round tube, with a slot cut into its floor. In a joint that runs across the beds, the slot is
// cut into the walls. All are in meters.
pub data Shape { radius: F64, slot_width: F64, slot_depth: F64, center: F64 }

// `center` is the tube's height above its joint. It's 0 unless shale stops one side from growing.
pub fn Shape.new(joint: Joint, passage: Passage) -> Shape {
  radius = (area(passage.tube, joint) / pi).sqrt()
  slot_area = area(passage.canyon, joint)
  slot_width = min(slot_area.sqrt(), canyon_width)
  center = match joint.shale {
    :below => radius
    :above => -radius
    :clear | :inside => 0.0
  }

  Shape { radius, slot_width, slot_depth: max(slot_width, slot_area / canyon_width), center }
}

fn area(amount: Amount, joint: Joint) -> F64 { F64(amount) / units_per_cubic_meter / joint.length }

pub fn amount_of(area: F64, joint: Joint) -> Amount {
  (area * joint.length * units_per_cubic_meter).to_int_clamped(0, 1_000_000_000)
}

// The height of the floor above the joint, which is 0 or less.
pub fn Shape.floor(self) -> F64 { @center - @radius - @slot_depth }

pub fn Shape.height(self) -> F64 { 2.0 * @radius + @slot_depth }

// How wide the way is for water.
pub fn Shape.width(self, joint: Joint) -> F64 {
  (joint.opening.powi(2) + (2.0 * @radius).powi(2) + @slot_width.powi(2)).sqrt()
}

// The limestone that's within a joint's reach. Even the widest tube leaves room for its canyon to
// stop short of any shale beneath.
pub fn wall_of(joint: Joint) -> Wall {
  if joint.shale == :inside { return :insoluble }
  slot_depth = match joint.course {
    :along => (joint.floor_depth - widest_tube / 2.0).clamp(0.0, deepest_canyon)
    :across => widest_shaft
  }

  :limestone(Passage {
    tube: amount_of(pi * (widest_tube / 2.0).powi(2), joint),
    canyon: amount_of(min(slot_depth, canyon_width) * slot_depth, joint),
  })
}
