// Lemmas that follow the rounding through a shape's formulas, one at a time.
part of shape

proof fn area_within(amount: Amount, most: F64, joint: Joint) {
  require 0.0 <= most <= 16.0 and amount <= amount_of(most, joint)
  claim 0.0 <= area(amount, joint) <= most * (1.0 + 1e-12) + 1e-20
}

proof fn radius_within(tube_area: F64, radius: F64) {
  require 0.0 <= radius <= largest_radius
  require 0.0 <= tube_area <= pi * radius * radius * (1.0 + 1e-12) + 1e-20
  claim 0.0 <= (tube_area / pi).sqrt() <= radius + 1e-7
}

proof fn slot_within(slot_area: F64, depth: F64) {
  require 0.0 <= depth <= deepest_canyon
  require 0.0 <= slot_area <= min(depth, canyon_width) * depth * (1.0 + 1e-12) + 1e-20
  claim 0.0 <= min(slot_area.sqrt(), canyon_width) <= depth + 1e-7
  claim slot_area / canyon_width <= depth + 1e-7
}

proof fn center_clears(radius: F64, center: F64, clearance: Clearance) {
  require 0.0 <= radius <= min(largest_radius, clearance.beside) + 1e-7
  require identical(center, center_for(radius, clearance))
  claim allows(clearance, center, radius)
}

proof fn slot_clears(width: F64, center: F64, most: F64, clearance: Clearance) {
  require 0.0 <= most <= 2.0 * min(largest_radius, clearance.beside)
  require 0.0 <= width <= most + 1e-7
  require identical(center, center_for(width / 2.0, clearance))
  claim allows(clearance, center, width / 2.0)

  center_clears(width / 2.0, center, clearance)
}

proof fn floor_clears(shape: Shape, radius: F64, depth: F64, clearance: Clearance) {
  require 0.0 <= radius <= largest_radius and 0.0 <= shape.radius <= radius + 1e-7
  require identical(shape.center, center_for(shape.radius, clearance))
  require 0.0 <= depth <= deepest_canyon and 0.0 <= shape.slot_depth <= depth + 1e-7
  require depth == 0.0 or depth <= clearance.below + center_for(radius, clearance) - radius
  claim shape.floor() >= -clearance.below - rounding

  circles_nest(shape.radius, radius, clearance)
}

proof fn circles_nest(smaller: F64, larger: F64, clearance: Clearance) {
  require 0.0 <= smaller <= 10.0 and 0.0 <= larger <= 10.0 and smaller <= larger + 1e-7
  claim center_for(larger, clearance) - larger <= center_for(smaller, clearance) - smaller + 3e-7
  claim center_for(larger, clearance) + larger >= center_for(smaller, clearance) + smaller - 3e-7
}

proof fn slots_widen(smaller: F64, larger: F64) {
  require 0.0 <= smaller <= larger <= 300.0
  claim min(smaller.sqrt(), canyon_width) - 1e-7 <= min(larger.sqrt(), canyon_width)
}

proof fn floors_sink(was: Shape, now: Shape) {
  require 0.0 <= was.radius <= 10.0 and 0.0 <= now.radius <= 10.0
  require -20.0 <= was.center <= 20.0 and -20.0 <= now.center <= 20.0
  require 0.0 <= was.slot_depth <= now.slot_depth <= 400.0
  require now.center - now.radius <= was.center - was.radius + 3e-7
  claim now.floor() <= was.floor() + rounding
}
