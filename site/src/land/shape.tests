import shading { Vec2, direction, vec2 }
import ./network { Course, Network }
import ./strata { depth_in_shale }

const joint = Joint { a: 0, b: 1, course: :along, length: 2.0, opening: 0.04 }

test "a shape holds as much as was dissolved" {
  shape = Shape.new(joint, Passage { tube: amount_of(pi, joint), canyon: amount_of(2.4, joint) })
  expect (shape.radius - 1.0).abs() < 1e-6
  expect shape.slot_width == 0.8 and (shape.slot_depth - 3.0).abs() < 1e-6
  expect (shape.floor() + 4.0).abs() < 1e-6
}

test "more dissolving never narrows a shape" (tube: u16, canyon: u16, more: u16, deeper: u16) {
  before = Shape.new(joint, Passage { tube: Int(tube) * 999, canyon: Int(canyon) * 999 })
  after =
    Shape.new(joint, Passage { tube: Int(tube) * 999 + more, canyon: Int(canyon) * 999 + deeper })
  expect after.radius >= before.radius and after.slot_width >= before.slot_width
  expect after.floor() <= before.floor() and after.width(joint) >= before.width(joint)
}

test "no passage along a bed can cut down into shale" {
  set_time_limit(2m)
  for along in Network.new(u16(each(0..200))).joints.filter(other => other.course == :along) {
    :limestone(fullest) = wall_of(along) else panic("only a joint across a bed is in shale")
    expect -Shape.new(along, fullest).floor() <= along.clearance.below + 1e-6
  }
}

// The circles that bound a shape, each as its height above the joint and its radius.
fn circles_of(shape: Shape, course: Course) -> List<(F64, F64)> {
  tube = (shape.center, shape.radius)
  if course == :across { return [tube, (shape.slot_center, shape.slot_depth / 2.0)] }
  half = shape.slot_width / 2.0
  [tube, (shape.slot_center, half), (shape.floor() + half, half)]
}

// How far the fullest passage that any joint can have reaches into shale.
fn deepest_intrusion(network: Network) -> F32 {
  around = List.filled_by(24, k => direction(F32(k) * F32(pi) / 12))
  var deepest: F32 = -99
  for each_joint in network.joints {
    :limestone(fullest) = wall_of(each_joint) else continue
    (a, b) = (network.junctions[each_joint.a], network.junctions[each_joint.b])
    if depth_in_shale(network.strata, a.mix(b, 0.5)) < -9 { continue }
    for (height, radius) in circles_of(Shape.new(each_joint, fullest), each_joint.course) {
      for quarter in 0..=4 {
        center = a.mix(b, F32(quarter) / 4) + vec2(0, F32(height))
        if depth_in_shale(network.strata, center) < -1.5 * F32(radius) { continue }
        for way in around {
          deepest = max(deepest, depth_in_shale(network.strata, center + way * F32(radius)))
        }
      }
    }
  }

  deepest
}

test "passages can come right up to the shale, but no roof, floor or wall can enter it" (
  seed: u16,
) {
  set_time_limit(2m)
  expect -0.05 < deepest_intrusion(Network.new(seed)) < 0
}

test "that holds on the first rock, and on those whose thin beds once let passages in" {
  expect -0.05 < deepest_intrusion(Network.new(each(3, 4, 10, 11))) < 0
}

test "a tube that meets shale goes on growing away from it" {
  passage = Passage { tube: amount_of(4.0 * pi, joint) }
  floored = Shape.new(Joint { ..joint, clearance: Clearance { below: 1.5 } }, passage)
  roofed = Shape.new(Joint { ..joint, clearance: Clearance { above: 0.0 } }, passage)
  expect (floored.center - 0.5).abs() < 1e-6 and (roofed.center + 2.0).abs() < 1e-6
  expect Shape.new(joint, passage).center == 0.0
}

expect wall_of(Joint { ..joint, is_in_shale: true }) == :insoluble
