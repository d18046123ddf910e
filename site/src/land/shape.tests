import ./network { Network }

const joint = Joint { a: 0, b: 1, course: :along, length: 2.0, opening: 0.04 }

test "a shape holds as much as was dissolved" {
  shape = Shape.new(joint, Passage { tube: amount_of(pi, joint), canyon: amount_of(2.4, joint) })
  expect (shape.radius - 1.0).abs() < 1e-6
  expect shape.slot_width == 0.8 and (shape.slot_depth - 3.0).abs() < 1e-6
  expect (shape.floor() + 4.0).abs() < 1e-6
}

test "more dissolving never narrows a shape" (tube: u16, canyon: u16, more: u16, deeper: u16) {
  before = Shape.new(joint, Passage { tube: Int(tube) * 999, canyon: Int(canyon) * 999 })
  after =
    Shape.new(joint, Passage { tube: Int(tube) * 999 + more, canyon: Int(canyon) * 999 + deeper })
  expect after.radius >= before.radius and after.slot_width >= before.slot_width
  expect after.floor() <= before.floor() and after.width(joint) >= before.width(joint)
}

test "no passage along a bed can cut down into shale" {
  for along in Network.new(each(1, 2, 3)).joints.filter(other => other.course == :along) {
    :limestone(fullest) = wall_of(along) else panic("only a joint across a bed is in shale")
    expect -Shape.new(along, fullest).floor() <= along.floor_depth + 1e-6
  }
}

expect wall_of(Joint { ..joint, shale: :inside }) == :insoluble
