// What one joint carries, if it's this many centimeters wide and the water falls this far along it.
fn carried(centimeters: Int, fall: F64, depth: F64) -> F64 {
  width = F64(centimeters) / 100.0
  shape = Shape { radius: width / 2.0, slot_width: 0.0, slot_depth: 0.0 }
  channels = Channels {
    joints: [Channel { shape, width, conductance: conductivity(width) }],
    floors: [0.0, -fall],
  }

  channels.flow(0, 0, 1, [depth, depth - fall])
}

test "a wider joint carries more, and so does a steeper one, however shallow the water" {
  depth = each(0.01, 1.0, 50.0)
  for centimeters in 1..500 {
    expect carried(centimeters + 1, 1.0, depth) > carried(centimeters, 1.0, depth)
    expect carried(centimeters, 2.0, depth) > carried(centimeters, 1.0, depth)
    expect carried(centimeters, -1.0, depth) == 0.0
  }
}
