const tube = Shape { radius: 2.0, slot_width: 0.0, slot_depth: 0.0 }
const keyhole = Shape { radius: 1.0, slot_width: 0.8, slot_depth: 2.0 }
const canyon = Shape { radius: 0.125, slot_width: 0.8, slot_depth: 2.75 }

expect walls_at(0.0, tube) == (-2.0, 2.0) and walls_at(-1.2, tube) == (-1.6, 1.6)
expect walls_at(0.0, keyhole) == (-2.0, 2.0) and walls_at(1.0, keyhole) == (-1.0, -1.0)
expect walls_at(0.0, canyon) == (-1.5, 1.5) and walls_at(0.3, canyon) == (-1.375, 1.5)
