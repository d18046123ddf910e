// The valley is filled with gravel, which the river washes away as it cuts down. Wherever the river
// has rested, it leaves a strip of its old bed on the far bank.
import shading { noise, smoothstep, vec2 }
import ../water/table { river_depth }

// There's a stand for each level. The first is at 80 m or less, each is at least 8 m below the one
// before, and the river stops at 14 m. So the ninth is at 16 m or less, and is the last.
pub const most_stands = 9

// These are the heights that the river has rested at. A slot that isn't used has 0.
pub type Stands = [F32; most_stands]

const bank_slope: F32 = 5

// Where the terrace that's left from a stand ends, on the river's side.
pub fn edge_x(stand: F32) -> F32 { 216 + stand * 0.42 }

pub fn valley_floor(x: F32, river: F32, stands: Stands) -> F32 {
  var height = min(84 + smoothstep(258, 300, x) * 4, 84 - (260 - x) * bank_slope)
  for stand in stands {
    height = max(height, stand - F32(river_depth) - max(edge_x(stand) - x, 0) * bank_slope)
  }

  max(height, river - F32(river_depth)) + (noise(vec2(x * 0.5, 2)) - 0.5) * 0.6
}
