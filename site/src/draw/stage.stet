// What every shader needs to know about the frame, and a few formulas that they share.
import shading { Camera2d, Rgb, Vec2, fract, noise, rgb, saturate, smoothstep, vec2, vec3 }
import ../lamp { Lamp }
import ../land/strata { Strata }
import ../land/terraces { Stands }
import ../streams { Stream }

// `throat` is where a sinkhole meets the rock, and `pond` is the height of the water in it.
pub data Sinkhole { throat: Vec2 = Vec2.zero(), depth: F32 = 0, pond: F32 = 0 }

// `pixel` is the width of one pixel in meters, and `springs` is all that's reaching the river.
pub data Stage {
  view: Camera2d,
  pixel: F32,
  time: F32,
  strata: Strata,
  lamp: Lamp,
  river: F32,
  springs: Stream,
  stands: Stands,
  sinkholes: [Sinkhole; 8],
}

// How much of a pixel a shape covers, given how far inside its edge the pixel's center is.
pub fn Stage.cover(self, inside: F32) -> F32 { saturate(inside / @pixel + 0.5) }

// Fades out a pattern whose bumps are too small to see, which would otherwise shimmer.
pub fn Stage.detail(self, size: F32) -> F32 { smoothstep(size, size * 0.3, @pixel) }

// The simulation's joints are straight. Everything in the rock is drawn through this same slight
// distortion, so it all looks ragged and still lines up.
pub fn wobble(at: Vec2) -> Vec2 {
  vec2(noise(at * 0.6) - 0.5, (noise(at * 0.55 + 40) - 0.5) * 0.7) * 0.9
}

// Noise at three scales, from 0 to 1.
pub fn mottle(at: Vec2) -> F32 {
  noise(at) * 0.55 + noise(at * 2.3 + 17) * 0.3 + noise(at * 5.1 + 31) * 0.15
}

// Two numbers from 0 to 1 that look random, for a cell of a grid. It's much cheaper than noise.
pub fn scatter(cell: Vec2) -> Vec2 {
  mixed = (vec3(cell.x, cell.y, cell.x) * vec3(0.1031, 0.103, 0.0973)).map(fract)
  stirred = mixed + mixed.dot(vec3(mixed.y, mixed.z, mixed.x) + 33.33)
  (vec2(stirred.x + stirred.y, stirred.x + stirred.z) * vec2(stirred.z, stirred.y)).map(fract)
}

// Water is drawn green while it's acid, and turns blue as the acid is spent.
pub fn water_color(acidity: F32) -> Rgb {
  rgb(0.03, 0.22, 1)
    .mix(rgb(0.01, 0.6, 0.85), smoothstep(0.1, 0.6, acidity))
    .mix(rgb(0.06, 1, 0.5), smoothstep(0.55, 1.05, acidity))
}
