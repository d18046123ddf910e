// What a camera would add to the scene: a glow around what's bright, and a gentle limit to it.
import graphics { Texture }
import shading { Rgb, Vec2, black, direction, exp, smoothstep, vec2 }

const glow_samples = 40

// Turning by this much each time spreads the samples evenly around a point.
const golden_angle: F32 = 2.4

// Blurs the scene's highlights. `spread` is how far the glow reaches, as a part of the picture.
pub fn glow_at(uv: Vec2, scene: Texture, spread: Vec2) -> Rgb {
  var sum = black
  for k in 0..glow_samples {
    distance = (F32(k) + 0.5) / glow_samples
    color = scene.sample(uv + direction(F32(k) * golden_angle) * spread * distance).rgb()
    sum += color * smoothstep(0.1, 0.5, max(color.r * 0.4, max(color.g, color.b)))
  }

  sum / glow_samples
}

// Darkens the corners, deepens the shadows, and lets bright colors fade gently to white.
pub fn develop(light: Rgb, uv: Vec2) -> Rgb {
  exposure = 1.7 - (uv - vec2(0.5, 0.45)).length_squared() * 1.0
  (light * exposure).map(amount => (1 - exp(-max(amount, 0))).pow(1.15))
}
