// A wet evening, with limestone towers fading into the distance.
import shading { Rgb, Vec2, exp, mix, noise, rgb, smoothstep, vec2 }
import ./stage { Stage, mottle }

const sun = vec2(226, 116)
const ridge_count = 4

pub fn color_at(at: Vec2, stage: Stage) -> Rgb {
  var color = clouds(at, stage)
  for ridge in 0..ridge_count {
    nearness = F32(ridge + 1) / ridge_count
    below_crest = crest(at.x, nearness, stage) - at.y
    color = color.mix(hillside(at, nearness, below_crest, stage), stage.cover(below_crest))
  }

  color
}

fn glow(at: Vec2) -> Rgb {
  from_sun = ((at - sun) * vec2(0.45, 1)).length()
  dusk = rgb(0.2, 0.19, 0.27).mix(rgb(0.015, 0.04, 0.1), smoothstep(100, 152, at.y))
  dusk + rgb(1.5, 0.55, 0.1) * exp(from_sun / -20) + rgb(1.5, 1.1, 0.6) * exp(from_sun / -4.5)
}

// The rain clouds sit over the plateau, and break up toward the sun, which lights their undersides.
fn clouds(at: Vec2, stage: Stage) -> Rgb {
  drifted = vec2(at.x * 0.018 - stage.time * 0.012, at.y * 0.085)
  thickness = mottle(drifted)
  bank = smoothstep(112, 150, at.y) * 0.4 + smoothstep(250, 60, at.x) * 0.12
  underside = smoothstep(-0.02, 0.16, thickness - mottle(drifted + vec2(0.06, -0.2)))
  cloud = rgb(0.022, 0.03, 0.06) + glow(at - vec2(0, 10)) * (0.15 + underside * 0.45)
  glow(at).mix(cloud, smoothstep(0.6, 0.85, thickness + bank))
}

// The river's gorge winds away between the ridges, so each is notched in a different place.
fn crest(x: F32, nearness: F32, stage: Stage) -> F32 {
  along = vec2(x * mix(0.085, 0.05, nearness), nearness * 40 + stage.strata.grain)
  towers =
    smoothstep(0.15, 0.95, noise(along)) * 15 + noise(along * 4) * 2 + noise(along * 22) * 0.7
  height = mix(112, 97, nearness) + towers
  gorge_x = 226 + (noise(vec2(nearness * 12, 3)) - 0.5) * 30
  gorge_floor = mix(108, stage.river - 3, nearness.pow(1.5))
  crags = mottle(vec2(x * 0.16, nearness * 50)) * 16 * nearness
  side = ((x - gorge_x).powi(2) + 16).sqrt() * mix(0.5, 2, nearness)
  min(height, gorge_floor + side + (towers - 8) * 0.5 + crags - 16 * nearness)
}

// Mist gathers below each crest.
fn hillside(at: Vec2, nearness: F32, below_crest: F32, stage: Stage) -> Rgb {
  haze = glow(vec2(at.x, 130)) * mix(0.12, 0.85, smoothstep(30, 115, at.y)) + rgb(0.03, 0.065, 0.1)
  forest = rgb(0.006, 0.026, 0.034)
  mist = smoothstep(0, 30, below_crest) * noise(vec2(at.x * 0.03 + stage.time * 0.03, at.y * 0.1))
  haze.mix(forest, mix(0.25, 0.94, nearness) - mist * 0.16)
}
