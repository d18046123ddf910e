// The caver's lamp on the pointer. Its light runs far along a passage, and only a little into rock.
import graphics { Texture }
import shading { Rgb, Vec2, Vec3, black, exp, floor, rgb, saturate, smoothstep }
import ./hollows { Hollow }
import ./stage { Stage, scatter }

const flame = rgb(1, 0.6, 0.26)
const reach: F32 = 34
const shadow_samples = 14

// The light that arrives at a place.
pub fn light_at(at: Vec2, hollows: Texture, stage: Stage) -> Rgb {
  distance = (at - stage.lamp.at).length()
  if stage.lamp.glow == 0 or distance > reach { return black }

  // Each pixel samples at slightly different points, which turns bands into fine grain.
  jitter = scatter((at / stage.pixel).map(floor)).x
  var rock_crossed: F32 = 0
  for k in 0..shadow_samples {
    on_ray = at.mix(stage.lamp.at, (F32(k) + jitter) / shadow_samples)
    rock_crossed += smoothstep(0.2, -0.4, Hollow.at(on_ray, hollows, stage).inside) * distance
      / shadow_samples
  }

  falloff = smoothstep(reach, reach * 0.3, distance) / (1 + distance * distance / 110)
  flame * (stage.lamp.glow * falloff * (0.1 + exp(rock_crossed * -0.35)))
}

// Eyes that are used to the lamp see the rock around it as darker, so lit passages stand out.
pub fn dazzle(at: Vec2, stage: Stage) -> F32 {
  1 - stage.lamp.glow * 0.75 * smoothstep(reach * 1.8, reach * 0.3, (at - stage.lamp.at).length())
}

// How squarely the lamp shines on a wall, from 0 to 1. It's held a little in front of the slice.
pub fn facing(wall: Vec3, normal: Vec3, stage: Stage) -> F32 {
  toward = (Vec3.of(stage.lamp.at, 1.2) - wall).normalize_or_zero()
  saturate(normal.dot(toward) * 0.8 + 0.2)
}

// The flame itself, which is the same size on the screen at any zoom.
pub fn flare(at: Vec2, stage: Stage) -> Rgb {
  distance = (at - stage.lamp.at).length() / stage.view.size.y.abs()
  flame * (stage.lamp.glow * (exp(distance * -420) * 5 + exp(distance * -50) * 0.1))
}
