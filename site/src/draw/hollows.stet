// The inside of the cave, as it's read back from the map that the tunnels are drawn into.
import graphics { Texture }
import shading {
  Rgb, Rgba, Vec2, Vec3, exp, mix, noise, rgb, rgba, saturate, smoothstep, vec2, vec3,
}
import ./stage { Stage, water_color }

// The map can't hold less than 0, so it knows of a wall or of water only from this far away.
pub const margin: F32 = 1

// `inside` is the distance to the nearest wall, and `underwater` to the water's surface. Both are
// negative on the other side. `recess` is how far behind the slice the far wall is.
pub data Hollow { inside: F32, recess: F32, underwater: F32, acidity: F32 }

pub fn Hollow.to_texel(self) -> Rgba {
  rgba(@inside + margin, @recess, @underwater + margin, @acidity)
}

pub fn Hollow.at(at: Vec2, map: Texture, stage: Stage) -> Hollow {
  texel = map.sample((at - stage.view.top_left) / stage.view.size)
  Hollow {
    inside: texel.r - margin,
    recess: texel.g,
    underwater: texel.b - margin,
    acidity: texel.a,
  }
}

// Which way the far wall faces, where z is toward the viewer. Flowing water leaves it scalloped.
fn wall_normal(at: Vec2, map: Texture, stage: Stage) -> Vec3 {
  reach = max(stage.pixel, 0.08)
  (across, up) = (vec2(reach, 0), vec2(0, reach))
  slope = vec2(
    Hollow.at(at + across, map, stage).recess - Hollow.at(at - across, map, stage).recess,
    Hollow.at(at + up, map, stage).recess - Hollow.at(at - up, map, stage).recess,
  ) / (2 * reach)
  scallops = vec2(noise(at * vec2(1.8, 2.8)), noise(at * vec2(1.8, 2.8) + 20)) - 0.5
  Vec3.of(slope + scallops * (0.6 * stage.detail(0.25)), 1).normalize_or_zero()
}

// `rock` is the color of the bed that the passage runs through.
pub fn Hollow.color(self, at: Vec2, rock: Rgb, map: Texture, stage: Stage) -> Rgb {
  normal = wall_normal(at, map, stage)
  facing_up = saturate(normal.dot(vec3(-0.2, 0.9, 0.4)))
  gloom = rgb(0.02, 0.02, 0.045) + rgb(0.3, 0.2, 0.17) * facing_up.powi(3)
  wall =
    rock * (gloom + water_color(@acidity) * (smoothstep(-margin, 0, @underwater).powi(2) * 0.5))
  wall.mix(@water(at, normal, stage), stage.cover(@underwater))
}

fn Hollow.water(self, at: Vec2, normal: Vec3, stage: Stage) -> Rgb {
  shimmer = noise(vec2(at.x * 0.45 - stage.time * 1.3, at.y * 1.5 + stage.time * 0.7))
  body = mix(0.08, 0.42, normal.z.powi(3)) + normal.y * 0.14 + 0.06 + shimmer * 0.2
  surface = exp(-@underwater.abs() / max(stage.pixel, 0.07))
  (water_color(@acidity) * (body + surface * 0.8) + surface * 0.15)
    * mix(0.07, 0.5, saturate(@acidity * 2))
}
