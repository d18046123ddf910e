// The inside of the cave, as it's read back from the map that the tunnels are drawn into.
import graphics { Texture }
import shading {
  Rgb, Rgba, Vec2, Vec3, exp, floor, mix, noise, rgb, rgba, saturate, sin, smoothstep, vec2, vec3,
}
import ./lamplight
import ./stage { Stage, scatter, water_color }

// The map can't hold less than 0, so it knows of a wall or of water only from this far away.
pub const margin: F32 = 1

const calcite = rgb(0.3, 0.22, 0.14)

// `inside` is the distance to the nearest wall, and `underwater` to the water's surface. Both are
// negative on the other side. `recess` is how far behind the slice the far wall is.
pub data Hollow { inside: F32, recess: F32, underwater: F32, acidity: F32 }

pub fn Hollow.to_texel(self) -> Rgba {
  rgba(@inside + margin, @recess, @underwater + margin, @acidity)
}

pub fn Hollow.at(at: Vec2, map: Texture, stage: Stage) -> Hollow {
  texel = map.sample((at - stage.view.top_left) / stage.view.size)
  Hollow {
    inside: texel.r - margin,
    recess: texel.g,
    underwater: texel.b - margin,
    acidity: texel.a,
  }
}

// Which way the far wall faces, where z is toward the viewer. A tube's is scalloped by the water.
fn Hollow.wall_normal(self, at: Vec2, map: Texture, stage: Stage) -> Vec3 {
  reach = max(stage.pixel, 0.08)
  (across, up) = (vec2(reach, 0), vec2(0, reach))
  slope = vec2(
    Hollow.at(at + across, map, stage).recess - Hollow.at(at - across, map, stage).recess,
    Hollow.at(at + up, map, stage).recess - Hollow.at(at - up, map, stage).recess,
  ) / (2 * reach)
  scalloping = mix(0.1, 0.5, smoothstep(0.45, 0.9, @recess)) * stage.detail(0.35)
  Vec3.of(slope + toward_scallop(at * vec2(1.1, 1.9)) * scalloping, 1).normalize_or_zero()
}

// Each cell of a grid has one scallop, and a wall slopes toward the middle of the nearest.
fn toward_scallop(at: Vec2) -> Vec2 {
  var nearest = vec2(9, 9)
  for corner in 0..4 {
    cell = (at - 0.5).map(floor) + vec2(F32(corner % 2), F32(corner / 2))
    toward = cell + scatter(cell) * 0.7 + 0.15 - at
    if toward.length_squared() < nearest.length_squared() { nearest = toward }
  }

  nearest
}

// Calcite crystals glint when the lamp catches them at just the right angle.
fn glint(at: Vec2, stage: Stage) -> F32 {
  cell = (at * 3).map(floor)
  luck = scatter(cell)
  crystal = smoothstep(0.1, 0.02, (at * 3 - cell - luck * 0.8 - 0.1).length()) * stage.detail(0.15)
  crystal * saturate(sin((stage.lamp.at - at).dot(luck) + luck.x * 90)).powi(8)
}

// `rock` is the color of the bed that the passage runs through, and `lamp` is the lamplight there.
pub fn Hollow.color(self, at: Vec2, rock: Rgb, lamp: Rgb, map: Texture, stage: Stage) -> Rgb {
  normal = @wall_normal(at, map, stage)
  facing_up = saturate(normal.dot(vec3(-0.2, 0.9, 0.4)))
  gloom = rgb(0.02, 0.02, 0.045) + rgb(0.3, 0.2, 0.17) * facing_up.powi(3)
  from_water = water_color(@acidity) * (smoothstep(-margin, 0, @underwater).powi(2) * 0.5)

  facing = lamplight.facing(Vec3.of(at, -@recess), normal, stage)

  // The lip of the cut stays in shadow, which outlines a passage however brightly it's lit.
  beyond_lip = 0.15 + 0.85 * smoothstep(0, 0.25, @inside)
  lit = rock.mix(calcite, 0.3) * lamp * beyond_lip
    * (facing * (1.5 + facing * 5) * mix(0.25, 1, normal.z) + glint(at, stage) * 30)
  (rock * (gloom + from_water) + lit).mix(
    @water(at, normal, stage) + lit * rgb(0.15, 0.5, 0.7),
    stage.cover(@underwater),
  )
}

fn Hollow.water(self, at: Vec2, normal: Vec3, stage: Stage) -> Rgb {
  shimmer = noise(vec2(at.x * 0.45 - stage.time * 1.3, at.y * 1.5 + stage.time * 0.7))
  body = mix(0.05, 0.26, normal.z.powi(3)) + normal.y * 0.1 + 0.06 + shimmer * shimmer * 0.25
  surface = exp(-@underwater.abs() / max(stage.pixel, 0.07))
  (water_color(@acidity) * (body + surface * 0.8) + surface * 0.15)
    * mix(0.07, 0.5, saturate(@acidity * 2))
}
