// The cavers, and the beams of their helmet lamps.
import graphics { Texture }
import shading { Quad, Rgba, Vec2, direction, exp, rgb, saturate, sin, smoothstep, vec2 }
import ../lines { distance_to_line }
import ../world { World }
import ./hollows { Hollow }
import ./stage { Stage }

const beam_length: F32 = 10

// `height` is less than a person's where they have to stoop.
pub data Figure { feet: Vec2, facing: F32, stride: F32, height: F32 }

pub fn of(world: World) -> List<Figure> {
  world.party.cavers.map(caver => Figure {
    feet: caver.feet,
    facing: caver.facing,
    stride: caver.stride,
    height: F32(world.cave.channels.joints[caver.joint].shape.height() * 0.85).clamp(1, 1.75),
  })
}

pub fn Figure.quad(self) -> Quad { Quad.square(@feet + vec2(@facing * 4, 1), 7) }

// The color is premultiplied, so the beam adds light while the body covers what's behind it.
pub fn Figure.color_at(self, at: Vec2, hollows: Texture, stage: Stage) -> Rgba {
  // This is measured from the feet, with x pointing the way that the caver faces.
  near = (at - @feet) * vec2(if @facing < 0 { -1 } else { 1 }, 1)
  head = vec2((1.75 - @height) * 0.7 + 0.08, @height - 0.15)
  body = stage.cover(@inside_body(near, head))
  helmet = stage.cover(0.17 - (near - head).length())

  from_lamp = near - head - vec2(0.17, 0)
  bulb = exp(from_lamp.length() / -(0.04 + stage.pixel * 0.5)) * 3
  lit = @beam(from_lamp) * stage.cover(Hollow.at(at, hollows, stage).inside)
  cover = max(body, helmet)
  clothes = rgb(0.5, 0.04, 0.015).mix(rgb(0.8, 0.55, 0.05), helmet)
  (clothes * cover + rgb(1.5, 0.85, 0.3) * (lit * (1 - cover) + bulb)).with_alpha(cover)
}

fn Figure.inside_body(self, at: Vec2, head: Vec2) -> F32 {
  (hip, shoulder) = (vec2(0, @height * 0.48), head - vec2(0.05, 0.27))
  swing = sin(@stride * 3.2) * 0.32
  legs = min(distance_to_line(at, hip, vec2(swing, 0)), distance_to_line(at, hip, vec2(-swing, 0)))
  arm = distance_to_line(at, shoulder, hip + vec2(0.15 - swing * 0.7, 0))
  max(0.15 - distance_to_line(at, hip, shoulder), 0.08 - min(legs, arm))
}

// A cone that nods as the caver looks about, in a faint pool of light.
fn Figure.beam(self, from_lamp: Vec2) -> F32 {
  distance = from_lamp.length()
  aim = from_lamp.normalize_or_zero().dot(direction(sin(@stride * 0.6) * 0.2 - 0.05))
  smoothstep(0.86, 0.99, aim) * saturate(1 - distance / beam_length).powi(2) * 0.3
    + smoothstep(3, 0, distance).powi(2) * 0.07
}
