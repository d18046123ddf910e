// The joints while they're still too narrow to see into. Each glows by how much water it carries.
import graphics { Texture }
import shading { Quad, Rgba, Vec2, ln, saturate, smoothstep }
import ../lines { distance_to_line }
import ../world { World }
import ./hollows { Hollow }
import ./stage { Stage, water_color, wobble }

// `stream` is the crack's flow, as a fraction of one sinkhole's rain.
pub data Crack { from: Vec2, to: Vec2, width: F32, stream: F32, acidity: F32 }

pub fn of(world: World) -> List<Crack> {
  network = world.cave.network
  List.filled_by(network.joints.size, k => Crack {
    from: network.junctions[network.joints[k].a],
    to: network.junctions[network.joints[k].b],
    width: F32(world.cave.channels.joints[k].width),
    stream: world.streams[k].water,
    acidity: world.streams[k].acidity(),
  })
}

pub fn Crack.quad(self, stage: Stage) -> Quad { Quad.stroke(@from, @to, 0.8 + stage.pixel) }

// The color is premultiplied, so a crack can both darken the rock and add its own light.
pub fn Crack.color_at(self, at: Vec2, hollows: Texture, stage: Stage) -> Rgba {
  distance = distance_to_line(at + wobble(at), @from, @to)
  line = saturate(1 - distance / max(stage.pixel, @width * 0.8)) * smoothstep(0.7, 0.4, @width)
    * smoothstep(0.35, 0.15, Hollow.at(at, hollows, stage).recess)

  // Flows differ by a factor of a million, so brightness follows their logarithm.
  wetness = saturate(1 + ln(@stream + 1e-9) / 14)
  light = water_color(@acidity) * (min(wetness.powi(3) * 3, 1.1) * line)
  light.with_alpha(line * saturate(0.25 + @width / stage.pixel * 0.6))
}
