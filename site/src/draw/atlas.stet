// A coarse map of all the passages. Unlike the map of the hollows, it's the same in any view, so
// what's placed by it stays put.
import gpu
import graphics { Frame, Texture }
import shading { Camera2d, Vec2, rgba, transparent, vec2 }
import ./hollows { margin }
import ./tunnels { Tunnel }

// The whole slice, at four texels to the meter.
const extent = Camera2d { top_left: vec2(-10, 112), size: vec2(224, -128) }
const width = 896
const height = 512

// How far a place is inside any passage, and inside one that has a stream. Both are in meters.
pub data Sounding { inside: F32, in_streamway: F32 }

pub fn Sounding.of(tunnel: Tunnel, at: Vec2) -> Sounding {
  inside = tunnel.map_at(at).r - margin
  Sounding { inside, in_streamway: if tunnel.has_stream { inside } else { -margin } }
}

pub fn draw(edit frame: Frame, passages: gpu.Buffer<Tunnel>) -> Texture {
  frame.render_to_texture(width, height, transparent, (edit pass) => {
    pass.camera = extent
    pass.draw_quads(
      passages,
      :max,
      tunnel => tunnel.quad(),
      (pixel, tunnel) => {
        sounding = Sounding.of(tunnel, pixel.position_2d())
        rgba(sounding.inside + margin, sounding.in_streamway + margin, 0, 0)
      },
    )
  })
}

pub fn Sounding.at(at: Vec2, map: Texture) -> Sounding {
  texel = map.sample((at - extent.top_left) / extent.size)
  Sounding { inside: texel.r - margin, in_streamway: texel.g - margin }
}
