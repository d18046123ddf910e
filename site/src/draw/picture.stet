// Puts the picture together, one pass at a time.
import browser
import gpu
import graphics { Frame, RenderPass, Texture }
import shading { Rgb, Vec2, black, exp, transparent, vec2 }
import ../camera { Camera }
import ../lamp { Lamp }
import ../world { World }
import ./cracks { Crack }
import ./ground
import ./landscape
import ./lamplight
import ./stage { Stage }
import ./tunnels
import ./waterfalls

pub fn draw(world: World, camera: Camera, lamp: Lamp, canvas: HTMLCanvasElement) {
  var frame = Frame.new(canvas)
  stage = Stage {
    view: camera.view(),
    pixel: camera.view().size.x / F32(frame.width),
    time: F32(world.time),
    strata: world.cave.network.strata,
    lamp,
    river: F32(world.cave.boundary.river),
    stands: world.stands(),
    sinkholes: ground.sinkholes_of(world),
  }

  hollows = frame.render_to_texture(frame.width, frame.height, transparent, (edit pass) => {
    pass.camera = stage.view
    pass.draw_quads(
      gpu.Buffer.of(tunnels.of(world)),
      :max,
      tunnel => tunnel.quad(),
      (pixel, tunnel) => tunnel.map_at(pixel.position_2d()),
    )
  })

  scene = frame.render_to_texture(frame.width, frame.height, transparent, (edit pass) => {
    pass.camera = stage.view
    draw_scene(edit pass, world, hollows, stage)
  })

  frame.render_to_screen(black, (edit pass) => pass.fill(pixel => {
    flare = lamplight.flare(stage.view.top_left + pixel.uv * stage.view.size, stage)
    develop(pixel.sample(scene, pixel.uv).rgb() + flare, pixel.uv)
  }))
}

fn draw_scene(edit pass: RenderPass, world: World, hollows: Texture, stage: Stage) {
  pass.fill(pixel => landscape.color_at(pixel.position_2d(), hollows, stage))
  pass.draw_quads(
    gpu.Buffer.of(cracks.of(world)),
    :premultiplied,
    crack => crack.quad(stage),
    (pixel, crack) => crack.color_at(pixel.position_2d(), hollows, stage),
  )
  pass.draw_quads(
    gpu.Buffer.of(waterfalls.of(world)),
    :alpha,
    waterfall => waterfall.quad(),
    (pixel, waterfall) => waterfall.color_at(pixel.position_2d(), stage),
  )
}

// Darkens the corners, and lets bright colors fade gently to white.
fn develop(light: Rgb, uv: Vec2) -> Rgb {
  exposure = 1.35 - (uv - vec2(0.5, 0.45)).length_squared() * 0.9
  (light * exposure).map(amount => 1 - exp(-amount))
}
