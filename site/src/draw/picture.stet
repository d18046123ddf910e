// Puts the picture together, one pass at a time.
import browser
import gpu
import graphics { Frame, RenderPass, Texture }
import shading { black, transparent, vec2 }
import ../camera { Camera }
import ../lamp { Lamp }
import ../streams
import ../world { World }
import ./atlas
import ./calcite { Spike }
import ./cracks
import ./damp
import ./figures
import ./film
import ./ground
import ./lamplight
import ./landscape
import ./sparks
import ./stage { Stage }
import ./trees
import ./tunnels { Tunnel }
import ./waterfalls

pub fn draw(world: World, camera: Camera, lamp: Lamp, canvas: HTMLCanvasElement) {
  var frame = Frame.new(canvas)
  stage = Stage {
    view: camera.view(),
    pixel: camera.view().size.x / F32(frame.width),
    time: F32(world.time),
    strata: world.cave.network.strata,
    lamp,
    river: F32(world.cave.boundary.river),
    springs: streams.at_springs(world.streams, world.cave),
    stands: world.stands(),
    sinkholes: ground.sinkholes_of(world),
  }

  passages = gpu.Buffer.of(tunnels.of(world))
  hollows = frame.render_to_texture(frame.width, frame.height, transparent, (edit pass) => {
    pass.camera = stage.view
    map_hollows(edit pass, passages)
  })

  spikes = calcite.of(world)
  walls = if spikes.is_empty() { none } else { some(atlas.draw(edit frame, passages)) }

  depths = damp.depths_of(world.cave)
  scene = frame.render_to_texture(frame.width, frame.height, transparent, (edit pass) => {
    pass.camera = stage.view
    pass.fill(pixel => landscape.color_at(pixel.position_2d(), hollows, depths, stage))
    draw_water(edit pass, world, hollows, stage)
    if walls is some(map) { draw_calcite(edit pass, spikes, map, hollows, stage) }
    draw_life(edit pass, world, hollows, stage)
  })

  finish(frame, scene, stage)
}

fn map_hollows(edit pass: RenderPass, passages: gpu.Buffer<Tunnel>) {
  pass.draw_quads(
    passages,
    :max,
    tunnel => tunnel.quad(),
    (pixel, tunnel) => tunnel.map_at(pixel.position_2d()),
  )
}

fn draw_calcite(
  edit pass: RenderPass,
  spikes: [Spike],
  walls: Texture,
  hollows: Texture,
  stage: Stage,
) {
  pass.draw_quads(
    gpu.Buffer.of(spikes),
    :premultiplied,
    spike => spike.quad(walls, stage),
    (pixel, spike) => spike.color_at(pixel.position_2d(), pixel.uv, hollows, stage),
  )
}

fn draw_water(edit pass: RenderPass, world: World, hollows: Texture, stage: Stage) {
  pass.draw_quads(
    gpu.Buffer.of(cracks.of(world)),
    :premultiplied,
    crack => crack.quad(stage),
    (pixel, crack) => crack.color_at(pixel.position_2d(), hollows, stage),
  )
  pass.draw_quads(
    gpu.Buffer.of(waterfalls.of(world)),
    :alpha,
    waterfall => waterfall.quad(),
    (pixel, waterfall) => waterfall.color_at(pixel.position_2d(), stage),
  )
  pass.draw_quads(
    gpu.Buffer.of(sparks.of(world)),
    :add,
    spark => spark.quad(stage),
    (pixel, spark) => spark.color_at(pixel.position_2d(), stage),
  )
}

fn draw_life(edit pass: RenderPass, world: World, hollows: Texture, stage: Stage) {
  pass.draw_quads(
    gpu.Buffer.of(figures.of(world)),
    :premultiplied,
    figure => figure.quad(),
    (pixel, figure) => figure.color_at(pixel.position_2d(), hollows, stage),
  )
  pass.draw_quads(
    gpu.Buffer.of(trees.of(stage)),
    :alpha,
    tree => tree.quad(),
    (pixel, tree) => tree.color_at(pixel.position_2d(), stage),
  )
}

fn finish(take unfinished: Frame, scene: Texture, stage: Stage) {
  var frame = unfinished
  spread = vec2(F32(frame.height) / F32(frame.width), 1) * 0.022
  glow = frame.render_to_texture(
    frame.width.ceil_div(4),
    frame.height.ceil_div(4),
    transparent,
    (edit pass) => { pass.fill(pixel => film.glow_at(pixel.uv, scene, spread)) },
  )

  frame.render_to_screen(black, (edit pass) => {
    pass.camera = stage.view
    pass.fill(pixel => {
      light = pixel.sample(scene, pixel.uv).rgb() + pixel.sample(glow, pixel.uv).rgb() * 0.3
      film.develop(light + lamplight.flare(pixel.position_2d(), stage), pixel.uv)
    })
  })
}
