// The page: it runs the world, and draws it on each frame.
import browser
import gpu
import graphics
import shading { vec2 }
import ./draw/picture
import ./page/chart { Chart }
import ./page/controls { Controls, ZoomButtons }
import ./page/heading { Heading, Totals }
import ./page/labels { Labels }
import ./page/notebook { Notebook }
import ./session/frame
import ./session/lookback
import ./session/pointer
import ./session/readings
import ./session/requests
import ./session/viewpoint
import ./world { World }

// A hidden tab gets no frames, so the world never makes up for a longer gap than this.
const longest_frame_seconds = 0.25

var screen: HTMLCanvasElement? = none
var has_gpu: Bool? = none

// A browser may take its GPU away, as after a long sleep, and then have none for a while.
task find_gpu {
  loop {
    @has_gpu = await gpu.start()
    if @has_gpu == true {
      await gpu.lost()
      @has_gpu = none
    }

    await sleep(2s)
  }
}

// The world waits while there's no GPU, and then carries on where it was.
task play {
  run while @screen is some(canvas)
  restart on requests.seed

  var world = World.new(requests.seed), past: World? = none
  var last_frame = await Window.next_frame()
  loop {
    now = await Window.next_frame()
    seconds = min((now - replace(edit last_frame, now)) / 1000.0, longest_frame_seconds)
    if @has_gpu != true { continue }

    graphics.resize_to_display(canvas, most_pixels: 2_400_000)
    window = vec2(F32(max(canvas.client_width, 1)), F32(max(canvas.client_height, 1)))
    frame.run(edit world, edit past, window, seconds)
    picture.draw(past else world, viewpoint.camera, readings.lamp, canvas)
  }
}

view Page() {
  <main class="dark" class.past={lookback.is_looking_back} on.keydown={lookback.press_key(event)}>
    <canvas
      role="img"
      aria-label="A slice through layered limestone beside a river, where rain is dissolving a cave."
      class={readings.region.name}
      on.mount={@screen = element}
      on.pointerdown={pointer.press(event)}
      on.pointermove={pointer.move(event)}
      on.pointerup={pointer.lift(event)}
      on.pointercancel={pointer.cancel(event)}
      on.pointerleave={pointer.leave(event)}
      on.wheel={viewpoint.turn_wheel(event)}
      tabindex="0"
      on.keydown={viewpoint.press_key(event)}
    ></canvas>
    if @has_gpu == false { <p role="alert">"This page needs WebGPU."</p> } else { <Overlay/> }
  </main>
}

view Overlay() {
  <Labels/>
  <Heading/>
  <ZoomButtons/>
  <div class="strip">
    if lookback.is_chart_open { <Chart/> }
    if readings.survey is some(survey) { <Notebook survey={survey}/> }
  </div>
  <footer><Totals/><Controls/></footer>
}
