// The page's camera, and the wheel, the keys and the buttons that move it.
import shading { Vec2 }
import extra/gestures { Motion }
import ../camera { Camera }

pub var camera = Camera {}

pub fn set_window(window: Vec2) { @camera.window = window }

pub fn follow(motion: Motion) { @camera.follow(motion) }

pub fn turn_wheel(event: PointerEvent) {
  event.prevent_default()
  @camera.follow(gestures.wheel(event, always_zooms: true))
}

pub fn press_key(event: KeyEvent) {
  @camera.follow(gestures.key(event, F64(@camera.window.x), F64(@camera.window.y)) else return)
  event.prevent_default()

  // With the whole slice in view, there's nowhere to move to, so the chart can have the arrows.
  if @camera.zoom.scale > 1.0 { event.stop_propagation() }
}

pub fn zoom_by(scale: F64) {
  middle = @camera.window.to_f64() / 2.0
  @camera.follow(Motion { x: middle.x, y: middle.y, scale })
}
