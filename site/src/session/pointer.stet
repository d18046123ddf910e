// The pointer's gestures on the picture. A tap goes to the world, a drag that begins in the valley
// lowers the river, and any other drag or pinch moves the view.
import shading { Vec2, vec2 }
import extra/gestures
import ../world { is_in_valley }
import ./lookback
import ./requests
import ./viewpoint

var pointers = gestures.Pointers.new()

// Where the pointer is in the window, if it's there at all.
var pixel: Vec2? = none

// While the river is being dragged, this is how far above the pointer it was when it was grabbed.
var river_grip: F64? = none

// A click or a drag that began in the past does nothing to the cave, even if it ends in the
// present.
var was_pressed_in_past = false

// The place in the world that's under the pointer.
pub fn place() -> Vec2? { @pixel.map(at => viewpoint.camera.place_at(at)) }

fn pixel_of(event: PointerEvent) -> Vec2 { vec2(F32(event.x), F32(event.y)) }

fn place_of(event: PointerEvent) -> Vec2 { viewpoint.camera.place_at(pixel_of(event)) }

pub fn press(event: PointerEvent) {
  if event.button != 0 { return }
  @pointers.press(event)
  @pixel = pixel_of(event)
  @was_pressed_in_past = lookback.is_looking_back
  grabs_river = @pointers.count() == 1 and is_in_valley(place_of(event))
  @river_grip = if grabs_river {
    lookback.timeline.now.river - F64(place_of(event).y)
  } else {
    none
  }
}

pub fn move(event: PointerEvent) {
  @pixel = pixel_of(event)
  motion = @pointers.move(event) else return
  if @river_grip is some(grip) {
    if @was_pressed_in_past { return }
    requests.set_river_wild(false)
    requests.ask(:drag_river(F64(place_of(event).y) + grip))
  } else {
    viewpoint.follow(motion)
  }
}

pub fn lift(event: PointerEvent) {
  @river_grip = none
  if @pointers.lift(event) and not @was_pressed_in_past { requests.ask(:tap(place_of(event))) }
}

pub fn cancel(event: PointerEvent) {
  @river_grip = none
  @pointers.cancel(event)
}

// A finger that's lifted leaves the lamp where it was, since it was hiding what it lit.
pub fn leave(event: PointerEvent) {
  if not event.touch { @pixel = none }
}
