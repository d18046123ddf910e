// What the person is doing. Their requests wait here until the world's next frame.
import extra/gestures
import shading { Vec2, vec2 }
import ./camera { Camera }
import ./world { Request, World }

pub var camera = Camera {}

var requests: List<Request> = []
var pointers = gestures.Pointers.new()

pub fn ask(request: Request) { @requests.push(request) }

fn place_of(event: PointerEvent) -> Vec2 { @camera.place_at(vec2(F32(event.x), F32(event.y))) }

pub fn press(event: PointerEvent) {
  if event.button == 0 { @pointers.press(event) }
}

pub fn move(event: PointerEvent) { _ = @pointers.move(event) }

pub fn lift(event: PointerEvent) {
  if @pointers.lift(event) { ask(:tap(place_of(event))) }
}

pub fn cancel(event: PointerEvent) { @pointers.cancel(event) }

// Moves the world on by one frame, in a window of this size.
pub fn run_frame(edit world: World, window: Vec2, seconds: F64) {
  @camera.window = window
  for request in replace(edit @requests, []) { world.obey(request) }
  world.advance(seconds)
}
