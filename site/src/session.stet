// What the person is doing. Their requests wait here until the world's next frame.
import shading { Vec2, vec2 }
import extra/gestures
import ./bands
import ./camera { Camera }
import ./lamp { Lamp }
import ./land/strata { cliff_x }
import ./report { Report }
import ./survey { Survey }
import ./timeline { Timeline }
import ./world { Request, World, is_in_valley, is_on_plateau }

// What the pointer is over.
pub type Region = sky | rock | plateau | valley

pub table Pace | label: Str | factor: F64 {
  paused       | "Pause"    | 0.0
  steady       | "1×"       | 1.0
  fast         | "3×"       | 3.0
}

// The first rock was chosen for the cave that it makes.
pub const first_seed: u16 = 3

pub var seed = first_seed
pub var pace = Pace.steady

// A wild river cuts down by itself whenever a level is fully grown, until someone takes hold of it.
pub var is_river_wild = true

pub var camera = Camera {}
pub var lamp = Lamp {}
pub var survey: Survey? = none
pub var report = Report {}
pub var region = Region.sky

pub var is_chart_open = false
pub var timeline = Timeline {}

// The rock removed from each band, and the most from any in the present. They're only kept up to
// date while the chart is open.
pub var bars: List<Int> = []
pub var bar_scale = 0

// The year of the moment that's being looked back at.
pub var picked_year: Int? = none
pub live is_looking_back = @picked_year is not none

// These say which hints are no longer needed.
pub var has_tapped_ground = false
pub var has_surveyed = false

var requests: List<Request> = []
var pointers = gestures.Pointers.new()

// Where the pointer is in the window, if it's there at all.
var pointer: Vec2? = none

// While the river is being dragged, this is how far above the pointer it was when it was grabbed.
var river_grip: F64? = none

// A click or a drag that began in the past does nothing to the cave, even if it ends in the
// present.
var was_pressed_in_past = false

pub fn ask(request: Request) {
  claim if @picked_year is not none { identical(@requests, old @requests) }

  if @picked_year is none { @requests.push(request) }
}

pub fn set_pace(chosen: Pace) { @pace = chosen }

pub fn set_river_wild(is_wild: Bool) {
  claim if @picked_year is not none { @is_river_wild == old @is_river_wild }

  if @picked_year is none { @is_river_wild = is_wild }
}

pub fn toggle_chart() {
  @is_chart_open = not @is_chart_open
  back_to_now()
}

// `place` runs from 0 to 1 across the chart.
pub fn pick_moment(place: F64) { @picked_year = @timeline.nearest(@timeline.year_at(place)) }

pub fn back_to_now() { @picked_year = none }

pub fn start_again() {
  // The same seed wouldn't start another world.
  @seed = u16.wrap(Int(@seed) + 1 + Random.below(65_535))
  @requests.clear()
  @timeline = Timeline {}
  back_to_now()
}

fn pixel_of(event: PointerEvent) -> Vec2 { vec2(F32(event.x), F32(event.y)) }

fn place_of(event: PointerEvent) -> Vec2 { @camera.place_at(pixel_of(event)) }

pub fn press(event: PointerEvent) {
  if event.button != 0 { return }
  @pointers.press(event)
  @pointer = pixel_of(event)
  @was_pressed_in_past = @is_looking_back
  grabs_river = @pointers.count() == 1 and is_in_valley(place_of(event))
  @river_grip = if grabs_river { @timeline.now.river - F64(place_of(event).y) } else { none }
}

pub fn move(event: PointerEvent) {
  @pointer = pixel_of(event)
  motion = @pointers.move(event) else return
  if @river_grip is some(grip) {
    if @was_pressed_in_past { return }
    set_river_wild(false)
    ask(:drag_river(F64(place_of(event).y) + grip))
  } else {
    @camera.follow(motion)
  }
}

pub fn lift(event: PointerEvent) {
  @river_grip = none
  if @pointers.lift(event) and not @was_pressed_in_past { ask(:tap(place_of(event))) }
}

pub fn cancel(event: PointerEvent) {
  @river_grip = none
  @pointers.cancel(event)
}

// A finger that's lifted leaves the lamp where it was, since it was hiding what it lit.
pub fn leave(event: PointerEvent) {
  if not event.touch { @pointer = none }
}

pub fn turn_wheel(event: PointerEvent) {
  event.prevent_default()
  @camera.follow(gestures.wheel(event, always_zooms: true))
}

pub fn press_key(event: KeyEvent) {
  @camera.follow(gestures.key(event, F64(@camera.window.x), F64(@camera.window.y)) else return)
  event.prevent_default()

  // With the whole slice in view, there's nowhere to move to, so the chart can have the arrows.
  if @camera.zoom.scale > 1.0 { event.stop_propagation() }
}

pub fn zoom_by(scale: F64) {
  middle = @camera.window.to_f64() / 2.0
  @camera.follow(gestures.Motion { x: middle.x, y: middle.y, scale })
}

// The chart's keys work wherever the focus is, unless the picture has used them.
pub fn press_chart_key(event: KeyEvent) {
  if not @is_chart_open or event.alt or event.ctrl or event.meta { return }
  @picked_year = match event.key {
    "ArrowLeft" | "ArrowDown" => @timeline.before(@picked_year)
    "ArrowRight" | "ArrowUp" => @timeline.after(@picked_year)
    "Home" => 0
    "End" => none
    else => return
  }

  event.prevent_default()
}

// Moves the world on by one frame, in a window of this size. While a year is picked the world
// waits, and `past` is what's shown in its place.
pub fn run_frame(edit world: World, edit past: World?, window: Vec2, seconds: F64) {
  claim world.cave.grew_from(old world.cave)

  // Looking back leaves the world as it is, and whatever has been asked of it waits.
  claim if old @picked_year is not none { identical(world, old world) and carry_on never called }

  @camera.window = window
  if @picked_year is some(year) {
    then = look_back(world, year, edit past, seconds)
    show(then, seconds)
    past = then
  } else {
    past = none
    carry_on(edit world, seconds)
    show(world, seconds)
  }

  @timeline = Timeline.new(world)
  if @is_chart_open { @bar_scale = bands.rock_removed(world.cave).max() else 0 }
}

// The world as it was in a year. That's slow to rebuild, so the last frame's `past` is used again
// if it's of the same year. Its clock runs on from that frame's, so the rain doesn't jump.
fn look_back(world: World, year: Int, edit past: World?, seconds: F64) -> World {
  time = (past?.time else world.time) + seconds
  var then = past.take() else world.in_year(year)
  if then.story.years != year { then = world.in_year(year) }
  then.set_time(time)
  then
}

fn carry_on(edit world: World, seconds: F64) {
  for request in replace(edit @requests, []) {
    world.obey(request)
    if request is :tap(place) and region_at(place, world) == :plateau { @has_tapped_ground = true }
  }

  if @is_river_wild and @pace != :paused and world.is_at_rest() { world.obey(:deepen_valley) }
  world.advance(seconds, pace: @pace.factor)
}

fn show(world: World, seconds: F64) {
  @report = Report.new(world, is_past: @is_looking_back)
  if @is_chart_open { @bars = bands.rock_removed(world.cave) }
  follow_pointer(world, seconds)
}

fn follow_pointer(world: World, seconds: F64) {
  place = @pointer.map(pixel => @camera.place_at(pixel))
  @region = if place is some(seen) { region_at(seen, world) } else { :sky }
  underground = if @region == :rock { place } else { none }
  @lamp.follow(underground, F32(seconds))
  @survey = if underground is some(lit) {
    Survey.near(lit, world.cave, world.logbook)
  } else {
    none
  }

  if @survey is not none { @has_surveyed = true }
}

fn region_at(place: Vec2, world: World) -> Region {
  if is_in_valley(place) { return :valley }
  strata = world.cave.network.strata
  if is_on_plateau(place, strata) { return :plateau }
  if place.x <= cliff_x(place.y) and place.y < strata.ground_height(place.x) { :rock } else { :sky }
}
