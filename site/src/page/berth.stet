// Where the notebook goes, so that it hides neither the lamp nor, with the chart open, the slice.
import ../camera { Camera }
import ../lamp { Lamp }
import ./area { Area, pixels }

// It's in a corner of the picture until the chart opens. Then it's beside the slice or above it, or
// where neither has room, it's docked in the chart's strip.
pub type Berth = corner | beside | above | docked

// These are the least that the wordiest notebook needs, in pixels. Its type grows with the window.
const beside_width: F32 = 180
const beside_height: F32 = 288
const above_height: F32 = 136
const above_share_of_width: F32 = 0.2

// The notebook keeps this far from the lamp, as a share of the picture's shorter side. At the most
// zoom, that still holds the largest tube.
pub const lamp_reach = 0.125

// The notebook is against the right edge unless `is_at_left`. `top` and `most_width` are in pixels.
pub data Placement { berth: Berth, is_at_left: Bool, top: Int, most_width: F32? }

// `size` is the notebook's, as it was last drawn.
pub fn Placement.new(size: Area, camera: Camera, lamp: Lamp, is_chart_open: Bool) -> Placement {
  berth = Berth.new(camera, is_chart_open)
  home = Area { ..size, x: pixels(F64(camera.window.x)) - size.width }
  place = if berth.is_off_slice(camera) { home } else { dodge(home, around_lamp(camera, lamp)) }
  Placement {
    berth,
    is_at_left: place.x < home.x,
    top: place.y,
    most_width: if berth == :beside { camera.margins().x } else { none },
  }
}

// This goes by the window alone, so the notebook doesn't jump about as its words change.
fn Berth.new(camera: Camera, is_chart_open: Bool) -> Berth {
  if not is_chart_open { return :corner }
  (margins, window) = (camera.margins(), camera.window)
  if margins.x >= beside_width and window.y >= beside_height { return :beside }
  if margins.y >= max(above_height, window.x * above_share_of_width) { :above } else { :docked }
}

// The lamp is always in the slice, so a notebook that's off the slice has nothing to dodge.
fn Berth.is_off_slice(self, camera: Camera) -> Bool {
  match self {
    :corner => false
    :beside | :above => camera.zoom.scale == 1.0
    :docked => true
  }
}

// The lamp and the passage around it.
fn around_lamp(camera: Camera, lamp: Lamp) -> Area {
  at = camera.pixel_of(lamp.at).to_f64()
  reach = F64(min(camera.window.x, camera.window.y)) * lamp_reach
  Area {
    x: pixels(at.x - reach),
    y: pixels(at.y - reach),
    width: pixels(reach * 2.0),
    height: pixels(reach * 2.0),
  }
}

// Moves the notebook out of the lamp's way, to the left edge or else to just beneath the lamp.
fn dodge(notebook: Area, lamp: Area) -> Area {
  claim not result.overlaps(lamp)
  claim result.width == notebook.width and result.height == notebook.height
  claim if not notebook.overlaps(lamp) { result == notebook }

  if not notebook.overlaps(lamp) { return notebook }
  at_left = Area { ..notebook, x: 0 }
  if at_left.overlaps(lamp) { Area { ..notebook, y: lamp.bottom() } } else { at_left }
}
