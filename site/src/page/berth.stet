// Where the notebook goes, so that it hides neither the lamp nor, with the chart open, the slice.
import ../camera { Camera }
import ../lamp { Lamp }
import ./area { Area, pixels }

// It's in a corner of the picture until the chart opens. Then it's beside the slice or above it, or
// where neither has room, it's docked in the chart's strip.
pub type Berth = corner | beside | above | docked

// These are the least that the wordiest notebook needs, in pixels. Its type grows with the window.
const beside_width: F32 = 180
const beside_height: F32 = 288
const above_height: F32 = 136
const above_share_of_width: F32 = 0.2

// This goes by the window alone, so the notebook doesn't jump about as its words change.
pub fn Berth.new(camera: Camera, is_chart_open: Bool) -> Berth {
  if not is_chart_open { return :corner }
  (margins, window) = (camera.margins(), camera.window)
  if margins.x >= beside_width and window.y >= beside_height { return :beside }
  if margins.y >= max(above_height, window.x * above_share_of_width) { :above } else { :docked }
}

// The lamp and the passage around it. At the most zoom, this still holds the largest tube.
pub fn around_lamp(camera: Camera, lamp: Lamp) -> Area {
  (at, reach) =
    (camera.pixel_of(lamp.at).to_f64(), F64(min(camera.window.x, camera.window.y)) / 8.0)
  Area {
    x: pixels(at.x - reach),
    y: pixels(at.y - reach),
    width: pixels(reach * 2.0),
    height: pixels(reach * 2.0),
  }
}

// Moves the notebook out of the lamp's way, to the left edge or else to just beneath the lamp.
pub fn dodge(notebook: Area, lamp: Area) -> Area {
  claim not result.overlaps(lamp)
  claim result.width == notebook.width and result.height == notebook.height
  claim if not notebook.overlaps(lamp) { result == notebook }

  if not notebook.overlaps(lamp) { return notebook }
  at_left = Area { ..notebook, x: 0 }
  if at_left.overlaps(lamp) { Area { ..notebook, y: lamp.bottom() } } else { at_left }
}
