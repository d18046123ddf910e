// The chart's state and its keys: whether it's open, what it draws, and which year is picked.
import ../bands
import ../timeline { Timeline }
import ../world { World }

pub var is_chart_open = false
pub var timeline = Timeline {}

// The rock removed from each band, and the most from any in the present. They're only kept up to
// date while the chart is open.
pub var bars: List<Int> = []
pub var bar_scale = 0

// The year of the moment that's being looked back at.
pub var picked_year: Int? = none
pub live is_looking_back = @picked_year is not none

pub fn toggle_chart() {
  @is_chart_open = not @is_chart_open
  back_to_now()
}

// `place` runs from 0 to 1 across the chart.
pub fn pick_moment(place: F64) { @picked_year = @timeline.nearest(@timeline.year_at(place)) }

pub fn back_to_now() { @picked_year = none }

// A new rock has no history.
pub fn forget() {
  @timeline = Timeline {}
  back_to_now()
}

// The chart's keys work wherever the focus is, unless the picture has used them.
pub fn press_key(event: KeyEvent) {
  if not @is_chart_open or event.alt or event.ctrl or event.meta { return }
  @picked_year = match event.key {
    "ArrowLeft" | "ArrowDown" => @timeline.before(@picked_year)
    "ArrowRight" | "ArrowUp" => @timeline.after(@picked_year)
    "Home" => 0
    "End" => none
    else => return
  }

  event.prevent_default()
}

// The bars are those of the world that's shown, and all the rest is the present's.
pub fn follow(present: World, shown: World) {
  @timeline = Timeline.new(present)
  if not @is_chart_open { return }
  @bars = bands.rock_removed(shown.cave)
  @bar_scale = bands.rock_removed(present.cave).max() else 0
}
