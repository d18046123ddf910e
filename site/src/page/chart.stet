// The chart of the river's height against the years, and the bars of rock removed beside it.
import page { Rect }
import ../bands { band_height, highest_height, lowest_height }
import ../land/shape { units_per_cubic_meter }
import ../session/lookback
import ../timeline { Timeline }
import ./area { Area }
import ./gauge { Gauge }
import ./marks { Mark, dot_size, is_low, labels_of }

// Both drawings are 100 wide and 100 high, and are stretched to fit.
fn x_of(year: Int, timeline: Timeline) -> F64 { timeline.place_of(year) * 100.0 }

fn y_of(height: F64) -> F64 {
  (F64(highest_height) - height) / F64(highest_height - lowest_height) * 100.0
}

pub view Chart() {
  <section class="history" aria-label="The cave’s history">
    <div class="when">
      if lookback.picked_year is some(year) {
        <p>"Looking back at year {year.with_commas()}"</p>
        <button class="small primary" on.click={lookback.back_to_now()}>"Back to now"</button>
      } else {
        <p>"The river’s height over the years. Click to look back."</p>
      }
    </div>
    <div class="heights" aria-hidden="true">
      for height in 0..=100 by 20 { <span style.top="{y_of(F64(height))}%">"{height} m"</span> }
    </div>
    <Plot/>
    <Years/>
    <Bars/>
  </section>
}

view Plot() {
  live timeline = lookback.timeline

  var is_held = false

  <div
    class="plot"
    role="slider"
    tabindex="0"
    aria-label="Year to look back at"
    aria-valuemin="0"
    aria-valuemax={@timeline.now.year}
    aria-valuenow={lookback.picked_year else @timeline.now.year}
    aria-valuetext={lookback.picked_year.map(year => "Year {year.with_commas()}") else "Now"}
    on.pointerdown={
      @is_held = event.button == 0
      if @is_held { lookback.pick_moment(event.x / event.width) }
    }
    on.pointermove={if @is_held { lookback.pick_moment(event.x / event.width) }}
    on.pointerup={@is_held = false}
    on.pointercancel={@is_held = false}
  >
    <svg viewBox="0 0 100 100" preserveAspectRatio="none" aria-hidden="true">
      if @timeline.squeezed_after() is some(year) {
        <rect class="squeezed" x={x_of(year, @timeline)} width="100" height="100"/>
      }
      <Rules/>
      <path class="river" d={river_line(@timeline)}/>
      if lookback.picked_year is some(year) {
        <path class="picked" d="M{x_of(year, @timeline)} 0V100"/>
      }
    </svg>
    <Marks/>
  </div>
}

// The labels are laid out by the sizes of the plot and of one digit.
view Marks() {
  var plot_box: Rect? = none
  var digit_box: Rect? = none

  live timeline = lookback.timeline

  <span class="digit" aria-hidden="true">"0"</span>
  <Gauge selector=".plot" rect={edit @plot_box}/>
  <Gauge selector=".digit" rect={edit @digit_box}/>
  for number, level in @timeline.levels key number {
    <span
      class="dot"
      style.left="{x_of(level.year, @timeline)}%"
      style.top="{y_of(level.river)}%"
      style.width="{dot_size}px"
      style.height="{dot_size}px"
    ></span>
  }
  if @plot_box is some(plot) and @digit_box is some(digit) {
    marks = @timeline.levels.map(level => {
      x = x_of(level.year, @timeline) / 100.0 * plot.width
      y = y_of(level.river) / 100.0 * plot.height
      Mark.new(level, x, y, digit)
    })
    for number, label in labels_of(marks, Area.size_of(plot), Area.size_of(digit)) key number {
      level = @timeline.levels[number]
      <span
        class="mark"
        class.low={is_low(level)}
        style.left="{label.area.x}px"
        style.top="{label.area.y}px"
        style.width="{label.area.width}px"
      >
        if label.is_full {
          "Level {number + 1} " <small>{level.year.with_commas()}</small>
        } else {
          "{number + 1}"
        }
      </span>
    }
  }
}

view Rules() {
  for height in 0..=100 by 20 { <path class="rule" d="M0 {y_of(F64(height))}H100"/> }
}

fn river_line(timeline: Timeline) -> Text {
  var line = "M0 {y_of(timeline.course[0].river).to_fixed(2)}"
  for gauging in timeline.course[1..] + [timeline.now] {
    line.add("H{x_of(gauging.year, timeline).to_fixed(2)}V{y_of(gauging.river).to_fixed(2)}")
  }

  line
}

view Years() {
  live timeline = lookback.timeline

  <div class="years" aria-hidden="true">
    for year in @timeline.ticks() {
      <span style.left="{x_of(year, @timeline)}%">{year.with_commas()}</span>
    }
    if @timeline.squeezed_after() is not none {
      <span style.left="100%">{(@timeline.span() / 1000 * 1000).with_commas()}</span>
    }
  </div>
}

view Bars() {
  live longest = lookback.bars.max() else 0

  <p class="longest">
    "Rock removed"
    if @longest > 0 and lookback.bars.find(@longest) is some(band) {
      <small>", most at {describe(band, @longest)}"</small>
    }
  </p>
  <svg
    class="bars"
    viewBox="0 0 100 100"
    preserveAspectRatio="none"
    role="img"
    aria-label="Rock removed in each 2 m band"
  >
    <Rules/>
    for band, amount in lookback.bars key band {
      if amount == 0 { continue }
      top = y_of(F64(bands.floor_of(band) + band_height))
      <rect
        data-floor={bands.floor_of(band)}
        y={top}
        width={F64(amount) / F64(lookback.bar_scale) * 100.0}
        height={y_of(F64(bands.floor_of(band))) - top}
      >
        <title>{describe(band, amount)}</title>
      </rect>
    }
  </svg>
}

fn describe(band: Int, amount: Int) -> Text {
  (floor, tenths) =
    (bands.floor_of(band), (F64(amount) / units_per_cubic_meter * 10.0).round().to_int_clamped())
  "{floor} to {floor + band_height} m: {(tenths / 10).with_commas()}.{tenths % 10} m³"
}
