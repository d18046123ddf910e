// A page from the caver's notebook: the passage at the lamp, seen end on.
import page { Rect }
import ../dripstone { stalagmite_share, thickness }
import ../land/shape { Shape }
import ../session/lookback
import ../session/readings
import ../session/viewpoint
import ../survey { Survey }
import ./area { Area }
import ./berth { Placement, lamp_reach }
import ./gauge { Gauge }

pub view Notebook(survey: Survey) {
  var box: Rect? = none

  live size = @box.map(Area.size_of) else Area {}
  live placement = Placement.new(@size, viewpoint.camera, readings.lamp, lookback.is_chart_open)

  <Gauge selector=".berth" rect={edit @box}/>
  <div
    class="berth {@placement.berth.name}"
    class.left={@placement.is_at_left}
    style.top="{@placement.top}px"
    style.max-width={if @placement.most_width is some(width) { "{width}px" } else { none }}
    style.--lamp-reach="{lamp_reach}"
  >
    <Notes survey={survey}/>
  </div>
}

view Notes(survey: Survey) {
  <aside class="notebook" aria-label="The passage at the lamp">
    <Section survey={survey}/>
    <div>
      <h2>{survey.kind.title}</h2>
      <p class="size">{survey.size()}</p>
      <p>{survey.kind.origin}</p>
      <p class="condition" class.wet={survey.abandoned_since is none}>{survey.condition()}</p>
      for line in survey.dates() { <p class="date">{line}</p> }
      if survey.stalactites() is some(line) { <p class="dripstone">{line}</p> }
    </div>
  </aside>
}

// The drawing is in meters, with the passage's floor at `floor`. A caver stands by for scale.
view Section(survey: Survey) {
  live floor = survey.shape.height() / 2.0
  live center = survey.shape.radius - @floor

  <svg viewBox="-4.2 -4.2 8.4 8.4" role="img" aria-label="A cross section, with a caver for scale">
    <clipPath id="passage">
      <circle cy={@center} r={survey.shape.radius}/>
      <rect
        x={-survey.shape.slot_width / 2.0}
        y={@center}
        width={survey.shape.slot_width}
        height={@floor - @center}
        rx="0.3"
      />
    </clipPath>
    <g clip-path="url(#passage)">
      <rect class="air" x="-4" y="-4" width="8" height="8"/>
      if survey.longest_stalactite > 0 {
        <Calcite shape={survey.shape} longest={dripstone.meters(survey.longest_stalactite)}/>
      }
      <rect class="water" x="-4" y={@floor - survey.water_depth} width="8" height="8"/>
    </g>
    <g class="caver" transform="translate(3.2 {max(@floor, 0.9)})">
      <circle cy="-1.58" r="0.17"/>
      <path d="M0 -1.3V-0.75L-0.17 0M0 -0.75L0.17 0M-0.27 -0.75L0 -1.3L0.27 -0.75"/>
    </g>
  </svg>
}

// For each pair, how far it is toward a wall, and how it compares with the longest.
const pairs = [(-0.7, 0.25), (-0.42, 0.6), (0.27, 0.2), (0.56, 0.42), (0.0, 1.0)]

view Calcite(shape: Shape, longest: F64) {
  for n, pair in pairs key n {
    x = pair.0 * max(shape.radius, shape.slot_width / 2.0)
    (roof, floor) = walls_at(x, shape)
    length = longest * pair.1
    <path class="stalactite" d={spike(x, roof, length, thickness(length), 0.15)}/>
    <path
      class="stalagmite"
      d={spike(x, floor, -length * stalagmite_share, thickness(length), 0.7)}
    />
  }
}

// Where the roof and the floor are drawn, at a place across the passage.
fn walls_at(x: F64, shape: Shape) -> (F64, F64) {
  center = shape.radius - shape.height() / 2.0
  half_chord = max(shape.radius.powi(2) - x * x, 0.0).sqrt()
  is_over_slot = x.abs() <= shape.slot_width / 2.0
  (center - half_chord, if is_over_slot { shape.height() / 2.0 } else { center + half_chord })
}

// It reaches down from `root`, or up if `reach` is negative. `bluntness` runs from 0 to 1. Its root
// runs on into the rock, which hides it.
fn spike(x: F64, root: F64, reach: F64, width: F64, bluntness: F64) -> Text {
  (half, tip, buried) = (width / 2.0, root + reach, root - reach)
  "M{x - half} {buried}V{root}Q{x - half * bluntness} {tip} {x} {tip}"
    + "Q{x + half * bluntness} {tip} {x + half} {root}V{buried}Z"
}
