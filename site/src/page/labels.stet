// Words that are pinned to places in the picture.
import icons { Icon }
import page { Rect }
import shading { Vec2, vec2 }
import ../cave { lowest_river }
import ../land/strata { cliff_x }
import ../land/terraces
import ../session/hints
import ../session/lookback
import ../session/readings
import ../session/viewpoint
import ./gauge { Gauge }

pub view Labels() {
  <div class="labels">
    <LevelNames/>
    <Hints/>
  </div>
}

// A level is named on its terrace, once the river has moved out of the way.
view LevelNames() {
  for number, stand in readings.report.levels key number {
    if stand > readings.report.river + 6.0 or readings.report.river <= lowest_river {
      <Pin at={vec2(terraces.edge_x(F32(stand)) + 1, F32(stand) - 8)} class="level">
        "Level {number + 1}"
      </Pin>
    }
  }
}

// A zoomed view gives the whole heading a backing.
const heading_parts = ["h1", "header p", ".key", "header.backed"]

// Each of these goes away when there's no more use for it.
view Hints() {
  var heading = List<Rect?>.filled(heading_parts.size, none)

  live river = F32(readings.report.river)

  for k, part in heading_parts key k { <Gauge selector={part} rect={edit @heading[k]}/> }
  if readings.report.river > lowest_river and not lookback.is_looking_back {
    <Hint
      name="handle"
      at={vec2(cliff_x(@river) + 19, @river - 9)}
      heading={@heading}
      is_urgent={readings.report.chapter == :ripe}
    >
      <Icon name={icons.chevrons_down}/>"Drag the river down"
    </Hint>
  }
  if not hints.has_tapped_ground and not lookback.is_looking_back {
    <Hint name="ground" at={vec2(138, 119)} heading={@heading}>
      <Icon name={icons.mouse_pointer_click}/>"Click the ground for a sinkhole"
    </Hint>
  }
  if readings.report.levels.size > 1 and not hints.has_surveyed {
    <Hint name="lamp" at={vec2(115, 23)} heading={@heading}>
      <Icon name={icons.flashlight}/>"Point the lamp into a passage, and scroll to zoom"
    </Hint>
  }
}

// It's hidden while it would overlap any part of the heading.
view Hint(name: Literal, at: Vec2, heading: [Rect?], is_urgent: Bool = false, children: view()) {
  var box: Rect? = none

  live has_room =
    @box is some(own) and not heading.any(part => part is some(words) and words.overlaps(own))

  <Gauge selector=".hint.{name}" rect={edit @box}/>
  <Pin at={at} class="hint {name}" class.urgent={is_urgent} class.crowded={not @has_room}>
    children()
  </Pin>
}

view Pin(at: Vec2, children: view(), ...span) {
  live pixel = viewpoint.camera.pixel_of(at)

  <span style.left="{@pixel.x}px" style.top="{@pixel.y}px" ...>children()</span>
}
