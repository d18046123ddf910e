// Words that are pinned to places in the picture.
import icons { Icon }
import shading { Vec2, vec2 }
import ../cave { lowest_river }
import ../land/strata { cliff_x }
import ../land/terraces
import ../session

pub view Labels() {
  <div class="labels">
    <LevelNames/>
    <Hints/>
  </div>
}

// A level is named on its terrace, once the river has moved out of the way.
view LevelNames() {
  for number, stand in session.report.levels key number {
    if stand > session.report.river + 6.0 or session.report.river <= lowest_river {
      <Pin at={vec2(terraces.edge_x(F32(stand)) + 1, F32(stand) - 8)} class="level">
        "Level {number + 1}"
      </Pin>
    }
  }
}

// Each of these goes away when there's no more use for it.
view Hints() {
  live river = F32(session.report.river)

  if session.report.river > lowest_river and not session.is_looking_back {
    <Pin
      at={vec2(cliff_x(@river) + 19, @river - 9)}
      class="hint handle"
      class.urgent={session.report.chapter == :ripe}
    >
      <Icon name={icons.chevrons_down}/>"Drag the river down"
    </Pin>
  }
  if not session.has_tapped_ground and not session.is_looking_back {
    <Pin at={vec2(138, 119)} class="hint">
      <Icon name={icons.mouse_pointer_click}/>"Click the ground for a sinkhole"
    </Pin>
  }
  if session.report.levels.size > 1 and not session.has_surveyed {
    <Pin at={vec2(115, 23)} class="hint">
      <Icon name={icons.flashlight}/>"Point the lamp into a passage, and scroll to zoom"
    </Pin>
  }
}

view Pin(at: Vec2, children: view(), ...span) {
  live pixel = session.camera.pixel_of(at)

  <span style.left="{@pixel.x}px" style.top="{@pixel.y}px" ...>children()</span>
}
