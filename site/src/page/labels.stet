// Words that are pinned to places in the picture.
import icons { Icon }
import shading { Vec2, vec2 }
import ../cave { lowest_river }
import ../land/strata { cliff_x }
import ../land/terraces
import ../session

pub view Labels() {
  live river = F32(session.report.river)

  <div class="labels">
    for number, stand in session.report.levels key number {
      if stand > session.report.river + 6.0 {
        <Pin at={vec2(terraces.edge_x(F32(stand)) + 1, F32(stand) - 8)} class="level">
          "Level {number + 1}"
        </Pin>
      }
    }
    if session.report.river > lowest_river {
      <Pin
        at={vec2(cliff_x(@river) + 19, @river - 9)}
        class="handle"
        class.urgent={session.report.chapter == :ripe}
      >
        <Icon name={icons.chevrons_down}/>"Drag the river down"
      </Pin>
    }
  </div>
}

view Pin(at: Vec2, children: view(), ...span) {
  live pixel = session.camera.pixel_of(at)

  <span style.left="{@pixel.x}px" style.top="{@pixel.y}px" ...>children()</span>
}
