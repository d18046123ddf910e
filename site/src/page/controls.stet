// Buttons for changing the world, and for the passing of time.
import icons { Icon }
import extra/zoomable/buttons
import ../camera { most_zoom }
import ../cave { lowest_river }
import ../session { Pace }

pub view Controls() {
  <div class="controls">
    <button class="small" aria-expanded={session.is_chart_open} on.click={session.toggle_chart()}>
      <Icon name={icons.history}/>"History"
    </button>
    <button class="small" disabled={session.is_looking_back} on.click={session.ask(:add_sinkhole)}>
      <Icon name={icons.cloud_rain}/>"Add a sinkhole"
    </button>
    <button
      class="small"
      disabled={session.is_looking_back or session.report.river <= lowest_river}
      on.click={session.ask(:deepen_valley)}
    >
      <Icon name={icons.chevrons_down}/>"Lower the river"
    </button>
    <label>
      <input
        type="checkbox"
        role="switch"
        checked={session.is_river_wild}
        disabled={session.is_looking_back}
        on.change={session.set_river_wild(checked)}
      />
      "Let it cut down"
    </label>
    <div class="segmented" role="group" aria-label="Speed">
      for pace in Pace.all {
        <button class="small" aria-pressed={session.pace == pace} on.click={session.set_pace(pace)}>
          {pace.label}
        </button>
      }
    </div>
    <button class="small ghost" on.click={session.start_again()}>
      <Icon name={icons.rotate_ccw}/>"New rock"
    </button>
  </div>
}

pub view ZoomButtons() {
  live scale = session.camera.zoom.scale

  <div class="zoom">
    <buttons.Buttons
      can_zoom_in={@scale < most_zoom}
      can_zoom_out={@scale > 1.0}
      on.zoom={session.zoom_by(value)}
    />
  </div>
}
