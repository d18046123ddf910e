// Buttons for changing the world, and for the passing of time.
import icons { Icon }
import extra/zoomable/buttons
import ../camera { most_zoom }
import ../cave { lowest_river }
import ../session/lookback
import ../session/readings
import ../session/requests { Pace }
import ../session/viewpoint

pub view Controls() {
  <div class="controls">
    <button class="small" aria-expanded={lookback.is_chart_open} on.click={lookback.toggle_chart()}>
      <Icon name={icons.history}/>"History"
    </button>
    <button
      class="small"
      disabled={lookback.is_looking_back}
      on.click={requests.ask(:add_sinkhole)}
    >
      <Icon name={icons.cloud_rain}/>"Add a sinkhole"
    </button>
    <button
      class="small"
      disabled={lookback.is_looking_back or readings.report.river <= lowest_river}
      on.click={requests.ask(:deepen_valley)}
    >
      <Icon name={icons.chevrons_down}/>"Lower the river"
    </button>
    <label>
      <input
        type="checkbox"
        role="switch"
        checked={requests.is_river_wild}
        disabled={lookback.is_looking_back}
        on.change={requests.set_river_wild(checked)}
      />
      "Let it cut down"
    </label>
    <div class="segmented" role="group" aria-label="Speed">
      for pace in Pace.all {
        <button
          class="small"
          aria-pressed={requests.pace == pace}
          on.click={requests.set_pace(pace)}
        >
          {pace.label}
        </button>
      }
    </div>
    <button class="small ghost" on.click={requests.start_again()}>
      <Icon name={icons.rotate_ccw}/>"New rock"
    </button>
  </div>
}

pub view ZoomButtons() {
  live scale = viewpoint.camera.zoom.scale

  <div class="zoom">
    <buttons.Buttons
      can_zoom_in={@scale < most_zoom}
      can_zoom_out={@scale > 1.0}
      on.zoom={viewpoint.zoom_by(value)}
    />
  </div>
}
