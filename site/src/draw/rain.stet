// Rain over the plateau, in two sheets that fall at different speeds.
import shading { Vec2, floor, fract, smoothstep, vec2 }
import ./stage { Stage, scatter }

// How much light the drops add here.
pub fn streaks(at: Vec2, stage: Stage) -> F32 {
  // The shower thins out toward the valley.
  heaviness = smoothstep(215, 150, at.x) * smoothstep(260, 135, at.y)
  (sheet(at, 1.1, 42, stage) + sheet(at, 0.7, 28, stage) * 0.5) * heaviness
}

// The drops fall in slanting lanes, each of which has its own timing.
fn sheet(at: Vec2, lane_width: F32, speed: F32, stage: Stage) -> F32 {
  across = (at.x + at.y * 0.22) / lane_width
  luck = scatter(vec2(floor(across), speed))
  along = fract((at.y + fract(stage.time * speed / 30) * 30) / 30 + luck.x)
  off_center = (fract(across) - 0.25 - luck.y * 0.5).abs() * lane_width
  smoothstep(0.02 + stage.pixel * 0.8, 0, off_center) * smoothstep(0.11, 0, along)
    * smoothstep(0, 0.01, along)
}
