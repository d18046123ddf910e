// Everything that fills an area of the picture: the sky, the valley, the soil and the rock.
import graphics { Grid, Texture }
import shading { Rgb, Vec2, exp, rgb, saturate, smoothstep }
import ../land/strata { bed_count }
import ./bedrock { Spot }
import ./damp
import ./ground
import ./hollows { Hollow }
import ./lamplight
import ./rain
import ./sky
import ./stage { Stage }
import ./valley

pub fn color_at(at: Vec2, hollows: Texture, depths: Grid<F32>, stage: Stage) -> Rgb {
  spot = Spot.new(at, stage)
  below_soil = stage.strata.flat_plane(bed_count) - spot.flat.y
  in_slice = min(spot.behind_cliff(at), below_soil)
  rock = stage.cover(max(in_slice, -spot.flat.y))

  var color = rgb(0, 0, 0)
  if rock < 1 { color = outside(at, spot, stage) }
  if rock > 0 {
    light = daylight(at, in_slice, stage) * damp.tint(at, spot, depths, stage)
    color = color.mix(cut_face(at, spot, light, hollows, stage), rock)
  }

  color
}

// How much of a pixel of rock is open. A tunnel's ragged edge can stray over shale, so the shale is
// drawn in front of it.
pub fn opening(spot: Spot, hollow: Hollow, stage: Stage) -> F32 {
  stage.cover(min(hollow.inside, min(-spot.inside_shale(stage), spot.flat.y)))
}

fn cut_face(at: Vec2, spot: Spot, light: Rgb, hollows: Texture, stage: Stage) -> Rgb {
  (rock, hollow) = (spot.color(stage), Hollow.at(at, hollows, stage))
  open = opening(spot, hollow, stage)
  rim = smoothstep(-0.7, 0, hollow.inside).powi(2) * saturate(hollow.inside + 0.7)
  lamp = lamplight.light_at(at, hollows, stage)
  ambient = light * (lamplight.dazzle(at, stage) * (1 + rim * 0.9))
  face = rock * (ambient + lamp * 0.25)
  if open == 0 { return face }
  face.mix(hollow.color(at, rock, lamp, hollows, stage), open)
}

// The light dies away with depth, and catches the rock's edges.
fn daylight(at: Vec2, from_edge: F32, stage: Stage) -> Rgb {
  is_in_the_open = smoothstep(170, 200, at.x) * smoothstep(-4, 4, at.y - stage.river)
  rgb(0.36, 0.36, 0.42).mix(rgb(0.72, 0.65, 0.62), smoothstep(0, 115, at.y))
    + rgb(1.4, 0.8, 0.4) * (exp(from_edge.abs() / -2.5) * is_in_the_open)
}

fn outside(at: Vec2, spot: Spot, stage: Stage) -> Rgb {
  behind = sky.color_at(at, stage) + rgb(0.1, 0.17, 0.17) * rain.streaks(at, stage)
  from_cliff = spot.behind_cliff(at)
  if at.y < 90 and from_cliff < 2 {
    valley.paint(behind, at, stage)
  } else {
    ground.paint(behind, at, from_cliff, stage)
  }
}
