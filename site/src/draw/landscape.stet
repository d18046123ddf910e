// Everything that fills an area of the picture: the sky, the valley, the soil and the rock.
import graphics { Texture }
import shading {
  Rgb, Vec2, direction, exp, floor, mix, noise, rgb, saturate, sin, smoothstep, vec2,
}
import ../land/strata { bed_count }
import ../water/table { river_depth }
import ./bedrock { Spot }
import ./hollows { Hollow }
import ./sky
import ./stage { Stage, mottle }

pub fn color_at(at: Vec2, hollows: Texture, stage: Stage) -> Rgb {
  spot = Spot.new(at, stage)
  below_soil = stage.strata.flat_plane(bed_count) - spot.flat.y
  in_slice = min(spot.behind_cliff(at), below_soil)
  rock = stage.cover(max(in_slice, -spot.flat.y))

  var color = rgb(0, 0, 0)
  if rock < 1 { color = outside(at, spot, stage) }
  if rock > 0 {
    color = color.mix(cut_face(at, spot, in_slice, hollows, stage), rock)
  }

  color
}

// A tunnel's ragged edge can stray over shale, so the shale is drawn in front of it.
fn cut_face(at: Vec2, spot: Spot, from_edge: F32, hollows: Texture, stage: Stage) -> Rgb {
  (rock, hollow) = (spot.color(stage), Hollow.at(at, hollows, stage))
  opening = stage.cover(min(hollow.inside, min(-spot.inside_shale(stage), spot.flat.y)))
  rim = smoothstep(-0.7, 0, hollow.inside).powi(2) * saturate(hollow.inside + 0.7)
  face = rock * daylight(at, from_edge, stage) * (1 + rim * 0.9)
  if opening == 0 { return face }
  face.mix(hollow.color(at, rock, hollows, stage), opening)
}

// The light dies away with depth, and catches the rock's edges.
fn daylight(at: Vec2, from_edge: F32, stage: Stage) -> Rgb {
  is_in_the_open = smoothstep(170, 200, at.x) * smoothstep(-4, 4, at.y - stage.river)
  rgb(0.4, 0.44, 0.55).mix(rgb(0.8, 0.75, 0.72), smoothstep(0, 115, at.y))
    + rgb(1.4, 0.8, 0.4) * (exp(from_edge.abs() / -2.5) * is_in_the_open)
}

fn outside(at: Vec2, spot: Spot, stage: Stage) -> Rgb {
  in_soil = min(stage.strata.ground_height(at.x) - at.y, spot.behind_cliff(at))
  in_gravel = valley_floor(at.x, stage) - at.y
  sky.color_at(at, stage)
    .mix(river(at, stage), stage.cover(river_surface(at.x, stage) - at.y) * 0.92)
    .mix(gravel(at, in_gravel, stage), stage.cover(in_gravel))
    .mix(soil(at, in_soil), stage.cover(in_soil))
}

fn soil(at: Vec2, depth: F32) -> Rgb {
  earth = rgb(0.03, 0.018, 0.012).mix(rgb(0.085, 0.045, 0.022), smoothstep(0.5, 6, depth))
  (earth * (0.6 + mottle(at * 0.9) * 0.8)).mix(turf(at), smoothstep(0.9, 0.3, depth))
}

fn turf(at: Vec2) -> Rgb {
  rgb(0.07, 0.14, 0.03) * (0.6 + noise(at * vec2(2, 0.5)) * 0.8)
}

// The valley is filled with gravel, which the river washes away as it cuts down.
pub fn valley_floor(x: F32, stage: Stage) -> F32 {
  far_bank = min(84 + (x - 258) * 0.12, 84 - (258 - x) * 4)
  max(stage.river - F32(river_depth), far_bank) + (noise(vec2(x * 0.5, 2)) - 0.5) * 0.8
}

fn gravel(at: Vec2, depth: F32, stage: Stage) -> Rgb {
  layers = noise(vec2(at.x * 0.04, at.y * 0.45 + noise(at * 0.1)))
  stones = pebbles(at, stage) * smoothstep(0.25, 0.7, layers)
  earth = rgb(0.04, 0.03, 0.023) * (0.65 + layers * 0.6 + stones)
  is_grassy = smoothstep(1.1, 0.4, depth) * smoothstep(0, 1, at.y - stage.river)
  earth.mix(turf(at), is_grassy) * mix(0.5, 1.1, smoothstep(0, 90, at.y))
}

// There's one pebble in each cell of a slanted grid, and it's lit from above.
fn pebbles(at: Vec2, stage: Stage) -> F32 {
  grid = vec2(at.x * 0.55 + at.y * 0.3, at.y * 0.75 + at.x * 0.07)
  cell = grid.map(floor)
  (size, shift) = (noise(cell), noise(cell + 50))
  offset = grid - cell - 0.5 - direction(shift * 20) * (0.3 * (1 - size))
  stage.cover((0.12 + size * 0.3 - offset.length()) * 1.5) * (0.3 + shift * 0.7 + offset.y)
}

fn river_surface(x: F32, stage: Stage) -> F32 {
  stage.river + sin(x * 0.9 - stage.time * 2) * 0.1 + sin(x * 2.1 + stage.time * 2.7) * 0.05
}

fn river(at: Vec2, stage: Stage) -> Rgb {
  depth = max(river_surface(at.x, stage) - at.y, 0)
  ripples = noise(vec2(at.x * 0.25 - stage.time * 0.5, at.y * 2.2)).powi(3)
  rgb(0.02, 0.2, 0.36) * (exp(depth / -4) + ripples * 0.6) + rgb(0.7, 0.75, 0.7) * exp(depth / -0.2)
}
