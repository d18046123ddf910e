// The river, and the gravel that fills its valley.
import shading { Rgb, Vec2, direction, exp, floor, mix, noise, rgb, sin, smoothstep, vec2 }
import ../land/strata { cliff_x }
import ../land/terraces { valley_floor }
import ./ground { turf }
import ./stage { Stage, scatter, water_color }

pub fn paint(behind: Rgb, at: Vec2, stage: Stage) -> Rgb {
  in_gravel = valley_floor(at.x, stage.river, stage.stands) - at.y
  behind
    .mix(river(at, stage), stage.cover(river_surface(at.x, stage) - at.y) * 0.92)
    .mix(gravel(at, in_gravel, stage), stage.cover(in_gravel))
}

fn gravel(at: Vec2, depth: F32, stage: Stage) -> Rgb {
  layers = noise(vec2(at.x * 0.04, at.y * 0.45 + noise(at * 0.1)))
  stones = pebbles(at, stage) * smoothstep(0.25, 0.7, layers)
  earth = rgb(0.04, 0.03, 0.023) * (0.65 + layers * 0.6 + stones)
  is_grassy = smoothstep(1.1, 0.4, depth) * smoothstep(0, 1, at.y - stage.river)
  earth.mix(turf(at), is_grassy) * mix(0.5, 1.1, smoothstep(0, 90, at.y))
}

// There's one pebble in each cell of a slanted grid, and it's lit from above.
fn pebbles(at: Vec2, stage: Stage) -> F32 {
  grid = vec2(at.x * 0.55 + at.y * 0.3, at.y * 0.75 + at.x * 0.07)
  cell = grid.map(floor)
  Vec2 { x: size, y: shift } = scatter(cell)
  offset = grid - cell - 0.5 - direction(shift * 20) * (0.3 * (1 - size))
  stage.cover((0.12 + size * 0.3 - offset.length()) * 1.5) * (0.3 + shift * 0.7 + offset.y)
}

fn river_surface(x: F32, stage: Stage) -> F32 {
  stage.river + sin(x * 0.9 - stage.time * 2) * 0.1 + sin(x * 2.1 + stage.time * 2.7) * 0.05
}

// The springs send a plume of their own color out into the river.
fn river(at: Vec2, stage: Stage) -> Rgb {
  depth = max(river_surface(at.x, stage) - at.y, 0)
  ripples = noise(vec2(at.x * 0.25 - stage.time * 0.5, at.y * 2.2)).powi(3)
  swirl = noise(vec2(at.x * 0.3 - stage.time * 1.5, at.y * 0.9))
  plume = smoothstep(8 + swirl * 14, 0, at.x - cliff_x(at.y)) * min(stage.springs.water, 1)
  body = rgb(0.015, 0.13, 0.27).mix(water_color(stage.springs.acidity()) * 0.3, plume)
  body * (0.15 + exp(depth / -4) + ripples * 0.7) + rgb(0.6, 0.55, 0.45) * exp(depth / -0.2)
}
