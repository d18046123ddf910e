// The cut face of the rock: limestone beds, shale lenses, and the basement under them.
import math { tau }
import shading { Rgb, Vec2, floor, fract, ln, mix, noise, rgb, smoothstep, vec2 }
import ../land/strata { bed_thickness, cliff_x }
import ./stage { Stage, mottle, scatter, wobble }

// A place in the rock. `flat` is where it was before the folding, and `rise` is how far up its bed
// it is, from 0 to 1.
pub data Spot { flat: Vec2, bed: F32, rise: F32 }

pub fn Spot.new(at: Vec2, stage: Stage) -> Spot {
  ragged = at + wobble(at)
  height = stage.strata.flat_height(ragged)
  nearest = floor(height / bed_thickness + 0.5)
  bed = if height < stage.strata.flat_plane(nearest) { nearest - 1 } else { nearest }
  (bottom, top) = (stage.strata.flat_plane(bed), stage.strata.flat_plane(bed + 1))
  Spot { flat: vec2(ragged.x, height), bed, rise: (height - bottom) / (top - bottom) }
}

// How far into the rock this is from the cliff. Some beds stand out from it more than others.
pub fn Spot.behind_cliff(self, at: Vec2) -> F32 {
  ledge = noise(vec2(@bed * 5, 9)) * 0.7 + 0.5 - (@rise * 2 - 1).powi(4) * 0.6
  cliff_x(at.y) + ledge - @flat.x
}

// How far inside a lens of shale this is, in meters. A lens pinches out at its ends.
pub fn Spot.inside_shale(self, stage: Stage) -> F32 {
  var inside: F32 = -1
  for lens in stage.strata.lenses {
    if F32(lens.bed) != @bed { continue }
    from_end = min(@flat.x - lens.from, lens.to - @flat.x)
    inside = min(from_end, (min(from_end / 5, 1) * 0.5 - (@rise - 0.5).abs()) * bed_thickness)
  }

  inside
}

pub fn Spot.color(self, stage: Stage) -> Rgb {
  if @bed < 0 { return @basement() }
  @limestone(stage).mix(@shale(stage), stage.cover(@inside_shale(stage)))
}

// Runs of beds are buff or gray, and each has its own shade and fine layers.
fn Spot.limestone(self, stage: Stage) -> Rgb {
  grain = stage.strata.grain
  hue = smoothstep(0.2, 0.8, noise(vec2(@bed * 0.55, grain)))
  shade = mix(0.66, 1.28, noise(vec2(@bed * 3, grain + 5))) * mix(0.82, 1.1, @rise)
  layers = noise(@flat * vec2(0.12, 2.6)) - 0.5
  stains = mottle(@flat * vec2(0.12, 0.3)) - 0.5
  grit =
    (noise(@flat * 3.5) - 0.5) * stage.detail(0.5) + (noise(@flat * 13) - 0.5) * stage.detail(0.12)
  rgb(0.22, 0.145, 0.075).mix(rgb(0.15, 0.115, 0.085), hue)
    * (shade * (1 + layers * 0.22 + stains * 0.5 + grit * 0.2 + @fossil(stage)))
}

// Here and there, the cut runs through the coiled shell of an ammonite.
fn Spot.fossil(self, stage: Stage) -> F32 {
  cell = vec2(floor(@flat.x / 4), @bed)
  luck = scatter(cell + 7)
  if luck.x > 0.09 { return 0 }
  offset = vec2(@flat.x - cell.x * 4 - 2, (@rise - 0.5) * bed_thickness) / (0.45 + luck.y * 0.45)
  turn = offset.y.atan2(offset.x) / F32(tau) + luck.y
  whorl = ln(offset.length() + 0.01) * 1.6 - turn
  shell = smoothstep(0.7, 0.9, fract(whorl)) + smoothstep(0.3, 0.1, fract(turn * 18)) * 0.5
  if floor(whorl) + turn < -0.5 { (shell * 0.7 - 0.1) * stage.detail(0.35) } else { 0 }
}

fn Spot.shale(self, stage: Stage) -> Rgb {
  leaves =
    (noise(@flat * vec2(0.25, 3)) - 0.5) + (noise(@flat * vec2(0.7, 11)) - 0.5) * stage.detail(0.15)
  rgb(0.07, 0.034, 0.028) * (1 + leaves * 0.9)
}

fn Spot.basement(self) -> Rgb {
  bands = mottle(vec2(@flat.x * 0.3 + @flat.y * 0.45, @flat.y * 0.05 - @flat.x * 0.02))
  rgb(0.06, 0.032, 0.032) * ((0.4 + bands) * mix(0.4, 1, smoothstep(-18, 0, @flat.y)))
}
