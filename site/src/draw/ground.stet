// The soil on top of the rock, and the sinkholes in it.
import shading { Rgb, Vec2, exp, noise, rgb, sin, smoothstep, vec2 }
import ../funnels
import ../world { World }
import ./stage { Sinkhole, Stage, mottle, water_color }

pub fn sinkholes_of(world: World) -> [Sinkhole; 8] {
  var sinkholes = [Sinkhole {}; 8]
  for k, funnel in world.funnels[..min(world.funnels.size, 8)] {
    throat = world.cave.network.junctions[funnel.junction]
    sinkholes[k] = Sinkhole {
      throat,
      depth: (world.cave.network.strata.ground_height(throat.x) - throat.y + 0.6) * funnel.openness,
      pond: F32(world.cave.table.heads[funnel.junction]) - 0.6,
    }
  }

  sinkholes
}

// `sunk` is how far the sinkholes have lowered the ground. `from_throat` is the distance to the
// nearest one, and `pond` is the height of the water in that.
pub data Surface { height: F32, sunk: F32, from_throat: F32, pond: F32 }

pub fn Surface.at(x: F32, stage: Stage) -> Surface {
  var sunk: F32 = 0, from_throat = funnels.radius, pond: F32 = -99
  for sinkhole in stage.sinkholes {
    distance = (x - sinkhole.throat.x).abs()
    sunk = max(sunk, sinkhole.depth * smoothstep(funnels.radius, 0, distance).pow(1.5))
    if sinkhole.depth > 0 and distance < from_throat {
      (from_throat, pond) = (distance, sinkhole.pond)
    }
  }

  Surface { height: stage.strata.ground_height(x) - sunk, sunk, from_throat, pond }
}

// Paints the ground over `behind`. It stops `from_cliff` meters further east.
pub fn paint(behind: Rgb, at: Vec2, from_cliff: F32, stage: Stage) -> Rgb {
  surface = Surface.at(at.x, stage)
  depth = surface.height - at.y
  in_funnel = stage.cover(depth + surface.sunk) * smoothstep(0, 0.3, surface.sunk)
  pond_depth = surface.pond - at.y + sin(at.x * 3 + stage.time * 4) * 0.05
  behind
      .mix(turf(at) * (0.06 + 0.3 * exp(max(depth + surface.sunk, 0) / -1.5)), in_funnel)
      .mix(
        water_color(1) * (0.12 + 0.6 * exp(pond_depth.abs() / -0.4)),
        stage.cover(pond_depth) * in_funnel,
      )
      .mix(soil(at, depth), stage.cover(min(depth, from_cliff)))
    + water_color(1) * runoff(at, surface, stage)
}

// Rain trickles down both sides of a sinkhole.
fn runoff(at: Vec2, surface: Surface, stage: Stage) -> F32 {
  film = smoothstep(0.3 + stage.pixel, 0, (at.y - surface.height - 0.1).abs())
  film * smoothstep(0, 3, surface.sunk)
    * (0.15 + noise(vec2(surface.from_throat * 1.5 + stage.time * 5, 0)))
}

fn soil(at: Vec2, depth: F32) -> Rgb {
  earth = rgb(0.018, 0.011, 0.008).mix(rgb(0.05, 0.025, 0.012), smoothstep(0.5, 6, depth))
  (earth * (0.6 + mottle(at * 0.9) * 0.8)).mix(turf(at), smoothstep(0.9, 0.3, depth))
}

pub fn turf(at: Vec2) -> Rgb {
  rgb(0.05, 0.1, 0.022) * (0.7 + noise(at * vec2(0.7, 0.5)) * 0.6)
}
