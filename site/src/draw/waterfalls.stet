// Water that falls down a shaft, or from a spring that the river has left behind.
import shading { Quad, Rgba, Vec2, noise, saturate, smoothstep, sqrt, vec2 }
import ../land/network { is_on_cliff }
import ../land/strata { cliff_x }
import ../surfaces { least_stream }
import ../world { World }
import ./stage { Stage, water_color, wobble }

// Water needs a joint this many meters wide to be seen falling. In a narrower one, the crack's glow
// shows it.
const least_width = 0.3

pub data Waterfall { top: Vec2, foot: Vec2, stream: F32, acidity: F32 }

pub fn of(world: World) -> List<Waterfall> {
  var falls = List<Waterfall>()
  for k, joint in world.cave.network.joints {
    stream = world.streams[k]
    if stream.water < least_stream * 3 or world.cave.channels.joints[k].width < least_width {
      continue
    }

    (top, foot) = if is_on_cliff(joint.b) {
      river = F32(world.cave.boundary.river)
      (surface_at(world, joint.b) + vec2(0.8, 0), vec2(cliff_x(river) + 4, river))
    } else if joint.course == :across {
      (surface_at(world, joint.a), surface_at(world, joint.b))
    } else {
      continue
    }

    if top.y > foot.y + 0.5 {
      falls.push(Waterfall { top, foot, stream: stream.water, acidity: stream.acidity() })
    }
  }

  falls
}

fn surface_at(world: World, junction: Size) -> Vec2 {
  vec2(world.cave.network.junctions[junction].x, F32(world.cave.table.heads[junction]) + 0.2)
}

pub fn Waterfall.quad(self) -> Quad {
  half = (@foot - @top).abs() / 2
  Quad { center: @top.mix(@foot, 0.5), across: vec2(half.x + 2.5, 0), down: vec2(0, half.y) }
}

// It arcs out as it leaves its lip, and spreads into streaks as it falls.
pub fn Waterfall.color_at(self, at: Vec2, stage: Stage) -> Rgba {
  fallen = max(@top.y - at.y, 0)
  progress = saturate(fallen / (@top.y - @foot.y))
  off_center = at.x + wobble(at).x * 0.6 - @top.x - (@foot.x - @top.x) * progress.pow(0.7)
  half_width = sqrt(@stream) * (0.3 + min(fallen, 20) * 0.03) + stage.pixel * 0.5
  streaks = noise(vec2(off_center * 4, at.y * 0.7 + stage.time * 6))
  foam = water_color(@acidity) * 0.6 + streaks.powi(3) * 0.5
  foam.with_alpha(
    smoothstep(half_width, half_width * 0.3, off_center.abs()) * (0.35 + streaks * 0.6)
  )
}
