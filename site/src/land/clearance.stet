// How near each joint is to rock that won't dissolve. Beds are folded and joints are straight, so
// this is measured against the shale's real outline.
import shading { Vec2, mix, vec2 }
import ./strata { Lens, Strata }

// No part of a passage is further than this from its own center line, in meters.
pub const largest_radius = 2.2

const unlimited = 99.0

// Outlines and joints are tried at points about this far apart, in meters, and the margin covers
// what lies between those.
const spacing: F32 = 0.25
const margin = 0.02

// No passage can get through this many beds, however thin they are.
const beds_out_of_reach = 4

// How far a passage may reach from its joint, in meters. `below` or `above` is a little under 0
// where the joint lies right against shale, since a round tube has to stand off from a sloping bed.
pub data Clearance { below: F64 = unlimited, above: F64 = unlimited, beside: F64 = unlimited }
  where -1.0 <= below <= unlimited
    and -1.0 <= above <= unlimited
    and 0.0 <= beside <= unlimited
    and below + above >= 2.0 * largest_radius

// A lens, with points along its top and its underside.
data Outline { lens: Lens, top: List<Vec2>, underside: List<Vec2> }

// All the insoluble rock.
pub type Shale { outlines: List<Outline> }

pub fn Shale.new(layers: Strata) -> Shale {
  var outlines = layers.lenses.map(lens => Outline.new(lens, layers))

  // The basement counts as a lens that's wider than the slice.
  outlines.push(Outline.new(Lens { bed: -1, from: -20, to: 220 }, layers))
  Shale { outlines }
}

fn Outline.new(lens: Lens, layers: Strata) -> Outline {
  xs = points_between(vec2(lens.from, 0), vec2(lens.to, 0)).map(point => point.x)
  Outline {
    lens,
    top: xs.map(x => vec2(x, layers.plane_height(F32(lens.bed + 1), x))),
    underside: xs.map(x => vec2(x, layers.plane_height(F32(lens.bed), x))),
  }
}

fn points_between(from: Vec2, to: Vec2) -> List<Vec2> {
  gaps = ((to - from).length() / spacing).ceil().to_int_clamped(1, 10_000)
  List.filled_by(gaps + 1, k => from.mix(to, F32(k) / F32(gaps)))
}

// The clearance of a joint from `a` to `b`, whose ends are on these two planes or both on one.
pub fn Shale.clearance(self, a: Vec2, b: Vec2, lower_plane: Int, upper_plane: Int) -> Clearance {
  var below = unlimited, above = unlimited, beside = unlimited
  for outline in @outlines {
    (lens, bed) = (outline.lens, Int(outline.lens.bed))
    gap = F64(max(lens.from - max(a.x, b.x), min(a.x, b.x) - lens.to)) - margin
    beds_between = max(lower_plane - bed - 1, bed - upper_plane)
    if gap > largest_radius or beds_between >= beds_out_of_reach { continue }

    if bed < lower_plane {
      below = min(below, room_toward(outline.top, a, b, -1.0))
    } else if bed >= upper_plane {
      above = min(above, room_toward(outline.underside, a, b, 1.0))
    } else {
      beside = min(beside, max(gap, 0.0))
    }
  }

  Clearance { below, above, beside }
}

// Moves the largest tube up or down until it meets `edge`, and returns how far its leading side has
// then got from the joint. Anything narrower that reaches no further is clear of the edge too.
fn room_toward(edge: [Vec2], a: Vec2, b: Vec2, direction: F64) -> F64 {
  (radius, centers) = (largest_radius + margin, points_between(a, b))
  var room = unlimited
  for point in edge {
    if F64(max(point.x - max(a.x, b.x), min(a.x, b.x) - point.x)) >= radius { continue }
    for center in centers {
      rise_squared = radius * radius - F64(point.x - center.x).powi(2)
      if rise_squared <= 0.0 { continue }
      room = min(room, F64(point.y - center.y) * direction - rise_squared.sqrt() + largest_radius)
    }
  }

  room
}
