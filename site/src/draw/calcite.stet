// The stalactites and stalagmites. Each pair has its own place along its passage, and a shader
// finds the roof and the floor there, since those are ragged and passages run into each other.
import graphics { Texture }
import shading {
  Quad, Rgb, Rgba, Vec2, Vec3, gray, mix, noise, rgb, saturate, smoothstep, sqrt, vec2, vec3,
}
import ../cave { Cave }
import ../dripstone { stalagmite_share, thickness }
import ../land/strata { cliff_x }
import ../world { World }
import ./atlas { Sounding }
import ./bedrock { Spot }
import ./hollows { Hollow }
import ./lamplight
import ./landscape
import ./stage { Stage, scatter }

const pairs_per_meter = 2.2
const pale = rgb(0.9, 0.84, 0.72)

// The search for a roof or a floor starts this far inside it, and one that it finds too far away
// belongs to another passage. Both are in meters.
const inset = 0.6
const longest_search: F32 = 1.5

// A stalactite or a stalagmite. `near` is in the passage, just under or over its root, and
// `outward` is 1 for a roof and -1 for a floor.
pub data Spike { near: Vec2, outward: F32, length: F32, thickness: F32 }

pub fn of(world: World) -> List<Spike> {
  var spikes = List<Spike>()
  for k, longest in world.logbook.stalactites {
    if longest > 0 { hang(edit spikes, world.cave, k, dripstone.meters(longest)) }
  }

  spikes
}

// Only the joint decides where each pair is, and how it compares with the longest.
fn hang(edit spikes: List<Spike>, cave: Cave, k: Size, longest: F64) {
  (joint, form) = (cave.network.joints[k], cave.channels.joints[k].shape)
  (from, to) = (cave.network.junctions[joint.a], cave.network.junctions[joint.b])
  within = min(inset, form.height() / 2.0)
  for n in 0..(joint.length * pairs_per_meter).ceil().to_int_clamped() {
    luck = scatter(vec2(F32(k), F32(n)))
    at = from.mix(to, luck.x)
    roof = at + vec2(0, F32(form.floor() + form.height() - within))

    // A mouth's roof ends before its joint does.
    if roof.x > cliff_x(roof.y) - 0.8 { continue }
    length = longest * if n == 0 { 1.0 } else { 0.12 + F64(luck.y * luck.y) * 0.7 }
    width = F32(thickness(length))
    spikes.push(Spike { near: roof, outward: 1, length: F32(length), thickness: width })
    spikes.push(Spike {
      near: at + vec2(0, F32(form.floor() + within)),
      outward: -1,
      length: F32(length * stalagmite_share),
      thickness: width,
    })
  }
}

// Where it meets the rock. It has no place if another passage has taken that rock away, or has
// opened the way down to a stream.
fn Spike.root(self, sound: fn(Vec2) -> Sounding) -> Vec2? {
  var at = @near
  for _ in 0..10 { at.y += sound(at).inside * @outward * 0.8 }
  if sound(at).inside.abs() > 0.05 or (at.y - @near.y).abs() > longest_search { return none }

  // This follows a drip, which can't fall further than the slice is high.
  for k in 0..500 {
    below = sound(at - vec2(0, @outward * 0.15 + F32(k) * 0.25))
    if below.in_streamway > 0 { return none }
    if below.inside < 0 { break }
  }

  at
}

// The root goes on this far into the rock, so that it leaves no gap on a slope.
fn Spike.buried(self) -> F32 { @thickness * 0.3 + 0.02 }

fn Spike.half_width(self, stage: Stage) -> F32 { @thickness + stage.pixel }

// The quad runs down from the buried end to the tip, whichever way up that is.
pub fn Spike.quad(self, walls: Texture, stage: Stage) -> Quad {
  root = @root(at => Sounding.at(at, walls)) else return Quad.square(@near, 0)
  Quad {
    center: root + vec2(0, (@buried() - @length) / 2 * @outward),
    across: vec2(@half_width(stage), 0),
    down: vec2(0, (@buried() + @length) / -2 * @outward),
  }
}

// The color is premultiplied. A soft shadow sets it off from the wall, however brightly that's lit.
pub fn Spike.color_at(self, at: Vec2, uv: Vec2, hollows: Texture, stage: Stage) -> Rgba {
  off_center = (uv.x * 2 - 1) * @half_width(stage)
  to_tip = saturate((1 - uv.y) * (@buried() + @length) / @length)

  // A stalactite tapers to a point, and a stalagmite is blunt. Both have rings.
  taper = if @outward > 0 { sqrt(to_tip) * (0.5 + 0.5 * to_tip.powi(3)) } else { sqrt(to_tip) }
  rings = mix(0.85, 1.15, noise(vec2(@near.x * 9, at.y * 7)))
  radius = @thickness / 2 * taper * rings
  body = stage.cover(radius - off_center) + stage.cover(radius + off_center) - 1
  shadow = smoothstep(@thickness * 0.4, 0, off_center.abs() - radius) * smoothstep(0, 0.15, to_tip)
    * stage.detail(@thickness) * 0.7

  hollow = Hollow.at(at, hollows, stage)
  in_air = landscape.opening(Spot.new(at, stage), hollow, stage) * stage.cover(-hollow.underwater)
  side = (off_center / (radius + stage.pixel)).clamp(-1, 1)
  color = pale * light_on(at, vec3(side, 0, 1.1 - side * side).normalize_or_zero(), hollows, stage)
    * rings
  (color * body).with_alpha(max(body, shadow)) * in_air
}

// Calcite is wet and glassy, so the lamp looks whiter on it than on the rock.
fn light_on(at: Vec2, normal: Vec3, hollows: Texture, stage: Stage) -> Rgb {
  lamp = lamplight.light_at(at, hollows, stage)
  gloom = rgb(0.04, 0.038, 0.045) * (0.4 + saturate(normal.z - normal.x) * 0.6)
  gloom
    + lamp.mix(gray(lamp.r), 0.5) * (0.3 + lamplight.facing(Vec3.of(at, 0), normal, stage) * 1.8)
}
