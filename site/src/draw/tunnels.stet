// The passages that are wide enough to see into. They're drawn into a map of the hollows, which
// keeps the greatest value in each channel, so that they merge wherever they meet.
import shading { Quad, Rgba, Vec2, mix, noise, saturate, smoothstep, sqrt, vec2 }
import ../land/network { Network, is_on_cliff }
import ../land/shape { Shape }
import ../lines { distance_to_line, progress_along }
import ../streams { Stream }
import ../surfaces { Waterline, least_stream }
import ../water/chemistry { full_stream }
import ../world { World }
import ./hollows { Hollow, margin }
import ./stage { wobble }

// A joint that's no more than this many meters wide is only drawn as a crack. Every joint starts
// out narrower, so a tunnel is always the water's work.
const widest_crack = 0.2

// `from` and `to` are the ends of the tube's center line, and the slot's is `slot_lift` above that.
// `is_shaft_rounded` is for a shaft that has grown up against shale. `has_stream` is for
// water that can be seen to run, and is more than a trickle for the passage's size.
pub data Tunnel {
  from: Vec2,
  to: Vec2,
  is_shaft: Bool,
  is_shaft_rounded: Bool,
  radius: F32,
  slot_width: F32,
  slot_depth: F32,
  slot_lift: F32,
  waterline: Waterline,
  stream: F32,
  acidity: F32,
  has_stream: Bool = false,
}

pub fn of(world: World) -> List<Tunnel> {
  var tunnels = List<Tunnel>()
  for k, channel in world.cave.channels.joints {
    if channel.width <= widest_crack { continue }
    waterline = Waterline.new(world.cave, k, world.streams[k].water)
    var tunnel = Tunnel.new(world.cave.network, k, channel.shape, waterline, world.streams[k])
    water = (F64(tunnel.stream) * F64(full_stream)).to_int_clamped()
    tunnel.has_stream =
      tunnel.stream >= least_stream and not world.cave.rock.passages[k].is_abandoned(water)
    tunnels.push(tunnel)
  }

  tunnels
}

fn Tunnel.new(
  network: Network,
  k: Size,
  shape: Shape,
  waterline: Waterline,
  stream: Stream,
) -> Tunnel {
  joint = network.joints[k]
  lift = vec2(0, F32(shape.center))

  // A mouth runs on a little, to get through the cliff's ledges.
  overrun = vec2(if is_on_cliff(joint.b) { 2 } else { 0 }, 0)
  Tunnel {
    from: network.junctions[joint.a] + lift,
    to: network.junctions[joint.b] + lift + overrun,
    is_shaft: joint.course == :across,
    is_shaft_rounded: shape.slot_center != 0.0,
    radius: F32(shape.radius),
    slot_width: F32(shape.slot_width),
    slot_depth: F32(shape.slot_depth),
    slot_lift: F32(shape.slot_center - shape.center),
    waterline,
    stream: stream.water,
    acidity: stream.acidity(),
  }
}

pub fn Tunnel.quad(self) -> Quad {
  half_depth = vec2(0, if @is_shaft { 0 } else { @slot_depth / 2 })
  reach = @radius * 1.2 + @slot_depth / 2 + @slot_width / 2 + @slot_lift.abs() + margin + 0.5
  Quad.stroke(@from - half_depth, @to - half_depth, reach)
}

pub fn Tunnel.map_at(self, at: Vec2) -> Rgba {
  ragged = at + wobble(at)
  off_center = distance_to_line(ragged, @from, @to)
  radius = @radius * (0.82 + noise(at * 0.22) * 0.36)
  in_slot = @inside_slot(ragged)
  inside = max(radius - off_center, in_slot)

  // A tube's far wall is round. A slot's is close and flat, with ledges or flutes.
  ribs = noise(ragged * if @is_shaft { vec2(2.2, 0.2) } else { vec2(0.15, 1.7) })
  slot_recess = min(sqrt(max(in_slot, 0)), @slot_width * (0.3 + ribs * 0.3))
  recess = max(sqrt(max(radius * radius - off_center * off_center, 0)), slot_recess)

  // With no water, it's as far from any as the map can say.
  surface = @waterline.height_at(progress_along(at, @from, @to), @past_ends(at))
  underwater = if surface is some(height) { min(height - at.y, inside * 2 + 0.5) } else { -margin }
  acidity = @acidity * smoothstep(0, 0.15, @stream) * saturate(underwater + 1)
  Hollow { inside, recess, underwater, acidity }.to_texel()
}

// How far a place is beyond the ends of a passage that runs along the beds.
fn Tunnel.past_ends(self, at: Vec2) -> F32 {
  if @is_shaft { 0 } else { max(max(@from.x - at.x, at.x - @to.x), 0) }
}

fn Tunnel.inside_slot(self, at: Vec2) -> F32 {
  lowered = at - vec2(0, @slot_lift)
  if @is_shaft { @inside_shaft(lowered) } else { @inside_canyon(lowered) }
}

// A canyon is what a thin line would sweep out as it sank from the slot's start to the floor.
fn Tunnel.inside_canyon(self, at: Vec2) -> F32 {
  roof = mix(@from.y, @to.y, saturate((at.x - @from.x) / (@to.x - @from.x)))
  sweep = @slot_lift + @radius + @slot_depth - @slot_width / 2
  raised = at + vec2(0, (roof - at.y).clamp(0, max(sweep, 0)))
  @slot_width / 2 - distance_to_line(raised, @from, @to) - smoothstep(0.1, 0, @slot_width) * margin
}

// A shaft has square shoulders, unless shale is in their way.
fn Tunnel.inside_shaft(self, at: Vec2) -> F32 {
  rounding = if @is_shaft_rounded { @slot_depth } else { @slot_width }
  down = (@to - @from).normalize_or_zero()
  from_middle = at - @from.mix(@to, 0.5)
  half_size = vec2(@slot_depth - rounding, (@to - @from).length()) / 2
  outside = vec2(from_middle.cross(down), from_middle.dot(down)).abs() - half_size
  rounding / 2 - outside.max(Vec2.zero()).length() - min(max(outside.x, outside.y), 0)
}
