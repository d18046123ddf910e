// The passages that are wide enough to see into. They're drawn into a map of the hollows, which
// keeps the greatest value in each channel, so that they merge wherever they meet.
import shading { Quad, Rgba, Vec2, mix, noise, saturate, smoothstep, sqrt, vec2 }
import ../land/network { is_on_cliff }
import ../lines { distance_to_line, progress_along }
import ../surfaces { Levels }
import ../world { World }
import ./hollows { Hollow, margin }
import ./stage { wobble }

// `from` and `to` are the ends of the tube's center line.
pub data Tunnel {
  from: Vec2,
  to: Vec2,
  is_shaft: Bool,
  radius: F32,
  slot_width: F32,
  slot_depth: F32,
  levels: Levels,
  stream: F32,
  acidity: F32,
}

pub fn of(world: World) -> List<Tunnel> {
  var tunnels = List<Tunnel>()
  for k, channel in world.cave.channels.joints {
    if channel.width > 0.2 { tunnels.push(Tunnel.new(world, k)) }
  }

  tunnels
}

fn Tunnel.new(world: World, k: Size) -> Tunnel {
  (joint, shape) = (world.cave.network.joints[k], world.cave.channels.joints[k].shape)
  lift = vec2(0, F32(shape.center))

  // A mouth runs on a little, to get through the cliff's ledges.
  overrun = vec2(if is_on_cliff(joint.b) { 2 } else { 0 }, 0)
  Tunnel {
    from: world.cave.network.junctions[joint.a] + lift,
    to: world.cave.network.junctions[joint.b] + lift + overrun,
    is_shaft: joint.course == :across,
    radius: F32(shape.radius),
    slot_width: F32(shape.slot_width),
    slot_depth: F32(shape.slot_depth),
    levels: surfaces.levels(world.cave, k, world.streams[k].water),
    stream: world.streams[k].water,
    acidity: world.streams[k].acidity(),
  }
}

pub fn Tunnel.quad(self) -> Quad {
  half_depth = vec2(0, if @is_shaft { 0 } else { @slot_depth / 2 })
  reach = @radius * 1.2 + @slot_depth / 2 + @slot_width / 2 + margin + 0.5
  Quad.stroke(@from - half_depth, @to - half_depth, reach)
}

pub fn Tunnel.map_at(self, at: Vec2) -> Rgba {
  ragged = at + wobble(at)
  off_center = distance_to_line(ragged, @from, @to)
  radius = @radius * (0.82 + noise(at * 0.22) * 0.36)
  in_slot = if @is_shaft { @inside_shaft(ragged) } else { @inside_canyon(ragged) }
  inside = max(radius - off_center, in_slot)

  // A tube's far wall is round. A slot's is close and flat, with ledges or flutes.
  ribs = noise(ragged * if @is_shaft { vec2(2.2, 0.2) } else { vec2(0.15, 1.7) })
  slot_recess = min(sqrt(max(in_slot, 0)), @slot_width * (0.3 + ribs * 0.3))
  recess = max(sqrt(max(radius * radius - off_center * off_center, 0)), slot_recess)

  underwater = min(@water_level(at) - at.y, inside * 2 + 0.5)
  acidity = @acidity * smoothstep(0, 0.15, @stream) * saturate(underwater + 1)
  Hollow { inside, recess, underwater, acidity }.to_texel()
}

// A tube's round ends reach into its neighbors. Its stream spills away there, but a pool doesn't.
fn Tunnel.water_level(self, at: Vec2) -> F32 {
  past_ends = max(max(@from.x - at.x, at.x - @to.x), 0)
  max(mix(@levels.ends.x, @levels.ends.y, progress_along(at, @from, @to)) - past_ends, @levels.pool)
}

// A canyon is what a thin line would sweep out as it sank from the tube's center to the floor.
fn Tunnel.inside_canyon(self, at: Vec2) -> F32 {
  roof = mix(@from.y, @to.y, saturate((at.x - @from.x) / (@to.x - @from.x)))
  sweep = @radius + @slot_depth - @slot_width / 2
  raised = at + vec2(0, (roof - at.y).clamp(0, max(sweep, 0)))
  @slot_width / 2 - distance_to_line(raised, @from, @to) - smoothstep(0.1, 0, @slot_width) * margin
}

// A shaft has square shoulders.
fn Tunnel.inside_shaft(self, at: Vec2) -> F32 {
  down = (@to - @from).normalize_or_zero()
  from_middle = at - @from.mix(@to, 0.5)
  half_size = vec2(@slot_depth - @slot_width, (@to - @from).length()) / 2
  outside = vec2(from_middle.cross(down), from_middle.dot(down)).abs() - half_size
  @slot_width / 2 - outside.max(Vec2.zero()).length() - min(max(outside.x, outside.y), 0)
}
