// What a caver would note down about the place where the lamp is.
import shading { Vec2, vec2 }
import ./cave { Cave }
import ./land/network { Joint }
import ./land/shape { Shape, passable_width }
import ./lines { distance_to_line }
import ./logbook { Logbook, Opening }
import ./surfaces
import ./water/chemistry { full_stream }

// The lamp finds a passage whose wall is within this many meters.
const reach: F32 = 2.5

// It passes over a joint that's narrower than this. That's a little more than draw/tunnels.stet
// needs, so whatever the notebook describes is drawn open.
const least_width = 0.25

pub table Kind | title: Str | origin: Str {
  fissure      | "Fissure"  | "A crack that water has begun to open."
  tube         | "Tube"     | "Dissolved all round, while it was full of water."
  canyon       | "Canyon"   | "Cut downward, by a stream with air above it."
  keyhole      | "Keyhole"  | "A tube that drained, and then had a canyon cut into its floor."
  shaft        | "Shaft"    | "Fluted by water falling down a joint."
}

// `stream` is a fraction of one sinkhole's rain, and `water_depth` is measured from the floor.
// `longest_stalactite` is in millimeters.
pub data Survey {
  kind: Kind,
  shape: Shape,
  stream: F64,
  water_depth: F64,
  opening: Opening?,
  abandoned_since: Int?,
  longest_stalactite: Size = 0,
}

pub fn Survey.near(place: Vec2, cave: Cave, logbook: Logbook) -> Survey? {
  k = try nearest_passage(place, cave)
  (joint, form) = (cave.network.joints[k], cave.channels.joints[k].shape)
  stream = F64(logbook.water[k]) / F64(full_stream)
  Survey {
    kind: kind_of(joint, form),
    shape: form,
    stream,
    water_depth: surfaces.depth_in_section(cave, k, F32(stream), lamp: place),
    opening: logbook.openings[k],
    abandoned_since: logbook.abandoned_since[k],
    longest_stalactite: logbook.stalactites[k],
  }
}

fn kind_of(joint: Joint, form: Shape) -> Kind {
  (has_tube, has_slot) = (form.radius * 2.0 >= passable_width, form.slot_depth >= passable_width)
  if has_slot and joint.course == :across and form.slot_depth > form.radius * 2.0 { return :shaft }
  if has_slot and joint.course == :along {
    return if has_tube { :keyhole } else { :canyon }
  }

  if has_tube { :tube } else { :fissure }
}

fn nearest_passage(place: Vec2, cave: Cave) -> Size? {
  var nearest: Size? = none, least_gap = reach
  for k, channel in cave.channels.joints {
    if channel.width < least_width { continue }
    gap = gap_to(place, cave, k)
    if gap < least_gap { (nearest, least_gap) = (k, gap) }
  }

  nearest
}

// Roughly how far outside a passage a place is, which is negative inside it.
fn gap_to(place: Vec2, cave: Cave, k: Size) -> F32 {
  (joint, form) = (cave.network.joints[k], cave.channels.joints[k].shape)
  lift = vec2(
    0,
    if joint.course == :along { F32(form.floor() + form.height() / 2.0) } else { F32(form.center) },
  )
  (from, to) = (cave.network.junctions[joint.a] + lift, cave.network.junctions[joint.b] + lift)
  distance_to_line(place, from, to) - F32(form.height() / 2.0)
}

pub fn Survey.size(self) -> Text {
  (across, deep) = (meters(@shape.radius * 2.0), meters(@shape.slot_depth))
  match @kind {
    :fissure => "{meters(max(@shape.radius * 2.0, @shape.slot_width))} wide"
    :tube => "{across} across"
    :canyon => "{meters(@shape.slot_width)} wide, {deep} deep"
    :keyhole => "{across} across, with a slot {deep} deep"
    :shaft => "{deep} across"
  }
}

fn meters(length: F64) -> Text { "{length.to_fixed(1)} m" }

pub fn Survey.condition(self) -> Text {
  if @abandoned_since is not none { return "Abandoned, so it keeps its shape." }
  carrying = "{max(@stream * 100.0, 1.0).to_fixed(0)}% of a sinkhole’s rain"
  if @water_depth >= @shape.height() {
    "Flooded, with {carrying}."
  } else {
    "A stream of {carrying}."
  }
}

// Those under 10 cm aren't worth a note.
pub fn Survey.stalactites(self) -> Text? {
  if @longest_stalactite < 100 { return none }
  tenths = (@longest_stalactite + 50) / 100
  "Stalactites up to {tenths / 10}.{tenths % 10} m long"
}

pub fn Survey.dates(self) -> List<Text> {
  var lines = List<Text>()
  if @opening is some(opening) {
    river = opening.river.round().to_fixed(0)
    lines.push("Opened in year {opening.year.with_commas()}, with the river at {river} m")
  }

  if @abandoned_since is some(year) { lines.push("Abandoned since year {year.with_commas()}") }
  lines
}
