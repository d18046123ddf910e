// The maze of hairline cracks: joints, and the junctions where they meet.
import random { Rng }
import shading { Vec2, mix, vec2 }
import ./clearance { Clearance, Shale }
import ./strata { Strata, bed_count, cliff_x }

pub const column_count = 72
pub const junction_count = column_count * (bed_count + 1)
pub const west_edge: F32 = -8

// A joint either parts two beds, or cuts across one.
pub type Course = along | across

// `opening` is the crack's first width in meters.
pub data Joint {
  a: Size,
  b: Size,
  course: Course,
  length: F64,
  opening: F64,
  is_in_shale: Bool = false,
  clearance: Clearance = Clearance {},
} where 0.5 <= length <= 8.0

pub fn Joint.other_end(self, junction: Size) -> Size {
  if junction == @a { @b } else { @a }
}

pub spec fn Joint.joins(self, one: Int, other: Int) -> Bool {
  (@a == one and @b == other) or (@b == one and @a == other)
}

// `joints_at` lists the joints that meet at each junction.
pub type Network {
  pub readonly strata: Strata,
  pub readonly junctions: List<Vec2>,
  pub readonly joints: List<Joint>,
  pub readonly joints_at: List<List<Size>>,
}
  claim @junctions.size == junction_count and lists_joints(@joints_at, @joints)
  // These are what keep the maze in one piece.
  claim every plane in 0..bed_count { is_parted(@joints, plane) }
  claim every bed in 0..bed_count { is_cracked(@joints, bed) }
  claim is_weathered(@joints)

spec fn lists_joints(joints_at: [List<Size>], joints: [Joint]) -> Bool {
  joints_at.size == junction_count
    and every k, joint in joints {
      joint.a < junction_count
        and joint.b < junction_count
        and joints_at[joint.a].has(k)
        and joints_at[joint.b].has(k)
    }
    and every junction, meeting in joints_at {
      every k in meeting {
        k < joints.size and (joints[k].a == junction or joints[k].b == junction)
      }
    }
}

spec fn has_joint(joints: [Joint], a: Int, b: Int) -> Bool {
  any joint in joints { joint.a == a and joint.b == b }
}

// Whether joints run the whole way along a plane.
spec fn is_parted(joints: [Joint], plane: Int) -> Bool {
  every b in plane * column_count + 1..(plane + 1) * column_count { has_joint(joints, b - 1, b) }
}

// Whether some joint crosses a bed.
spec fn is_cracked(joints: [Joint], bed: Int) -> Bool {
  any joint in joints {
    joint.b / column_count == bed and joint.a == joint.b + column_count
  }
}

// Whether a joint leads down from every junction that's under the soil.
spec fn is_weathered(joints: [Joint]) -> Bool {
  every a in bed_count * column_count..junction_count - 1 { has_joint(joints, a, a - column_count) }
}

pub fn junction_at(column: Int, plane: Int) -> Size { plane * column_count + column }

// The last column of junctions lies on the cliff, where water can get out.
pub fn is_on_cliff(junction: Size) -> Bool { junction % column_count == column_count - 1 }

// The two highest junctions on the cliff, which are far above any river.
pub fn is_on_brow(junction: Size) -> Bool {
  is_on_cliff(junction) and junction / column_count >= bed_count - 1
}

// Whatever reaches the brow of the cliff, and spreads along every joint, reaches every junction.
pub proof fn is_in_one_piece(network: Network, is_reached: [Bool]) {
  require is_reached.size == junction_count
  require every junction in 0..junction_count {
    if is_on_brow(junction) { is_reached[junction] }
  }

  require every joint in network.joints { is_reached[joint.a] == is_reached[joint.b] }
  claim every reached in is_reached { reached }

  reaches_down(network, is_reached, 0)
}

proof fn reaches_down(network: Network, is_reached: [Bool], plane: Int) {
  require is_reached.size == junction_count and 0 <= plane < bed_count
  require is_reached[junction_count - 1 - column_count]
  require every joint in network.joints { is_reached[joint.a] == is_reached[joint.b] }
  claim every junction in plane * column_count..bed_count * column_count { is_reached[junction] }
  decreases bed_count - plane

  reaches_along(network, is_reached, plane, column_count - 1)
  if plane < bed_count - 1 {
    reaches_down(network, is_reached, plane + 1)

    // A crack leads down from the plane above, and this plane's own joints do the rest.
    prove is_cracked(network.joints, plane)
  }
}

proof fn reaches_along(network: Network, is_reached: [Bool], plane: Int, column: Int) {
  require is_reached.size == junction_count
    and 0 <= plane < bed_count
    and 0 <= column < column_count
  require every joint in network.joints { is_reached[joint.a] == is_reached[joint.b] }
  claim every junction in plane * column_count..=plane * column_count + column {
    is_reached[junction] == is_reached[plane * column_count]
  }

  if column > 0 {
    reaches_along(network, is_reached, plane, column - 1)
    prove is_parted(network.joints, plane)
  }
}

// The rock before it has any joints.
data Block { strata: Strata, shale: Shale, junctions: List<Vec2> }

pub fn Network.new(seed: u16) -> Network {
  var rng = random.new(seed), joints = List<Joint>()
  layers = Strata.new(seed)
  block = Block {
    strata: layers,
    shale: Shale.new(layers),
    junctions: place_junctions(layers, edit rng),
  }

  for plane in 0..bed_count { block.part_beds(plane, edit joints, edit rng) }

  block.crack_beds(edit joints, edit rng)
  Network { strata: layers, junctions: block.junctions, joints_at: list_joints(joints), joints }
}

fn list_joints(joints: [Joint]) -> List<List<Size>> {
  claim lists_joints(result, joints)

  var joints_at = List<List<Size>>.filled(junction_count, [])
  for k, joint in joints {
    joints_at[joint.a].push(k)
    joints_at[joint.b].push(k)
  }

  joints_at
}

fn place_junctions(layers: Strata, edit rng: Rng) -> List<Vec2> {
  claim result.size == junction_count

  var junctions = List<Vec2>()
  for plane in 0..=bed_count {
    east_edge = cliff_x(layers.plane_height(F32(plane), 205))
    for column in 0..column_count {
      stray = if column == column_count - 1 { 0.0 } else { (rng.float() - 0.5) * 0.55 }
      x = mix(west_edge, east_edge, F32((F64(column) + stray) / F64(column_count - 1)))
      junctions.push(vec2(x, layers.plane_height(F32(plane), x)))
    }
  }

  junctions
}

// Cracks differ only a little at first, but water makes much of a small lead.
fn vary(opening: F64, spread: F64, edit rng: Rng) -> F64 {
  opening * (rng.normal().clamp(-2.5, 2.5) * spread).exp()
}

fn Block.part_beds(self, plane: Int, edit joints: List<Joint>, edit rng: Rng) {
  claim every joint in old joints { has_joint(joints, joint.a, joint.b) }
  claim is_parted(joints, plane)

  typical = vary(0.04, 0.14, edit rng)
  for column in 1..column_count {
    (a, b) = (junction_at(column - 1, plane), junction_at(column, plane))
    joints.push(Joint {
      a,
      b,
      course: :along,
      length: @distance(a, b),
      opening: vary(typical, 0.35, edit rng),
      clearance: @shale.clearance(@junctions[a], @junctions[b], plane, plane),
    })
  }
}

// A crack tends to carry on through the next bed, which is what later makes shafts. The top bed is
// weathered open everywhere, so a sinkhole can open anywhere, and every bed has at least one crack.
fn Block.crack_beds(self, edit joints: List<Joint>, edit rng: Rng) {
  claim every joint in old joints { has_joint(joints, joint.a, joint.b) }
  claim every bed in 0..bed_count { is_cracked(joints, bed) }
  claim is_weathered(joints)

  var was_cracked = List.filled(column_count, false)
  for bed in reverse 0..bed_count {
    invariant bed == bed_count or is_weathered(joints)

    @crack_bed(bed, edit was_cracked, edit joints, edit rng)
  }
}

fn Block.crack_bed(
  self,
  bed: Int,
  edit was_cracked: [Bool],
  edit joints: List<Joint>,
  edit rng: Rng,
) {
  require 0 <= bed < bed_count
  claim every joint in old joints { has_joint(joints, joint.a, joint.b) }
  claim is_cracked(joints, bed)
  claim if bed == bed_count - 1 { is_weathered(joints) }

  sure_column = rng.below(column_count - 1)
  for column in 0..column_count - 1 {
    invariant column <= sure_column or is_cracked(joints, bed)
    invariant if bed == bed_count - 1 {
      every a in bed_count * column_count..bed_count * column_count + column {
        has_joint(joints, a, a - column_count)
      }
    }

    carries_on = rng.chance(if was_cracked[column] { 0.62 } else { 0.27 })
    was_cracked[column] = carries_on
    if carries_on or column == sure_column or bed == bed_count - 1 {
      joints.push(@crack(column, bed, edit rng))
    }
  }
}

fn Block.crack(self, column: Int, bed: Int, edit rng: Rng) -> Joint {
  claim result.a == junction_at(column, bed + 1) and result.b == junction_at(column, bed)

  (a, b) = (junction_at(column, bed + 1), junction_at(column, bed))
  is_topmost = bed == bed_count - 1
  is_in_shale = @strata.has_shale(bed, @junctions[a].x, @junctions[b].x)
  Joint {
    a,
    b,
    course: :across,
    length: @distance(a, b),
    opening: if is_in_shale {
      0.012
    } else if is_topmost {
      0.09
    } else {
      vary(0.04, 0.3, edit rng)
    },
    is_in_shale,
    clearance: @shale.clearance(@junctions[a], @junctions[b], bed, bed + 1),
  }
}

fn Block.distance(self, a: Size, b: Size) -> F64 { F64((@junctions[a] - @junctions[b]).length()) }
