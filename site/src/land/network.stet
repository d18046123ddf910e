// The maze of hairline cracks: joints, and the junctions where they meet.
import random { Rng }
import shading { Vec2, mix, vec2 }
import ./clearance { Clearance, Shale }
import ./strata { Strata, bed_count, cliff_x }

pub const column_count = 72
pub const junction_count = column_count * (bed_count + 1)
pub const west_edge: F32 = -8

// A joint either parts two beds, or cuts across one.
pub type Course = along | across

// `opening` is the crack's first width in meters.
pub data Joint {
  a: Size,
  b: Size,
  course: Course,
  length: F64,
  opening: F64,
  is_in_shale: Bool = false,
  clearance: Clearance = Clearance {},
} where 0.5 <= length <= 8.0

pub fn Joint.other_end(self, junction: Size) -> Size {
  if junction == @a { @b } else { @a }
}

// `joints_at` lists the joints that meet at each junction.
pub type Network {
  pub readonly strata: Strata,
  pub readonly junctions: List<Vec2>,
  pub readonly joints: List<Joint> = [],
  pub readonly joints_at: List<List<Size>>,
}

pub fn junction_at(column: Int, plane: Int) -> Size { plane * column_count + column }

// The last column of junctions lies on the cliff, where water can get out.
pub fn is_on_cliff(junction: Size) -> Bool { junction % column_count == column_count - 1 }

pub fn Network.new(seed: u16) -> Network {
  var rng = random.new(seed)
  layers = Strata.new(seed)
  var network = Network {
    strata: layers,
    junctions: place_junctions(layers, edit rng),
    joints_at: List.filled(junction_count, []),
  }

  shale = Shale.new(layers)
  for plane in 0..bed_count { network.part_beds(plane, shale, edit rng) }
  network.crack_beds(shale, edit rng)
  network
}

fn place_junctions(layers: Strata, edit rng: Rng) -> List<Vec2> {
  var junctions = List<Vec2>()
  for plane in 0..=bed_count {
    east_edge = cliff_x(layers.plane_height(F32(plane), 205))
    for column in 0..column_count {
      stray = if column == column_count - 1 { 0.0 } else { (rng.float() - 0.5) * 0.55 }
      x = mix(west_edge, east_edge, F32((F64(column) + stray) / F64(column_count - 1)))
      junctions.push(vec2(x, layers.plane_height(F32(plane), x)))
    }
  }

  junctions
}

// Cracks differ only a little at first, but water makes much of a small lead.
fn vary(opening: F64, spread: F64, edit rng: Rng) -> F64 {
  opening * (rng.normal().clamp(-2.5, 2.5) * spread).exp()
}

fn Network.part_beds(edit self, plane: Int, shale: Shale, edit rng: Rng) {
  typical = vary(0.04, 0.14, edit rng)
  for column in 1..column_count {
    (a, b) = (junction_at(column - 1, plane), junction_at(column, plane))
    @add(Joint {
      a,
      b,
      course: :along,
      length: @distance(a, b),
      opening: vary(typical, 0.35, edit rng),
      clearance: shale.clearance(@junctions[a], @junctions[b], plane, plane),
    })
  }
}

// A crack tends to carry on through the next bed, which is what later makes shafts. The top bed is
// weathered open everywhere, so a sinkhole can open anywhere, and every bed has at least one crack.
fn Network.crack_beds(edit self, shale: Shale, edit rng: Rng) {
  var was_cracked = List.filled(column_count, false)
  for bed in reverse 0..bed_count {
    sure_column = rng.below(column_count - 1)
    for column in 0..column_count - 1 {
      is_cracked = rng.chance(if was_cracked[column] { 0.62 } else { 0.27 })
      was_cracked[column] = is_cracked
      if is_cracked or column == sure_column or bed == bed_count - 1 {
        @crack(column, bed, shale, edit rng)
      }
    }
  }
}

fn Network.crack(edit self, column: Int, bed: Int, shale: Shale, edit rng: Rng) {
  (a, b) = (junction_at(column, bed + 1), junction_at(column, bed))
  is_topmost = bed == bed_count - 1
  is_in_shale = @strata.has_shale(bed, @junctions[a].x, @junctions[b].x)
  @add(Joint {
    a,
    b,
    course: :across,
    length: @distance(a, b),
    opening: if is_in_shale {
      0.012
    } else if is_topmost {
      0.09
    } else {
      vary(0.04, 0.3, edit rng)
    },
    is_in_shale,
    clearance: shale.clearance(@junctions[a], @junctions[b], bed, bed + 1),
  })
}

fn Network.distance(self, a: Size, b: Size) -> F64 { F64((@junctions[a] - @junctions[b]).length()) }

fn Network.add(edit self, joint: Joint) {
  @joints_at[joint.a].push(@joints.size)
  @joints_at[joint.b].push(@joints.size)
  @joints.push(joint)
}
