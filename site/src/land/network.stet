// The maze of hairline cracks: joints, and the junctions where they meet.
import random { Rng }
import shading { Vec2, mix, vec2 }
import ./strata { Strata, bed_count, cliff_x }

pub const column_count = 72
pub const junction_count = column_count * (bed_count + 1)
pub const west_edge: F32 = -8

// A joint either parts two beds, or cuts across one.
pub type Course = along | across

// Whether a joint is inside shale, or has shale just below or above it.
pub type Shale = clear | inside | below | above

// `opening` is the crack's first width in meters, and `floor_depth` is how far a canyon can cut
// down from it before it meets rock that won't dissolve.
pub data Joint {
  a: Size,
  b: Size,
  course: Course,
  length: F64,
  opening: F64,
  shale: Shale = :clear,
  floor_depth: F64 = 99.0,
}

pub fn Joint.other_end(self, junction: Size) -> Size {
  if junction == @a { @b } else { @a }
}

// `joints_at` lists the joints that meet at each junction.
pub type Network {
  pub readonly strata: Strata,
  pub readonly junctions: List<Vec2>,
  pub readonly joints: List<Joint> = [],
  pub readonly joints_at: List<List<Size>>,
}

pub fn junction_at(column: Int, plane: Int) -> Size { plane * column_count + column }

// The last column of junctions lies on the cliff, where water can get out.
pub fn is_on_cliff(junction: Size) -> Bool { junction % column_count == column_count - 1 }

pub fn Network.new(seed: u16) -> Network {
  var rng = random.new(seed)
  layers = Strata.new(seed)
  var network = Network {
    strata: layers,
    junctions: place_junctions(layers, edit rng),
    joints_at: List.filled(junction_count, []),
  }

  for plane in 0..bed_count { network.part_beds(plane, edit rng) }
  network.crack_beds(edit rng)
  network
}

fn place_junctions(layers: Strata, edit rng: Rng) -> List<Vec2> {
  var junctions = List<Vec2>()
  for plane in 0..=bed_count {
    east_edge = cliff_x(layers.plane_height(F32(plane), 205))
    for column in 0..column_count {
      stray = if column == column_count - 1 { 0.0 } else { (rng.float() - 0.5) * 0.55 }
      x = mix(west_edge, east_edge, F32((F64(column) + stray) / F64(column_count - 1)))
      junctions.push(vec2(x, layers.plane_height(F32(plane), x)))
    }
  }

  junctions
}

// Cracks differ only a little at first, but water makes much of a small lead.
fn vary(opening: F64, spread: F64, edit rng: Rng) -> F64 {
  opening * (rng.normal().clamp(-2.5, 2.5) * spread).exp()
}

fn Network.part_beds(edit self, plane: Int, edit rng: Rng) {
  typical = vary(0.04, 0.14, edit rng)
  for column in 1..column_count {
    (a, b) = (junction_at(column - 1, plane), junction_at(column, plane))
    (from, to) = (@junctions[a].x, @junctions[b].x)
    @add(Joint {
      a,
      b,
      course: :along,
      length: @distance(a, b),
      opening: vary(typical, 0.35, edit rng),
      shale: @shale_beside(plane, from, to),
      floor_depth: @floor_depth(plane, from, to),
    })
  }
}

// The basement counts as shale.
fn Network.is_insoluble(self, bed: Int, from: F32, to: F32) -> Bool {
  bed < 0 or @strata.has_shale(bed, from, to)
}

fn Network.shale_beside(self, plane: Int, from: F32, to: F32) -> Shale {
  if @is_insoluble(plane - 1, from, to) { return :below }
  if @is_insoluble(plane, from, to) { :above } else { :clear }
}

fn Network.floor_depth(self, plane: Int, from: F32, to: F32) -> F64 {
  var floor = plane
  while not @is_insoluble(floor - 1, from, to) { floor -= 1 }
  F64(@strata.flat_plane(F32(plane)) - @strata.flat_plane(F32(floor)))
}

// A crack tends to carry on through the next bed, which is what later makes shafts. The top bed is
// weathered open everywhere, so a sinkhole can open anywhere, and every bed has at least one crack.
fn Network.crack_beds(edit self, edit rng: Rng) {
  var was_cracked = List.filled(column_count, false)
  for bed in reverse 0..bed_count {
    sure_column = rng.below(column_count - 1)
    for column in 0..column_count - 1 {
      is_cracked = rng.chance(if was_cracked[column] { 0.62 } else { 0.27 })
      was_cracked[column] = is_cracked
      if is_cracked or column == sure_column or bed == bed_count - 1 {
        @crack(column, bed, edit rng)
      }
    }
  }
}

fn Network.crack(edit self, column: Int, bed: Int, edit rng: Rng) {
  (a, b) = (junction_at(column, bed + 1), junction_at(column, bed))
  is_topmost = bed == bed_count - 1
  is_in_shale = @strata.has_shale(bed, @junctions[a].x, @junctions[b].x)
  @add(Joint {
    a,
    b,
    course: :across,
    length: @distance(a, b),
    opening: if is_in_shale {
      0.012
    } else if is_topmost {
      0.09
    } else {
      vary(0.04, 0.3, edit rng)
    },
    shale: if is_in_shale { :inside } else { :clear },
  })
}

fn Network.distance(self, a: Size, b: Size) -> F64 { F64((@junctions[a] - @junctions[b]).length()) }

fn Network.add(edit self, joint: Joint) {
  @joints_at[joint.a].push(@joints.size)
  @joints_at[joint.b].push(@joints.size)
  @joints.push(joint)
}
