// The water table: the head at every junction, such that about as much flows in as flows out.
import ../land/network { Network, is_on_brow, is_on_cliff }
import ../land/strata { soil_thickness }
import ./channels { Channels }
import ./solver { Equations, Solver }

pub const river_depth = 4.0

// Rock holds a little water, which keeps a junction that has no way out from having no answer.
const storage = 1e-6
const spring_conductance = 1e5

// The table has settled once no junction is out of balance by this much of a sinkhole's rain. If it
// hasn't after so many rounds, the next step of the cave carries on from there.
const tolerance = 0.05
const most_rounds = 40

// Where water gets in and out: the junctions under the sinkholes, and the river's height.
pub data Boundary { sinkholes: List<Size>, river: F64 }

// The valley's gravel seals any crack that's below the riverbed. It never gets as high as the brow,
// and saying so here lets a proof know that there's always a spring.
pub fn Boundary.has_spring_at(self, junction: Size, network: Network) -> Bool {
  claim if result { is_on_cliff(junction) }

  is_on_cliff(junction)
    and (is_on_brow(junction) or F64(network.junctions[junction].y) > @river - river_depth)
}

pub type WaterTable { pub readonly heads: List<F64>, solver: Solver }

// The rock starts out dry above the river.
pub fn WaterTable.new(network: Network, river: F64) -> WaterTable {
  WaterTable {
    heads: network.junctions.map(at => max(F64(at.y), river)),
    solver: Solver.new(network.junctions.size, network.joints.map(joint => (joint.a, joint.b))),
  }
}

pub fn WaterTable.with_heads(self, take heads: List<F64>) -> WaterTable {
  WaterTable { heads, solver: @solver }
}

// The share of its rain that a sinkhole swallows. If the cracks can't keep up, it fills to a pond,
// and the rest runs off over the ground.
pub fn WaterTable.intake(self, sinkhole: Size, network: Network) -> F64 {
  (1.0 - @pond_depth(sinkhole, network) / F64(soil_thickness)).clamp(0.0, 1.0)
}

pub fn WaterTable.pond_depth(self, sinkhole: Size, network: Network) -> F64 {
  @heads[sinkhole] - F64(network.junctions[sinkhole].y)
}

// Repeats Newton's method until the flows balance. That usually takes two rounds, but many more
// when a passage has just filled or drained.
pub fn WaterTable.settle(edit self, network: Network, channels: Channels, boundary: Boundary) {
  var most_rise = 3.0
  for round in 0..most_rounds {
    equations = @equations(network, channels, boundary)

    // A hairline's whole flow is less than the tolerance, so there's always at least one round.
    if round > 0 and equations.totals.all(surplus => surplus.abs() < tolerance) { return }

    // A full change can overshoot where a junction is just filling or draining.
    for junction, change in @solver.solve(equations) {
      depth = @heads[junction] - channels.floors[junction]
      @heads[junction] += change.clamp(-depth * 0.9, most_rise)
    }

    // Otherwise the same few guesses can follow each other round and round.
    most_rise *= 0.9
  }
}

// Each unknown is the change in a head, and each total is a junction's surplus.
fn WaterTable.equations(
  self,
  network: Network,
  channels: Channels,
  boundary: Boundary,
) -> Equations {
  var equations = Equations {
    own: List.filled(@heads.size, storage),
    coefficients: List.filled(2 * network.joints.size, 0.0),
    totals: List.filled(@heads.size, 0.0),
  }

  @add_joints(edit equations, network, channels)
  @add_boundary(edit equations, network, channels, boundary)
  equations
}

fn WaterTable.add_joints(self, edit equations: Equations, network: Network, channels: Channels) {
  for k, joint in network.joints {
    channel = channels.joints[k]
    is_forward = @heads[joint.a] >= @heads[joint.b]
    (upper, lower) = if is_forward { (joint.a, joint.b) } else { (joint.b, joint.a) }
    (fall, depth) = (@heads[upper] - @heads[lower], @heads[upper] - channels.floors[upper])

    // These say how much more would flow if the upper head rose, or if the lower one fell.
    by_lower = channel.conductance * channel.fullness(depth)
    by_upper = by_lower + channel.conductance * channel.filling_rate(depth) * fall
    equations.own[upper] += by_upper
    equations.own[lower] += by_lower
    equations.coefficients[2 * k] = -(if is_forward { by_lower } else { by_upper })
    equations.coefficients[2 * k + 1] = -(if is_forward { by_upper } else { by_lower })
    equations.totals[upper] -= by_lower * fall
    equations.totals[lower] += by_lower * fall
  }
}

fn WaterTable.add_boundary(
  self,
  edit equations: Equations,
  network: Network,
  channels: Channels,
  boundary: Boundary,
) {
  for sinkhole in boundary.sinkholes {
    equations.own[sinkhole] += 1.0 / F64(soil_thickness)
    equations.totals[sinkhole] += 1.0 - @pond_depth(sinkhole, network) / F64(soil_thickness)
  }

  for junction, head in @heads {
    if not boundary.has_spring_at(junction, network) { continue }
    outside = max(channels.floors[junction], boundary.river)
    equations.own[junction] += spring_conductance
    equations.totals[junction] -= spring_conductance * (head - outside)
  }
}
