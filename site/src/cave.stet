// A slice of limestone, and the water that's turning it into a cave.
import ./land/network { Network, column_count, junction_at }
import ./land/shape
import ./land/strata { bed_count }
import ./rules/flow { Flow }
import ./rules/rock { Amount, Rock }
import ./water/channels { Channels }
import ./water/chemistry { full_stream }
import ./water/routes
import ./water/table { Boundary, WaterTable }

pub const highest_river = 80.0
pub const lowest_river = 14.0
pub const most_sinkholes = 6

// `flow` is what the water did in the latest step.
pub type Cave {
  pub readonly network: Network,
  pub readonly rock: Rock,
  pub readonly channels: Channels,
  pub readonly table: WaterTable,
  pub readonly flow: Flow,
  pub readonly boundary: Boundary = Boundary { sinkholes: [], river: highest_river },
}

pub fn Cave.new(seed: u16) -> Cave {
  joints = Network.new(seed)
  limestone = Rock.new(joints.joints.map(shape.wall_of))
  Cave {
    channels: Channels.new(joints, limestone),
    table: WaterTable.new(joints, highest_river),
    flow: Flow.new(List.filled(joints.junctions.size, 0)),
    rock: limestone,
    network: joints,
  }
}

pub fn Cave.step(edit self) {
  @table.settle(@network, @channels, @boundary)
  drainage = routes.find(@network, @channels, @table.heads, @boundary)
  @flow = flow.pour(
    @rain(),
    drainage,
    edit @rock,
    current => chemistry.bite(current, @network, @channels, @table.heads, @boundary.river),
  )
  @channels = Channels.new(@network, @rock)
}

fn Cave.rain(self) -> List<Amount> {
  var rain = List<Amount>.filled(@network.junctions.size, 0)
  for sinkhole in @boundary.sinkholes {
    rain[sinkhole] = (@table.intake(sinkhole, @network) * F64(full_stream)).to_int_clamped()
  }

  rain
}

// A river only ever cuts down.
pub fn Cave.lower_river(edit self, height: F64) {
  if height < @boundary.river { @boundary.river = max(height, lowest_river) }
}

// The junction that a sinkhole at x would drain into. Those by the cliff have no soil over them.
pub fn Cave.junction_under(self, x: F32) -> Size {
  tops = List.filled_by(column_count - 10, k => junction_at(k + 4, bed_count))
  tops.min_by(top => (@network.junctions[top].x - x).abs()) else panic("there are many columns")
}

// If there are already as many as there can be, the oldest silts up.
pub fn Cave.open_sinkhole(edit self, junction: Size) {
  if @boundary.sinkholes.has(junction) { return }
  if @boundary.sinkholes.size == most_sinkholes { _ = @boundary.sinkholes.remove(0) }
  @boundary.sinkholes.push(junction)
}

pub fn Cave.plug_sinkhole(edit self, junction: Size) {
  @boundary.sinkholes.retain(other => other != junction)
}
