// A slice of limestone, and the water that's turning it into a cave.
import ./land/network { Network, column_count, junction_at, junction_count }
import ./land/shape
import ./land/strata { bed_count }
import ./rules/flow {
  Flow, divides_by_ease, entering, favors_easier_routes, is_no_narrower, leaving,
}
import ./rules/rock { Amount, Passage, Rock }
import ./snapshot { Snapshot }
import ./water/channels { Channels }
import ./water/chemistry { full_stream }
import ./water/routes
import ./water/table { Boundary, WaterTable }

pub const highest_river = 80.0
pub const lowest_river = 14.0
pub const most_sinkholes = 6

// `flow` is what the water did in the latest step.
pub type Cave {
  pub readonly network: Network,
  pub readonly rock: Rock,
  pub readonly channels: Channels,
  pub readonly table: WaterTable,
  pub readonly flow: Flow,
  pub readonly boundary: Boundary = Boundary { sinkholes: [], river: highest_river },
}
  claim lowest_river <= @boundary.river <= highest_river
  claim has_walls_of(@rock, @network) and @channels.are_cut_in(@network, @rock)
  claim spares_shale(@network, @rock, @channels)
  claim balances(@flow, @network, @boundary)
  claim runs_along_joints(@flow, @network)
  claim divides_by_ease(@flow.currents) and favors_easier_routes(@flow.currents)
  claim every method { @grew_from(old self) }
  // A passage keeps its shape unless more than a trickle has just run through it.
  claim every method {
    every k, passage in old @rock.passages {
      (@rock.passages[k] == passage
          and identical(@channels.joints[k].shape, old @channels.joints[k].shape))
        or any current in @flow.currents {
          current.branch.joint == k and not passage.is_abandoned(current.water)
        }
    }
  }
  // Only the rain changes the rock.
  claim every method except [step] {
    identical(@rock, old @rock) and identical(@channels, old @channels)
  }

spec fn has_walls_of(rock: Rock, network: Network) -> Bool {
  rock.walls.size == network.joints.size
    and every k, joint in network.joints { rock.walls[k] == shape.wall_of(joint) }
}

// Whether the joints in shale have lost nothing, and the passages beside it all stop short of it.
spec fn spares_shale(network: Network, rock: Rock, channels: Channels) -> Bool {
  rock.passages.size == network.joints.size
    and channels.joints.size == network.joints.size
    and every k, joint in network.joints {
      if joint.is_in_shale {
        rock.passages[k].volume() == 0
      } else {
        channels.joints[k].shape.fits(joint)
      }
    }
}

// Whether all the water that enters a junction leaves it, except at a spring.
spec fn balances(flow: Flow, network: Network, boundary: Boundary) -> Bool {
  flow.rain.size == junction_count and every junction, fallen in flow.rain {
    boundary.has_spring_at(junction, network)
      or (fallen + entering(flow.currents, junction) == leaving(flow.currents, junction)
        and flow.acid[junction] == 0)
  }
}

spec fn runs_along_joints(flow: Flow, network: Network) -> Bool {
  every current in flow.currents {
    current.branch.joint < network.joints.size
      and network.joints[current.branch.joint].joins(current.from, current.branch.to)
  }
}

// Whether this is the same rock as `earlier`, with none given back and the river no higher.
pub spec fn Cave.grew_from(self, earlier: Cave) -> Bool {
  identical(@network, earlier.network)
    and is_no_narrower(earlier.rock, @rock)
    and @boundary.river <= earlier.boundary.river
}

// So no passage has a narrower shape, however long ago `earlier` was.
pub proof fn passages_never_narrow(earlier: Cave, later: Cave, k: Size) {
  require later.grew_from(earlier) and k < earlier.network.joints.size
  claim later.channels.joints[k].shape.is_no_narrower_than(earlier.channels.joints[k].shape)

  shape.never_narrows(earlier.network.joints[k], earlier.rock.passages[k], later.rock.passages[k])
}

proof fn walls_spare_shale(network: Network, rock: Rock, channels: Channels) {
  require has_walls_of(rock, network) and channels.are_cut_in(network, rock)
  claim spares_shale(network, rock, channels)

  prove every k, joint in network.joints {
    if not joint.is_in_shale { channels.joints[k].shape.fits(joint) }
  } by {
    shape.stays_clear_of_shale(joint, rock.passages[k])
  }
}

pub fn Cave.new(seed: u16) -> Cave {
  joints = Network.new(seed)
  limestone = Rock.new(joints.joints.map(shape.wall_of))
  hairlines = Channels.new(joints, limestone)
  proof walls_spare_shale(joints, limestone, hairlines)
  Cave {
    channels: hairlines,
    table: WaterTable.new(joints, highest_river),
    flow: Flow.new(List.filled(joints.junctions.size, 0)),
    rock: limestone,
    network: joints,
  }
}

// A copy of this cave as it was when the snapshot was taken. As in a new cave, `flow` is empty.
pub fn Cave.rewound(self, snapshot: Snapshot) -> Cave {
  proved require snapshot.leads_to(self)
  claim snapshot.is_of(result) and @grew_from(result)

  limestone = @rock.rewound(snapshot.passages())
  passages = Channels.new(@network, limestone)
  proof walls_spare_shale(@network, limestone, passages)
  Cave {
    network: @network,
    rock: limestone,
    channels: passages,
    table: @table.with_heads(snapshot.heads),
    flow: Flow.new(List.filled(@network.junctions.size, 0)),
    boundary: snapshot.boundary,
  }
}

pub fn Cave.step(edit self) {
  // The rock that's removed equals the acid that fell, less what came out at the springs.
  claim @rock.passages.sum(Passage.volume) - old @rock.passages.sum(Passage.volume)
    == @flow.rain.sum() - @flow.acid.sum()
  claim every junction, fallen in @flow.rain { fallen == 0 or @boundary.sinkholes.has(junction) }

  @table.settle(@network, @channels, @boundary)
  drainage = routes.find(@network, @channels, @table.heads, @boundary)
  @flow = flow.pour(
    @rain(),
    drainage,
    edit @rock,
    current => chemistry.bite(current, @network, @channels, @table.heads, @boundary.river),
  )
  @channels = Channels.new(@network, @rock)
  proof walls_spare_shale(@network, @rock, @channels)
}

fn Cave.rain(self) -> List<Amount> {
  claim every junction, fallen in result { fallen == 0 or @boundary.sinkholes.has(junction) }

  var rain = List<Amount>.filled(@network.junctions.size, 0)
  for sinkhole in @boundary.sinkholes {
    rain[sinkhole] = (@table.intake(sinkhole, @network) * F64(full_stream)).to_int_clamped()
  }

  rain
}

// A river only ever cuts down.
pub fn Cave.lower_river(edit self, height: F64) {
  if height < @boundary.river { @boundary.river = max(height, lowest_river) }
}

// The junction that a sinkhole at x would drain into. Those by the cliff have no soil over them.
pub fn Cave.junction_under(self, x: F32) -> Size {
  tops = List.filled_by(column_count - 10, k => junction_at(k + 4, bed_count))
  tops.min_by(top => (@network.junctions[top].x - x).abs()) else panic("there are many columns")
}

// If there are already as many as there can be, the oldest silts up.
pub fn Cave.open_sinkhole(edit self, junction: Size) {
  if @boundary.sinkholes.has(junction) { return }
  if @boundary.sinkholes.size == most_sinkholes { _ = @boundary.sinkholes.remove(0) }
  @boundary.sinkholes.push(junction)
}

pub fn Cave.plug_sinkhole(edit self, junction: Size) {
  @boundary.sinkholes.retain(other => other != junction)
}
