// How far the cave has got, in the terms that a caver would use.
import ./cave { Cave, lowest_river }
import ./land/network { is_on_cliff }
import ./streams { Stream, at_springs }
import ./water/table { Boundary }

const years_per_step = 50

// A river that drops by less than this only deepens the level that it has.
const least_drop = 8.0

// A river that hasn't been still for this many steps is only passing, and makes no level.
const least_rest = 24

// This much of one sinkhole's rain makes a stream.
const least_outflow: F32 = 0.5

// Water seeps out of the cliff's cracks from the start, so it has only broken through once it comes
// out of a mouth that's this many meters wide.
const least_mouth = 0.5

// These are counted in steps since a level broke through.
const breakthrough_steps = 110
const ripening_steps = 340

// A race for the river is normally won in about half this many steps.
const stranding_steps = 480

// A sinkhole that's no more than this many meters from the left is as far inland as it need be.
const far_inland: F32 = 100

pub table Chapter | caption: Str {
  dry             | "No water is getting in. Click the ground to open a sinkhole."
  seeping         | "Rain is feeling its way through hairline cracks. The widest carry the most, and so widen fastest."
  breakthrough    | "One route has broken through to the river, and is taking the water from its rivals."
  rounding        | "Below the river’s level the passage is flooded, and opens into a round tube. Above it, streams cut canyons."
  ripe            | "This level has nearly stopped growing. Drag the river down to start another."
  ripe_and_last   | "This level has nearly stopped growing. The valley has no room for another."
  capturing       | "The spring has been left hanging. Beneath the old passage, cracks are racing for the river."
  stranded        | "The water is escaping high on the cliff, and no crack is capturing it. Open a sinkhole further from the cliff."
  lingering       | "The water still has an easy way out above the river, so a new level is slow to start."
  finished        | "The river can cut no deeper. Each story of the cave marks a height where it rested."
}

// `levels` has the river's height when each level broke through, from the oldest. `rest` counts the
// steps since the river last moved, and `hanging` those for which a stream has missed it, since
// `boundary` last changed.
pub type Story {
  pub readonly levels: List<F64> = [],
  pub readonly years: Int = 0,
  growth: Int = 0,
  rest: Int = 0,
  hanging: Int = 0,
  boundary: Boundary,
}

pub fn Story.new(cave: Cave) -> Story { Story { boundary: cave.boundary } }

// Call this after each step of the cave.
pub fn Story.follow(edit self, cave: Cave, streams: [Stream]) {
  @years += years_per_step
  is_through = comes_out_by(@level_under_way(cave) else cave.boundary.river, cave, streams)
  is_hanging = not is_through and at_springs(streams, cave).water > least_outflow
  @hanging = if is_hanging and cave.boundary == @boundary { @hanging + 1 } else { 0 }
  @rest = if cave.boundary.river == @boundary.river { @rest + 1 } else { 0 }
  @boundary = cave.boundary

  if not is_through { return }
  if @level_under_way(cave) is none {
    if @rest < least_rest { return }
    @levels.push(cave.boundary.river)
    @growth = 0
  }

  @growth += 1
}

// Whether a stream comes out no more than a little above this height, through more than a crack.
fn comes_out_by(height: F64, cave: Cave, streams: [Stream]) -> Bool {
  var outflow: F32 = 0
  for k, joint in cave.network.joints {
    if not is_on_cliff(joint.b) or cave.channels.joints[k].width < least_mouth { continue }
    if F64(cave.network.junctions[joint.b].y) < height + 4.0 { outflow += streams[k].water }
  }

  outflow > least_outflow
}

// The latest level, unless the river has left it behind.
fn Story.level_under_way(self, cave: Cave) -> F64? {
  latest = try @levels.last()
  if latest - cave.boundary.river < least_drop { latest } else { none }
}

pub fn Story.chapter(self, cave: Cave) -> Chapter {
  // Nobody who has a sinkhole far inland is sent further from the cliff.
  claim if result == :stranded {
    every junction, at in cave.network.junctions {
      if at.x <= 100 { not cave.boundary.sinkholes.has(junction) }
    }
  }

  // Another level is only offered if the river can fall far enough below the newest to start one.
  claim if result == :ripe {
    cave.boundary.river > lowest_river
      and @levels.last() is some(newest)
      and newest - lowest_river >= least_drop
  }

  if cave.boundary.sinkholes.is_empty() { return :dry }
  if @hanging >= stranding_steps {
    return if has_inland_sinkhole(cave) { :lingering } else { :stranded }
  }

  if @levels.is_empty() { return :seeping }
  level = @level_under_way(cave) else return :capturing
  if @growth < breakthrough_steps { return :breakthrough }
  if @growth < ripening_steps { return :rounding }
  if cave.boundary.river <= lowest_river { return :finished }
  if level - lowest_river >= least_drop { :ripe } else { :ripe_and_last }
}

fn has_inland_sinkhole(cave: Cave) -> Bool {
  cave.boundary.sinkholes.any(sinkhole => cave.network.junctions[sinkhole].x <= far_inland)
}
