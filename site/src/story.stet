// How far the cave has got, in the terms that a caver would use.
import ./cave { Cave, lowest_river }
import ./land/network { is_on_cliff }
import ./streams { Stream }

const years_per_step = 50

// A river that drops by less than this only deepens the level that it has.
const least_drop = 8.0

// These are counted in steps since a level broke through.
const breakthrough_steps = 110
const ripening_steps = 340

pub table Chapter | caption: Str {
  dry             | "No water is getting in. Click the ground to open a sinkhole."
  seeping         | "Rain is feeling its way through hairline cracks. The widest carry the most, and so widen fastest."
  breakthrough    | "One route has broken through to the river, and is taking the water from its rivals."
  rounding        | "Below the river’s level the passage is flooded, and opens into a round tube. Above it, streams cut canyons."
  ripe            | "This level has nearly stopped growing. Drag the river down to start another."
  capturing       | "The spring has been left hanging. Beneath the old passage, cracks are racing for the river."
  finished        | "The river can cut no deeper. Each story of the cave marks a height where it rested."
}

// `levels` has the river's height when each level broke through, from the oldest.
pub type Story { pub readonly levels: List<F64> = [], pub readonly years: Int = 0, growth: Int = 0 }

pub fn Story.new() -> Story { Story {} }

// Call this after each step of the cave.
pub fn Story.follow(edit self, cave: Cave, streams: [Stream]) {
  @years += years_per_step
  if not reaches_river(cave, streams) { return }
  if @awaits_level(cave) {
    @levels.push(cave.boundary.river)
    @growth = 0
  }

  @growth += 1
}

// Whether a good part of a stream comes out by the river, through more than a crack.
fn reaches_river(cave: Cave, streams: [Stream]) -> Bool {
  var outflow: F32 = 0
  for k, joint in cave.network.joints {
    if not is_on_cliff(joint.b) or cave.channels.joints[k].width < 0.5 { continue }
    if F64(cave.network.junctions[joint.b].y) < cave.boundary.river + 4.0 {
      outflow += streams[k].water
    }
  }

  outflow > 0.5
}

fn Story.awaits_level(self, cave: Cave) -> Bool {
  latest = @levels.last() else return true
  latest - cave.boundary.river >= least_drop
}

pub fn Story.chapter(self, cave: Cave) -> Chapter {
  if cave.boundary.sinkholes.is_empty() { return :dry }
  if @levels.is_empty() { return :seeping }
  if @awaits_level(cave) { return :capturing }
  if @growth < breakthrough_steps { return :breakthrough }
  if @growth < ripening_steps { return :rounding }
  if cave.boundary.river > lowest_river { :ripe } else { :finished }
}
