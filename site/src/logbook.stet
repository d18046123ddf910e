// When each passage opened, when the water left it, and what has grown in it since.
import ./cave { Cave }
import ./dripstone
import ./report { passable_width }
import ./rules/rock { Amount }

// `river` is the river's height in that year.
pub data Opening { year: Int, river: F64 }

// Each list has an entry for each joint. `water` is what ran through it in the latest step, and
// `stalactites` has the length of its longest, in millimeters.
pub type Logbook {
  pub readonly water: List<Amount>,
  pub readonly openings: List<Opening?>,
  pub readonly abandoned_since: List<Int?>,
  pub readonly stalactites: List<Size>,
}
  claim @openings.size == @water.size and @abandoned_since.size == @water.size
  claim @stalactites.size == @water.size
  // Once a passage has opened, its date never changes.
  claim every method {
    @openings.size == old @openings.size
      and every k, opening in old @openings { opening is none or identical(@openings[k], opening) }
  }

pub fn Logbook.new(cave: Cave) -> Logbook {
  size = cave.network.joints.size
  var logbook = Logbook {
    water: List.filled(size, 0),
    openings: List.filled(size, none),
    abandoned_since: List.filled(size, none),
    stalactites: List.filled(size, 0),
  }

  logbook.follow(cave, 0)
  logbook
}

// Call this after each step of the cave.
pub fn Logbook.follow(edit self, cave: Cave, year: Int) {
  @water.fill(0)
  for current in cave.flow.currents { @water[current.branch.joint] += current.water }

  for k, channel in cave.channels.joints {
    if @openings[k] is none and channel.width >= passable_width {
      @openings[k] = Opening { year, river: cave.boundary.river }
    }

    if not cave.rock.passages[k].is_abandoned(@water[k]) {
      @abandoned_since[k] = none
    } else if @abandoned_since[k] is none {
      @abandoned_since[k] = year
    }

    @stalactites[k] = dripstone.after_step(@stalactites[k], cave, k, @water[k])
  }
}
