// When each passage opened, when the water left it, and what has grown in it since.
import ./cave { Cave }
import ./dripstone
import ./land/shape { passable_width }
import ./rules/rock { Amount }

// `river` is the river's height in that year.
pub data Opening { year: Int, river: F64 }

// Each list has an entry for each joint. `water` is what ran through it in the latest step, and
// `stalactites` has the length of its longest, in millimeters.
pub type Logbook {
  pub readonly water: List<Amount>,
  pub readonly openings: List<Opening?>,
  pub readonly abandoned_since: List<Int?>,
  pub readonly stalactites: List<Size>,
}
  claim @openings.size == @water.size and @abandoned_since.size == @water.size
  claim @stalactites.size == @water.size
  // Once a passage has opened, its date never changes.
  claim every method {
    @openings.size == old @openings.size
      and every k, opening in old @openings { opening is none or identical(@openings[k], opening) }
  }

// Whether every passage that has stalactites runs along the beds, is abandoned, and has its roof
// out of the water. That still allows a pool over their tips, and a trickle beneath them.
pub spec fn Logbook.hangs_dry_in(self, cave: Cave) -> Bool {
  @stalactites.size == cave.network.joints.size and every k, longest in @stalactites {
    longest == 0
      or dripstone.is_clear_of_water(
        cave.network,
        k,
        cave.rock.passages[k],
        cave.table.heads,
        @water[k],
      )
  }
}

pub fn Logbook.new(cave: Cave) -> Logbook {
  claim result.hangs_dry_in(cave)

  size = cave.network.joints.size
  var logbook = Logbook {
    water: List.filled(size, 0),
    openings: List.filled(size, none),
    abandoned_since: List.filled(size, none),
    stalactites: List.filled(size, 0),
  }

  logbook.follow(cave, 0)
  logbook
}

// Call this after each step of the cave.
pub fn Logbook.follow(edit self, cave: Cave, year: Int) {
  require @water.size == cave.network.joints.size
  claim every k, water in @water {
    water == cave.flow.currents.sum(current => if current.branch.joint == k {
      Int(current.water)
    } else {
      0
    })
  }

  claim every k, was in old @stalactites {
    dripstone.follows_rule(was, @stalactites[k], cave, k, @water[k])
  }

  claim @hangs_dry_in(cave)

  // A stalactite never gets shorter while its passage stays dry.
  claim every k, was in old @stalactites {
    if cave.channels.joints[k].width >= 0.7
        and dripstone.is_clear_of_water(
          cave.network,
          k,
          cave.rock.passages[k],
          cave.table.heads,
          @water[k],
        ) {
      @stalactites[k] >= was
    }
  }

  @water.fill(0)
  for current in cave.flow.currents { @water[current.branch.joint] += current.water }

  for k, channel in cave.channels.joints {
    if @openings[k] is none and channel.width >= passable_width {
      @openings[k] = Opening { year, river: cave.boundary.river }
    }

    if not cave.rock.passages[k].is_abandoned(@water[k]) {
      @abandoned_since[k] = none
    } else if @abandoned_since[k] is none {
      @abandoned_since[k] = year
    }

    @stalactites[k] = dripstone.after_step(@stalactites[k], cave, k, @water[k])
  }
}
