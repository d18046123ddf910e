// The moments that can be looked back at.
import ./cave { Cave }
import ./dripstone
import ./land/network { Network }
import ./logbook { Logbook }
import ./rules/rock { Passage }
import ./snapshot { Snapshot }
import ./story { Story }
import ./streams { Stream }

const years_between_moments = 1000

// After this year the moments are thinned to so many, besides the levels'.
const last_full_year = 200_000
const most_late_moments = 50

// The world just after a step. `water` and `acid` are its streams, as lists of numbers to save
// room.
pub data Moment {
  snapshot: Snapshot,
  story: Story,
  logbook: Logbook,
  water: List<F32>,
  acid: List<F32>,
  names_level: Bool = false,
}

fn Moment.new(cave: Cave, streams: [Stream], story: Story, logbook: Logbook) -> Moment {
  claim if logbook.hangs_dry_in(cave) { result.hangs_dry_in(cave.network) }

  Moment {
    snapshot: Snapshot.new(cave),
    story,
    logbook,
    water: streams.map(stream => stream.water),
    acid: streams.map(stream => stream.acid),
  }
}

pub fn Moment.year(self) -> Int { @story.years }

pub fn Moment.streams(self) -> List<Stream> {
  List.filled_by(@water.size, k => Stream { water: @water[k], acid: @acid[k] })
}

// The same as `Logbook.hangs_dry_in`, for the cave as it was at this moment.
spec fn Moment.hangs_dry_in(self, network: Network) -> Bool {
  @logbook.stalactites.size == network.joints.size
    and @snapshot.tubes.size == network.joints.size
    and every k, longest in @logbook.stalactites {
      passage = Passage { tube: @snapshot.tubes[k], canyon: @snapshot.canyons[k] }
      longest == 0
        or dripstone.is_clear_of_water(network, k, passage, @snapshot.heads, @logbook.water[k])
    }
}

// The river's height in a year.
pub data Gauging { year: Int, river: F64 }

// `moments` go from the oldest, and `late_spacing` is the years between those that are thinned.
// `course` has each year in which the river reached a new height.
pub type History {
  pub readonly moments: List<Moment> = [],
  pub readonly course: List<Gauging> = [],
  late_spacing: Int = years_between_moments,
}
  // No passage is wider, and the river is no lower, than in any later moment.
  claim every earlier in @moments {
    every later in @moments {
      if earlier.year() < later.year() { earlier.snapshot.precedes(later.snapshot) }
    }
  }

// Whether every moment came before this cave, by this year.
pub spec fn History.leads_to(self, cave: Cave, year: Int) -> Bool {
  every moment in @moments { moment.year() <= year and moment.snapshot.leads_to(cave) }
}

// Whether every moment has stalactites only in abandoned passages whose roofs are out of the water.
pub spec fn History.hangs_dry_in(self, network: Network) -> Bool {
  every moment in @moments { moment.hangs_dry_in(network) }
}

pub fn History.new() -> History { History {} }

// Call this at year 0, and after each step of the cave.
pub fn History.follow(edit self, cave: Cave, streams: [Stream], story: Story, logbook: Logbook) {
  proved require @leads_to(cave, story.years)
  proved require @hangs_dry_in(cave.network) and logbook.hangs_dry_in(cave)
  claim @hangs_dry_in(cave.network)

  // A moment is never altered, and a new one is of the cave as it is now.
  claim every moment in @moments {
    (any kept in old @moments { identical(kept, moment) })
      or (moment.year() == story.years
        and moment.snapshot.is_of(cave)
        and identical(moment.logbook, logbook))
  }

  // Only moments after year 200,000 are ever dropped, and never a level's.
  claim every moment in old @moments {
    if moment.names_level or (moment.year() <= 200_000 and moment.year() % 1000 == 0) {
      any kept in @moments { identical(kept, moment) }
    }
  }

  claim if story.years <= 200_000 and story.years % 1000 == 0 {
    @moments.last() is some(latest) and latest.year() == story.years
  }

  // Rounding limits how many heights there can be, however slowly the river is dragged.
  river = (cave.boundary.river * 10.0).round() / 10.0
  if @course.last()?.river != river { @course.push(Gauging { year: story.years, river }) }

  if story.years - last_full_year > @late_spacing * most_late_moments {
    @late_spacing *= 2
    spacing = @late_spacing
    @moments.retain(moment => moment.names_level or is_due(moment.year(), spacing))
  }

  names_level = story.levels.size > (@moments.last()?.story.levels.size else 0)
  if names_level or is_due(story.years, @late_spacing) {
    @moments.push(Moment { ..Moment.new(cave, streams, story, logbook), names_level })
  }
}

fn is_due(year: Int, late_spacing: Int) -> Bool {
  if year <= last_full_year {
    year % years_between_moments == 0
  } else {
    (year - last_full_year) % late_spacing == 0
  }
}
