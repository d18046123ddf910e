// The cave, and all that goes on in and around it. None of it is on the GPU.
import shading { Vec2 }
import ./cave { Cave, highest_river }
import ./cavers { Party }
import ./funnels { Funnel }
import ./history { History }
import ./land/network { west_edge }
import ./land/strata { Strata, bed_count, cliff_x }
import ./land/terraces { Stands, most_stands }
import ./logbook { Logbook }
import ./motes { Motes }
import ./story { Story }
import ./streams { Stream }

const steps_per_second = 12.0

// Three drops of this size take the river from its highest to its lowest.
const valley_drop = 22.0

// The height that the river is on its way down to, and its speed in meters a second.
data Descent { goal: F64, speed: F64 }

// What a person can do to the world.
pub type Request = tap(Vec2) | add_sinkhole | drag_river(height: F64) | deepen_valley

// `time` is in seconds of watching, and `steps_due` is how far the cave has fallen behind it.
pub type World {
  pub readonly cave: Cave,
  pub readonly streams: List<Stream>,
  pub readonly funnels: List<Funnel> = [],
  pub readonly motes: Motes,
  pub readonly party: Party = Party.new(),
  pub readonly story: Story,
  pub readonly logbook: Logbook,
  pub readonly history: History = History.new(),
  pub readonly time: F64 = 0.0,
  steps_due: F64 = 0.0,
  descent: Descent = Descent { goal: highest_river, speed: 0.0 },
}
  claim @history.leads_to(@cave, @story.years)
  // Now and in every moment, stalactites only hang in abandoned passages whose roofs are out of the
  // water. A pool can still cover their tips.
  claim @logbook.hangs_dry_in(@cave)
  claim @history.hangs_dry_in(@cave.network)
  // Nothing that happens to the world, or that a person does to it, gives any rock back.
  claim every method { @cave.grew_from(old @cave) }
  // Nor does anything alter a moment, or add one to the years that have gone by.
  claim every method {
    @story.years >= old @story.years and every moment in @history.moments {
      moment.year() > old @story.years
        or any kept in old @history.moments { identical(kept, moment) }
    }
  }
  claim every method except [advance] {
    identical(@cave.rock, old @cave.rock) and identical(@cave.channels, old @cave.channels)
  }
  claim every method except [advance] { identical(@logbook, old @logbook) }

pub fn World.new(seed: u16) -> World {
  var young = Cave.new(seed)
  young.open_sinkhole(young.junction_under(25))
  young.open_sinkhole(young.junction_under(90))

  // The first screen should already have water in its cracks, and motes in the water.
  for _ in 0..20 { young.step() }
  var specks = Motes.new()
  specks.learn_ways(young)
  for _ in 0..60 { specks.advance(young, 0.1) }
  var world = World {
    streams: List.filled(young.network.joints.size, Stream {}),
    motes: specks,
    story: Story.new(young),
    logbook: Logbook.new(young),
    cave: young,
  }

  world.history.follow(world.cave, world.streams, world.story, world.logbook)
  world
}

// A copy of the world as it was at one of its moments, with no motes, cavers or history of its own.
pub fn World.in_year(self, year: Int) -> World {
  claim result.story.years == year and @cave.grew_from(result.cave)
  claim any kept in @history.moments {
    kept.year() == year
      and kept.snapshot.is_of(result.cave)
      and identical(kept.logbook, result.logbook)
  }

  moment = @history.moments.first_where(kept => kept.year() == year) else panic("no such moment")
  World {
    cave: @cave.rewound(moment.snapshot),
    streams: moment.streams(),
    funnels: moment.snapshot.boundary.sinkholes.map(junction => Funnel { junction, openness: 1 }),
    motes: Motes.new(),
    story: moment.story,
    logbook: moment.logbook,
  }
}

// `pace` speeds up or stops the dissolving. Whatever else moves keeps its own time.
pub fn World.advance(edit self, seconds: F64, pace: F64 = 1.0) {
  // So the rules for a step of the cave cover every change to the rock.
  claim if Cave.step never called {
    identical(@cave.rock, old @cave.rock) and identical(@cave.channels, old @cave.channels)
  }

  claim Cave.new never called
  claim if Cave.step never called { identical(@logbook, old @logbook) }

  @time += seconds
  funnels.follow(edit @funnels, @cave, F32(seconds))
  @cave.lower_river(max(@descent.goal, @cave.boundary.river - @descent.speed * seconds))
  @steps_due += seconds * pace * steps_per_second
  while @steps_due >= 1.0 {
    @steps_due -= 1.0
    @cave.step()
    streams.follow(edit @streams, @cave)
    @story.follow(@cave, @streams)
    @logbook.follow(@cave, @story.years)
    @history.follow(@cave, @streams, @story, @logbook)
    @motes.learn_ways(@cave)
  }

  @motes.advance(@cave, seconds)
  @party.advance(@cave, seconds)
}

// The rain and the ripples go by this, so they can move in a world that's otherwise still.
pub fn World.set_time(edit self, time: F64) { @time = time }

pub fn World.obey(edit self, request: Request) {
  // Only someone who takes hold of the river can stop it short of where it was going.
  claim request is :drag_river(_) or not (@descent.goal > old @descent.goal)

  match request {
    :tap(place) => if is_on_plateau(place, @cave.network.strata) { @toggle_sinkhole(place.x) }
    :add_sinkhole => @cave.open_sinkhole(@driest_place())
    :drag_river(height) => @descent = Descent { goal: height, speed: 30.0 }
    :deepen_valley => {
      goal = @cave.boundary.river - valley_drop
      if goal < @descent.goal { @descent = Descent { goal, speed: 8.0 } }
    }
  }
}

// The soil, down to the very bottom of a sinkhole, and the air just above it.
pub fn is_on_plateau(place: Vec2, strata: Strata) -> Bool {
  west_edge < place.x < cliff_x(place.y)
    and strata.plane_height(bed_count, place.x) - 1 < place.y < strata.ground_height(place.x) + 14
}

pub fn is_in_valley(place: Vec2) -> Bool { place.x > cliff_x(place.y) and place.y < 105 }

fn World.toggle_sinkhole(edit self, x: F32) {
  junctions = @cave.network.junctions
  tapped = @cave.boundary.sinkholes
    .filter(sinkhole => (junctions[sinkhole].x - x).abs() < funnels.radius)
    .min_by(sinkhole => (junctions[sinkhole].x - x).abs())
  if tapped is some(existing) {
    @cave.plug_sinkhole(existing)
  } else {
    @cave.open_sinkhole(@cave.junction_under(x))
  }
}

// The junction under the ground that's furthest from any sinkhole.
fn World.driest_place(self) -> Size {
  junctions = @cave.network.junctions
  places = List.filled_by(12, k => @cave.junction_under(F32(k) * 15 + 10))
  driest = places.max_by(place => {
    @cave.boundary.sinkholes.map(other => (junctions[other].x - junctions[place].x).abs()).min()
      else 0
  })

  driest else panic("there are twelve places")
}

// Whether the newest level is fully grown, and the river hasn't yet begun to leave it.
pub fn World.is_at_rest(self) -> Bool {
  @story.chapter(@cave) is :ripe | :ripe_and_last and @cave.boundary.river <= @descent.goal
}

pub fn World.stands(self) -> Stands {
  var stands: Stands = [0; most_stands]
  for k, level in @story.levels { stands[k] = F32(level) }
  stands
}
