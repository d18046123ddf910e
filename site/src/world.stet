// The cave, and all that goes on in and around it. None of it is on the GPU.
import shading { Vec2 }
import ./cave { Cave, highest_river }
import ./funnels { Funnel }
import ./land/strata { Strata, cliff_x }
import ./land/terraces { Stands }
import ./story { Story }
import ./streams { Stream }

const steps_per_second = 12.0

// How fast the river can follow a drag, in meters a second.
const river_speed = 30.0

// What a person can do to the world.
pub type Request = tap(Vec2) | drag_river(height: F64)

// `time` is in seconds of watching, and `steps_due` is how far the cave has fallen behind it.
pub type World {
  pub readonly cave: Cave,
  pub readonly streams: List<Stream>,
  pub readonly funnels: List<Funnel> = [],
  pub readonly story: Story = Story.new(),
  pub readonly time: F64 = 0.0,
  steps_due: F64 = 0.0,
  river_goal: F64 = highest_river,
}

pub fn World.new(seed: u16) -> World {
  var young = Cave.new(seed)
  young.open_sinkhole(young.junction_under(25))
  young.open_sinkhole(young.junction_under(90))
  World { streams: List.filled(young.network.joints.size, Stream {}), cave: young }
}

pub fn World.advance(edit self, seconds: F64) {
  @time += seconds
  funnels.follow(edit @funnels, @cave, F32(seconds))
  @cave.lower_river(max(@river_goal, @cave.boundary.river - river_speed * seconds))
  @steps_due += seconds * steps_per_second
  while @steps_due >= 1.0 {
    @steps_due -= 1.0
    @cave.step()
    streams.follow(edit @streams, @cave.flow)
    @story.follow(@cave, @streams)
  }
}

pub fn World.obey(edit self, request: Request) {
  match request {
    :tap(place) => if is_on_plateau(place, @cave.network.strata) { @toggle_sinkhole(place.x) }
    :drag_river(height) => @river_goal = height
  }
}

// The soil, and the air just above it.
pub fn is_on_plateau(place: Vec2, strata: Strata) -> Bool {
  -8 < place.x < cliff_x(place.y) and -9 < place.y - strata.ground_height(place.x) < 14
}

pub fn is_in_valley(place: Vec2) -> Bool { place.x > cliff_x(place.y) and place.y < 105 }

fn World.toggle_sinkhole(edit self, x: F32) {
  junction = @cave.junction_under(x)
  junctions = @cave.network.junctions
  near = @cave.boundary.sinkholes.first_where(
    other => (junctions[other].x - junctions[junction].x).abs() < funnels.radius
  )
  if near is some(existing) { @cave.plug_sinkhole(existing) } else { @cave.open_sinkhole(junction) }
}

pub fn World.stands(self) -> Stands {
  var stands: Stands = [0; 9]
  for k, level in @story.levels { stands[k] = F32(level) }
  stands
}
