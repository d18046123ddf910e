// Helpers for the tests that play a world through its years, without a page.
//
// Each run gives its `fps`, or frames a second, since that moves the figures a little. The river
// sinks once in a frame, and a run ends with a whole frame. At 12, a frame is one step of 50 years.
// At 4, which is the rate of the tests' pages, it's three steps.
import random { Rng }
import shading { Vec2, vec2 }
import ./story { Chapter }
import ./survey { Survey }
import ./world { World }

// A place in the first rock's top tube.
pub const top_tube = vec2(172, 75.4)

// A wild river cuts down by itself, as it does on the page. A held one waits to be lowered.
pub type River = wild | held

pub fn run_frame(edit world: World, river: River, fps: Int) {
  if river == :wild and world.is_at_rest() { world.obey(:deepen_valley) }
  world.advance(1.0 / F64(fps))
}

pub fn run_for_seconds(edit world: World, seconds: Int, river: River, fps: Int) {
  for _ in 0..seconds * fps { run_frame(edit world, river, fps) }
}

pub fn run_to_year(edit world: World, year: Int, river: River, fps: Int) {
  while world.story.years < year { run_frame(edit world, river, fps) }
}

pub fn chapter_of(world: World) -> Chapter { world.story.chapter(world.cave) }

// The test fails unless the chapter comes in the world's first four minutes.
pub fn run_to_chapter(edit world: World, chapter: Chapter, river: River, fps: Int) {
  while chapter_of(world) != chapter and world.time < 240.0 { run_frame(edit world, river, fps) }
  expect chapter_of(world) == chapter
}

// Runs until the chapter changes or the seconds are up, and returns the chapter that it's then in.
pub fn next_chapter_within(edit world: World, seconds: Int, river: River, fps: Int) -> Chapter {
  before = chapter_of(world)
  for _ in 0..seconds * fps {
    run_frame(edit world, river, fps)
    if chapter_of(world) != before { break }
  }

  chapter_of(world)
}

// A rock that nobody has touched, and whose river is wild.
pub fn left_alone(seed: u16, year: Int, fps: Int) -> World {
  var world = World.new(seed)
  run_to_year(edit world, year, :wild, fps)
  world
}

pub fn step(edit world: World) {
  run_to_year(edit world, world.story.years + 1, :held, fps: 12)
}

pub fn sinkhole_places(world: World) -> List<F32> {
  world.cave.boundary.sinkholes.map(junction => world.cave.network.junctions[junction].x)
}

pub fn tap_ground(edit world: World, x: F32) {
  world.obey(:tap(vec2(x, world.cave.network.strata.ground_height(x))))
}

// Every rock starts with a sinkhole at each of these distances from the left.
pub const first_sinkholes: [F32; 2] = [25, 90]

// Plugs them, or opens them again.
pub fn tap_first_sinkholes(edit world: World) {
  for x in first_sinkholes { tap_ground(edit world, x) }
}

// Now and then, opens or plugs a sinkhole, or drags the river down.
pub fn meddle(edit world: World, edit rng: Rng) {
  match rng.below(150) {
    0 | 1 => tap_ground(edit world, F32(rng.between(0, 180)))
    2 => if rng.choice(world.cave.boundary.sinkholes) is some(sinkhole) {
      tap_ground(edit world, world.cave.network.junctions[sinkhole].x)
    }
    3 => world.obey(:drag_river(world.cave.boundary.river - rng.float() * 15.0))
    else => {}
  }
}

pub fn survey_at(place: Vec2, world: World) -> Survey {
  Survey.near(place, world.cave, world.logbook) else panic("there's no passage there")
}
