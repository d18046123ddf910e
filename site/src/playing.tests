// Helpers for the tests that play a world through its years, without a page.
import random { Rng }
import shading { vec2 }
import ./survey { Survey }
import ./world { World }

// A frame that's long enough for one step, and never for two.
pub fn step(edit world: World) {
  year = world.story.years
  while world.story.years == year { world.advance(1.0 / 12.0) }
}

// The river cuts down by itself, as it does on the page.
pub fn leave_alone(edit world: World, until_year: Int) {
  while world.story.years < until_year {
    if world.is_at_rest() { world.obey(:deepen_valley) }
    step(edit world)
  }
}

pub fn tap_ground(edit world: World, x: F32) {
  world.obey(:tap(vec2(x, world.cave.network.strata.ground_height(x))))
}

// Now and then, opens or plugs a sinkhole, or drags the river down.
pub fn meddle(edit world: World, edit rng: Rng) {
  match rng.below(150) {
    0 | 1 => tap_ground(edit world, F32(rng.between(0, 180)))
    2 => if rng.choice(world.cave.boundary.sinkholes) is some(sinkhole) {
      tap_ground(edit world, world.cave.network.junctions[sinkhole].x)
    }
    3 => world.obey(:drag_river(world.cave.boundary.river - rng.float() * 15.0))
    else => {}
  }
}

// The first rock's top tube.
pub fn top_tube(world: World) -> Survey {
  Survey.near(vec2(172, 75.4), world.cave, world.logbook) else panic("there's no passage there")
}
