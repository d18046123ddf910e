// What the person asks of the world: which rock, how fast, and any changes to it. Their requests
// wait here until the world's next frame.
import ../region { region_at }
import ../world { Request, World }
import ./hints
import ./lookback

pub table Pace | label: Str | factor: F64 {
  paused       | "Pause"    | 0.0
  steady       | "1×"       | 1.0
  fast         | "3×"       | 3.0
}

// The first rock was chosen for the cave that it makes.
pub const first_seed: u16 = 3

pub var seed = first_seed
pub var pace = Pace.steady

// A wild river cuts down by itself whenever a level is fully grown, until someone takes hold of it.
pub var is_river_wild = true

var waiting: List<Request> = []

pub fn ask(request: Request) {
  claim if lookback.picked_year is not none { identical(@waiting, old @waiting) }

  if lookback.picked_year is none { @waiting.push(request) }
}

pub fn set_pace(chosen: Pace) { @pace = chosen }

pub fn set_river_wild(is_wild: Bool) {
  claim if lookback.picked_year is not none { @is_river_wild == old @is_river_wild }

  if lookback.picked_year is none { @is_river_wild = is_wild }
}

pub fn start_again() {
  // The same seed wouldn't start another world.
  @seed = u16.wrap(Int(@seed) + 1 + Random.below(65_535))
  @waiting.clear()
  lookback.forget()
}

// Does what has been asked, and moves the world on.
pub fn carry_on(edit world: World, seconds: F64) {
  for request in replace(edit @waiting, []) {
    world.obey(request)
    if request is :tap(place) and region_at(place, world) == :plateau { hints.note_tap_on_ground() }
  }

  if @is_river_wild and @pace != :paused and world.is_at_rest() { world.obey(:deepen_valley) }
  world.advance(seconds, pace: @pace.factor)
}
