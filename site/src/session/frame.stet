// One frame of the page: the world moves on or is looked back at, and the page's state follows it.
import shading { Vec2 }
import ../world { World }
import ./lookback
import ./readings
import ./requests { carry_on }
import ./viewpoint

// Moves the world on by one frame, in a window of this size. While a year is picked the world
// waits, and `past` is what's shown in its place.
pub fn run(edit world: World, edit past: World?, window: Vec2, seconds: F64) {
  claim world.cave.grew_from(old world.cave)

  // Looking back leaves the world as it is, and whatever has been asked of it waits.
  claim if old lookback.picked_year is not none {
    identical(world, old world) and carry_on never called
  }

  if lookback.picked_year is some(year) {
    look_back(world, year, edit past, seconds)
  } else {
    past = none
    carry_on(edit world, seconds)
  }

  shown = past else world
  viewpoint.set_window(window)
  readings.follow(shown, seconds)
  lookback.follow(world, shown)
}

// Makes `past` the world as it was in a year. That's slow to rebuild, so the last frame's is kept
// if it's of the same year. Its clock runs on from that frame's, so the rain doesn't jump.
fn look_back(world: World, year: Int, edit past: World?, seconds: F64) {
  time = (past?.time else world.time) + seconds
  var then = past.take() else world.in_year(year)
  if then.story.years != year { then = world.in_year(year) }
  then.set_time(time)
  past = then
}
