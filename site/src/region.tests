import shading { vec2 }
import ./land/strata { bed_count }

// What's drawn at a place, if it's well away from any edge. This unfolds the beds, as shaders do.
fn scenery_at(place: Vec2, world: World) -> Region? {
  layers = world.cave.network.strata
  above_limestone = layers.flat_height(place) - layers.flat_plane(bed_count)
  above_ground = place.y - layers.ground_height(place.x)
  past_cliff = place.x - cliff_x(place.y)
  if past_cliff > 1.5 {
    return if place.y < 100 { :valley } else if place.y > 105 { :sky } else { none }
  }

  if past_cliff > -1.5 { return none }
  if above_limestone < -1.5 { return :rock }
  if above_limestone > 0 and above_ground < 10 { return :plateau }
  if above_ground > 15 { :sky } else { none }
}

test "the pointer is over whatever is drawn there" (seed: u16) {
  set_time_limit(2m)
  world = World.new(seed)
  for x in 0..270 by 3 {
    for y in 0..145 {
      place = vec2(F32(x), F32(y))
      if scenery_at(place, world) is some(drawn) { expect region_at(place, world) == drawn }
    }
  }
}
