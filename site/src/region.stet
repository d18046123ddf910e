// The parts of the picture, which each answer the pointer in their own way.
import shading { Vec2 }
import ./land/strata { cliff_x }
import ./world { World, is_in_valley, is_on_plateau }

pub type Region = sky | rock | plateau | valley

pub fn region_at(place: Vec2, world: World) -> Region {
  if is_in_valley(place) { return :valley }
  strata = world.cave.network.strata
  if is_on_plateau(place, strata) { return :plateau }
  if place.x <= cliff_x(place.y) and place.y < strata.ground_height(place.x) { :rock } else { :sky }
}
