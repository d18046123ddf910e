// What the page reads from the world that it's showing: the report, and whatever is at the pointer.
import ../lamp { Lamp }
import ../region { Region, region_at }
import ../report { Report }
import ../survey { Survey }
import ../world { World }
import ./hints
import ./lookback
import ./pointer

pub var report = Report {}
pub var region = Region.sky
pub var lamp = Lamp {}
pub var survey: Survey? = none

pub fn follow(world: World, seconds: F64) {
  @report = Report.new(world, is_past: lookback.is_looking_back)
  place = pointer.place()
  @region = if place is some(seen) { region_at(seen, world) } else { :sky }
  underground = if @region == :rock { place } else { none }
  @lamp.follow(underground, F32(seconds))
  @survey = if underground is some(lit) {
    Survey.near(lit, world.cave, world.logbook)
  } else {
    none
  }

  if @survey is not none { hints.note_survey() }
}
