// What the page says about the world in words and figures.
import ./cave { highest_river }
import ./land/shape { passable_width, units_per_cubic_meter }
import ./story { Chapter }
import ./world { World }

// Lengths are in meters, and amounts in cubic meters of rock.
pub data Report {
  chapter: Chapter = :seeping,
  years: Int = 0,
  levels: List<F64> = [],
  river: F64 = highest_river,
  passage_length: Int = 0,
  rock_removed: Int = 0,
  acid_spent: Int = 0,
}

// The present's years are rounded down, since they pass too fast to read. A moment's are exact, as
// they are in the chart.
pub fn Report.new(world: World, is_past: Bool = false) -> Report {
  claim result.rock_removed == result.acid_spent

  var length = 0.0
  for k, joint in world.cave.network.joints {
    if world.cave.channels.joints[k].width >= passable_width { length += joint.length }
  }

  Report {
    chapter: world.story.chapter(world.cave),
    years: if is_past { world.story.years } else { world.story.years / 500 * 500 },
    levels: world.story.levels,
    river: world.cave.boundary.river,
    passage_length: length.round().to_int_clamped(),
    rock_removed: cubic_meters(world.cave.rock.passages.sum(passage => passage.volume())),
    acid_spent: cubic_meters(world.cave.rock.acid_spent),
  }
}

fn cubic_meters(amount: Int) -> Int { (F64(amount) / units_per_cubic_meter).to_int_clamped() }
