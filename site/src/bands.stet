// How much rock has been removed at each height.
import ./cave { Cave }
import ./land/network { Joint, Network }
import ./rules/rock { Passage }

// These are in meters. The beds dip and fold, so the lowest joints are below height 0.
pub const band_height = 2
pub const lowest_height = -12
pub const highest_height = 112

const band_count = (highest_height - lowest_height) / band_height

// The height at which a band starts.
pub fn floor_of(band: Int) -> Int { lowest_height + band * band_height }

// A height that's on the line between two bands is in the upper one.
fn band_at(height: F64) -> Int {
  (height / F64(band_height)).floor().to_int_clamped() - lowest_height / band_height
}

fn band_of(joint: Joint, network: Network) -> Int {
  band_at((F64(network.junctions[joint.a].y) + F64(network.junctions[joint.b].y)) / 2.0)
}

// The amount that has gone from each band, from the lowest.
pub fn rock_removed(cave: Cave) -> List<Int> {
  claim result.sum() == cave.rock.passages.sum(Passage.volume)

  var amounts = List.filled(band_count, 0)
  for k, passage in cave.rock.passages {
    invariant amounts.sum() == cave.rock.passages[..k].sum(Passage.volume)

    amounts[band_of(cave.network.joints[k], cave.network)] += passage.volume()
  }

  amounts
}
