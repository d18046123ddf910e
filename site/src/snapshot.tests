// This helper is for dripstone.tests. It's here because it sets a snapshot's heads, which only
// snapshot.stet and its own tests may do. Snapshots themselves are tested in history.tests.
import ./cave { Cave }

// A copy of a cave whose water is `air` meters under a joint's roof, at one of the joint's ends.
pub fn with_pool(cave: Cave, k: Size, junction: Size, air: F64) -> Cave {
  form = cave.channels.joints[k].shape
  var flooded = Snapshot.new(cave)
  flooded.heads[junction] =
    F64(cave.network.junctions[junction].y) + form.floor() + form.height() - air
  cave.rewound(flooded)
}
