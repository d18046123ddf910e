// The parts of a cave that change, kept so that it can be seen again as it was.
import ./cave { Cave, highest_river, lowest_river }
import ./rules/rock { Amount, Passage }
import ./water/table { Boundary }

// Hundreds of these are kept, and in a browser a list of numbers is far smaller than one of
// records.
pub type Snapshot {
  pub readonly tubes: List<Amount>,
  pub readonly canyons: List<Amount>,
  pub readonly heads: List<F64>,
  pub readonly boundary: Boundary,
}
  claim @tubes.size == @canyons.size
  claim lowest_river <= @boundary.river <= highest_river

pub fn Snapshot.new(cave: Cave) -> Snapshot {
  claim result.is_of(cave)

  Snapshot {
    tubes: cave.rock.passages.map(passage => passage.tube),
    canyons: cave.rock.passages.map(passage => passage.canyon),
    heads: cave.table.heads,
    boundary: cave.boundary,
  }
}

pub fn Snapshot.passages(self) -> List<Passage> {
  List.filled_by(@tubes.size, k => Passage { tube: @tubes[k], canyon: @canyons[k] })
}

// Whether a cave has just these passages, this water table, these sinkholes and this river.
pub spec fn Snapshot.is_of(self, cave: Cave) -> Bool {
  identical(@heads, cave.table.heads)
    and identical(@boundary, cave.boundary)
    and @tubes.size == cave.rock.passages.size
    and every k, passage in cave.rock.passages {
      @tubes[k] == passage.tube and @canyons[k] == passage.canyon
    }
}

// Whether no passage here is wider than it is in the cave, and the river is no lower.
pub spec fn Snapshot.leads_to(self, cave: Cave) -> Bool {
  @boundary.river >= cave.boundary.river
    and @tubes.size == cave.rock.passages.size
    and every k, passage in cave.rock.passages {
      @tubes[k] <= passage.tube and @canyons[k] <= passage.canyon
    }
}

// The same, of a later snapshot.
pub spec fn Snapshot.precedes(self, later: Snapshot) -> Bool {
  @boundary.river >= later.boundary.river
    and @tubes.size == later.tubes.size
    and every k in 0..@tubes.size {
      @tubes[k] <= later.tubes[k] and @canyons[k] <= later.canyons[k]
    }
}

// A cave that's rebuilt from a snapshot has passages of just the shapes that the original had.
pub proof fn shows_same_passages(snapshot: Snapshot, original: Cave, rebuilt: Cave) {
  require snapshot.is_of(original) and snapshot.is_of(rebuilt)
  require identical(original.network, rebuilt.network)
  claim rebuilt.rock.passages == original.rock.passages
  claim rebuilt.rock.acid_spent == original.rock.acid_spent
  claim every k in 0..original.network.joints.size {
    identical(rebuilt.channels.joints[k].shape, original.channels.joints[k].shape)
  }
}
