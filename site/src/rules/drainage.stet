// Which way water runs from each junction. A junction can only drain to ones that were added before
// it, so water never runs in a circle.
import ./shares { Ease }

// A way out of a junction, along `joint` to the junction `to`.
pub data Branch { joint: Size, to: Size, ease: Ease }

// A fork with no branches is a spring, where water leaves the rock.
pub data Fork { junction: Size, branches: List<Branch> }

// `forks` go from downstream to upstream, and `ranks` says where each junction is among them.
pub type Drainage { pub readonly forks: List<Fork> = [], pub readonly ranks: List<Size?> }
  claim every rank, fork in @forks {
    fork.junction < @ranks.size and @ranks[fork.junction] == rank
  }
  claim every rank, fork in @forks {
    every branch in fork.branches {
      branch.to < @ranks.size and @ranks[branch.to] is some(lower) and lower < rank
    }
  }
  claim every junction, rank in @ranks {
    if rank is some(given) { given < @forks.size and @forks[given].junction == junction }
  }

pub fn Drainage.new(junction_count: Size) -> Drainage {
  Drainage { ranks: List.filled(junction_count, none) }
}

pub fn Drainage.has(self, junction: Size) -> Bool {
  junction < @ranks.size and @ranks[junction] is not none
}

pub fn Drainage.add(edit self, take fork: Fork) {
  proved require not @has(fork.junction)
  proved require every branch in fork.branches { @has(branch.to) }

  @ranks[fork.junction] = @forks.size
  @forks.push(fork)
}
