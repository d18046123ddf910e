// One step's rain, followed from the sinkholes to the springs. The drainage and the bites come from
// floating-point estimates, but the rules here hold however wrong those are.
import ./drainage { Branch, Drainage, Fork }
import ./rock { Amount, Bite, Rock }
import ./shares

// The water that runs down one branch, and the acid that it starts out with.
pub data Current { from: Size, branch: Branch, water: Amount, acid: Amount }

// `water` and `acid` are what's waiting at each junction. Once `pour` has finished, that's what
// comes out at the springs.
pub type Flow {
  pub readonly rain: List<Amount>,
  pub readonly currents: List<Current> = [],
  pub readonly water: List<Amount>,
  pub readonly acid: List<Amount>,
}
  claim @water.size == @rain.size and @acid.size == @rain.size
  // No water is made or lost, at any junction or in all.
  claim every junction, fallen in @rain {
    fallen + entering(@currents, junction) == leaving(@currents, junction) + @water[junction]
  }
  claim @water.sum() == @rain.sum()

spec fn entering(currents: [Current], junction: Int) -> Int {
  currents.sum(current => if current.branch.to == junction { current.water } else { 0 })
}

spec fn leaving(currents: [Current], junction: Int) -> Int {
  currents.sum(current => if current.from == junction { current.water } else { 0 })
}

spec fn favors_easier_routes(currents: [Current]) -> Bool {
  every a in currents {
    every b in currents {
      if a.from == b.from and a.branch.ease > b.branch.ease { a.water >= b.water }
    }
  }
}

// Whether `after` has the same shape as `before` wherever the currents have abandoned it.
spec fn spares_abandoned(currents: [Current], before: Rock, after: Rock) -> Bool {
  every joint, passage in before.passages {
    after.passages[joint] == passage or any current in currents {
      current.branch.joint == joint and not passage.is_abandoned(current.water)
    }
  }
}

spec fn is_no_narrower(before: Rock, after: Rock) -> Bool {
  after.walls == before.walls
    and every joint, passage in before.passages { after.passages[joint].contains(passage) }
}

// Rain brings one unit of acid for each unit of water.
pub fn Flow.new(take rain: List<Amount>) -> Flow { Flow { water: rain, acid: rain, rain } }

// Sends the rain through the rock. `bite_of` says how much each current would like to dissolve.
pub fn pour(
  rain: List<Amount>,
  drainage: Drainage,
  edit rock: Rock,
  bite_of: pure fn(Current) -> Bite,
) -> Flow {
  require rain.size == drainage.ranks.size
  claim result.rain == rain

  // Except at a spring, the water entering a junction equals the water leaving it.
  claim every fork in drainage.forks {
    if not fork.branches.is_empty() { result.water[fork.junction] == 0 }
  }

  claim favors_easier_routes(result.currents)

  // The rock that's removed equals the acid that fell and didn't come out again.
  claim rock.acid_spent - old rock.acid_spent == rain.sum() - result.acid.sum()
  claim is_no_narrower(old rock, rock)
  claim spares_abandoned(result.currents, old rock, rock)

  var flow = Flow.new(rain)
  for rank in reverse 0..drainage.forks.size {
    invariant every current in flow.currents {
      drainage.ranks[current.from] is some(done) and done >= rank
    }

    fork = drainage.forks[rank]
    if not fork.branches.is_empty() { flow.drain(fork, edit rock, bite_of) }
  }

  flow
}

// Sends on all that's waiting at one junction. Its claims are the pieces that `pour`'s are made of.
fn Flow.drain(edit self, fork: Fork, edit rock: Rock, bite_of: pure fn(Current) -> Bite) {
  spec earlier = old @currents

  proved require every branch in fork.branches { branch.to != fork.junction }
  proved require every current in @currents { current.from != fork.junction }
  proved require favors_easier_routes(@currents)
  claim @rain == old @rain
  claim @water[fork.junction] == 0
  claim every junction, waiting in old @water {
    @water[junction] <= waiting or any branch in fork.branches { branch.to == junction }
  }

  claim @currents.size >= earlier.size and every k, current in @currents {
    if k < earlier.size { current == earlier[k] } else { current.from == fork.junction }
  }

  claim favors_easier_routes(@currents)
  claim rock.acid_spent + @acid.sum() == old rock.acid_spent + old @acid.sum()
  claim is_no_narrower(old rock, rock)
  claim spares_abandoned(@currents, old rock, rock)

  eases = fork.branches.map(branch => branch.ease)
  waters = shares.divide(@water[fork.junction], eases)
  acids = shares.divide(@acid[fork.junction], eases)
  for route, branch in fork.branches {
    invariant @water[fork.junction] == waters.sum() - waters[..route].sum()

    invariant @currents.size == earlier.size + route
    invariant every k, current in @currents {
      if k < earlier.size {
        current == earlier[k]
      } else {
        current.from == fork.junction
          and current.branch.ease == eases[k - earlier.size]
          and current.water == waters[k - earlier.size]
      }
    }

    current = Current { from: fork.junction, branch, water: waters[route], acid: acids[route] }
    @run(current, edit rock, bite_of(current))
  }
}

// A current can't spend more acid than it has.
fn Flow.run(edit self, current: Current, edit rock: Rock, bite: Bite) {
  affordable = Bite { ..bite, amount: min(bite.amount, current.acid) }
  spent = rock.dissolve(current.branch.joint, current.water, affordable)
  @water[current.from] -= current.water
  @acid[current.from] -= current.acid
  @water[current.branch.to] += current.water
  @acid[current.branch.to] += current.acid - spent
  @currents.push(current)
}
