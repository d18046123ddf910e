// One step's rain, followed from the sinkholes to the springs. The drainage and the bites come from
// floating-point estimates, but the rules here hold however wrong those are.
import ./drainage { Branch, Drainage, Fork }
import ./rock { Amount, Bite, Rock }
import ./shares

// The water that runs down one branch, and the acid that it starts out with.
pub data Current { from: Size, branch: Branch, water: Amount, acid: Amount }

// `water` and `acid` are what's waiting at each junction. Once `pour` has finished, that's what
// comes out at the springs.
pub type Flow {
  pub readonly rain: List<Amount>,
  pub readonly currents: List<Current> = [],
  pub readonly water: List<Amount>,
  pub readonly acid: List<Amount>,
}
  claim @water.size == @rain.size and @acid.size == @rain.size
  // No water is made or lost, at any junction or in all.
  claim every junction, fallen in @rain {
    fallen + entering(@currents, junction) == leaving(@currents, junction) + @water[junction]
  }
  claim @water.sum() == @rain.sum()

pub spec fn entering(currents: [Current], junction: Int) -> Int {
  currents.sum(current => if current.branch.to == junction { current.water } else { 0 })
}

pub spec fn leaving(currents: [Current], junction: Int) -> Int {
  currents.sum(current => if current.from == junction { current.water } else { 0 })
}

// Whether the currents that leave a junction are just its branches, one for each.
spec fn follows(currents: [Current], fork: Fork) -> Bool {
  currents.filter(current => current.from == fork.junction).map(current => current.branch)
    == fork.branches
}

spec fn total_ease(currents: [Current], junction: Int) -> Int {
  currents.sum(current => if current.from == junction { current.branch.ease } else { 0 })
}

// Whether each current has its share of the water that leaves its junction, in proportion to its
// ease and rounded down. That leaves less than one unit for each route to go anywhere else.
pub spec fn divides_by_ease(currents: [Current]) -> Bool {
  every current in currents {
    (current.water + 1) * total_ease(currents, current.from)
      > leaving(currents, current.from) * current.branch.ease
  }
}

pub spec fn favors_easier_routes(currents: [Current]) -> Bool {
  every a in currents {
    every b in currents {
      if a.from == b.from and a.branch.ease > b.branch.ease { a.water >= b.water }
    }
  }
}

// Whether `after` has the same shape as `before` wherever the currents have abandoned it.
pub spec fn spares_abandoned(currents: [Current], before: Rock, after: Rock) -> Bool {
  every joint, passage in before.passages {
    after.passages[joint] == passage or any current in currents {
      current.branch.joint == joint and not passage.is_abandoned(current.water)
    }
  }
}

pub spec fn is_no_narrower(before: Rock, after: Rock) -> Bool {
  after.walls == before.walls
    and every joint, passage in before.passages { after.passages[joint].contains(passage) }
}

spec fn can_take(current: Current, bite: Bite, rock: Rock) -> Bool {
  joint = current.branch.joint
  joint < rock.passages.size
    and not rock.passages[joint].is_abandoned(current.water)
    and min(min(bite.amount, current.acid), rock.room(joint, bite.form)) > 0
}

// Rain brings one unit of acid for each unit of water.
pub fn Flow.new(take rain: List<Amount>) -> Flow { Flow { water: rain, acid: rain, rain } }

// Sends the rain through the rock. `bite_of` says how much each current would like to dissolve.
pub fn pour(
  rain: List<Amount>,
  drainage: Drainage,
  edit rock: Rock,
  bite_of: pure fn(Current) -> Bite,
) -> Flow {
  require rain.size == drainage.ranks.size
  claim result.rain == rain

  // Except at a spring, the water entering a junction equals the water leaving it, and no acid is
  // left behind.
  claim every fork in drainage.forks {
    if not fork.branches.is_empty() {
      result.water[fork.junction] == 0 and result.acid[fork.junction] == 0
    }
  }

  // Water takes every branch of the drainage, and no other way.
  claim every fork in drainage.forks { follows(result.currents, fork) }
  claim every current in result.currents {
    any fork in drainage.forks {
      fork.junction == current.from and fork.branches.has(current.branch)
    }
  }

  claim divides_by_ease(result.currents)
  claim favors_easier_routes(result.currents)

  // The rock that's removed equals the acid that fell and didn't come out again.
  claim rock.acid_spent - old rock.acid_spent == rain.sum() - result.acid.sum()
  claim is_no_narrower(old rock, rock)
  claim spares_abandoned(result.currents, old rock, rock)

  // Some rock does go, if any current both wants it and can take it.
  claim rock.acid_spent > old rock.acid_spent
    or every current in result.currents { not can_take(current, bite_of(current), old rock) }

  var flow = Flow.new(rain)
  for rank in reverse 0..drainage.forks.size {
    // Water has only left the junctions upstream, so each is drained just once.
    invariant every current in flow.currents {
      drainage.ranks[current.from] is some(done) and done >= rank
    }

    invariant rock.acid_spent >= old rock.acid_spent
    invariant if rock.acid_spent == old rock.acid_spent {
      rock.passages == old rock.passages
        and every current in flow.currents { not can_take(current, bite_of(current), old rock) }
    }

    fork = drainage.forks[rank]
    if not fork.branches.is_empty() { flow.drain(fork, edit rock, bite_of) }
  }

  flow
}

// Sends on all that's waiting at one junction. Its claims are the pieces that `pour`'s are made of.
fn Flow.drain(edit self, fork: Fork, edit rock: Rock, bite_of: pure fn(Current) -> Bite) {
  spec earlier = old @currents

  proved require every branch in fork.branches { branch.to != fork.junction }
  proved require every current in @currents { current.from != fork.junction }
  proved require favors_easier_routes(@currents)
  proved require divides_by_ease(@currents)
  claim @rain == old @rain
  claim @water[fork.junction] == 0 and @acid[fork.junction] == 0
  claim every junction, waiting in old @acid {
    @acid[junction] <= waiting or any branch in fork.branches { branch.to == junction }
  }

  claim every junction, waiting in old @water {
    @water[junction] <= waiting or any branch in fork.branches { branch.to == junction }
  }

  claim @currents.size == earlier.size + fork.branches.size and every k, current in @currents {
    if k < earlier.size {
      current == earlier[k]
    } else {
      current.from == fork.junction and current.branch == fork.branches[k - earlier.size]
    }
  }

  claim follows(@currents, fork)
  claim every other: Fork {
    if other.junction != fork.junction and follows(earlier, other) { follows(@currents, other) }
  }

  claim divides_by_ease(@currents)
  claim favors_easier_routes(@currents)
  claim rock.acid_spent + @acid.sum() == old rock.acid_spent + old @acid.sum()
  claim is_no_narrower(old rock, rock)
  claim spares_abandoned(@currents, old rock, rock)
  claim rock.acid_spent >= old rock.acid_spent
  claim if rock.acid_spent == old rock.acid_spent {
    rock.passages == old rock.passages and every k, current in @currents {
      k < earlier.size or not can_take(current, bite_of(current), old rock)
    }
  }

  eases = fork.branches.map(branch => branch.ease)
  waters = shares.divide(@water[fork.junction], eases)
  acids = shares.divide(@acid[fork.junction], eases)
  prove every route, ease in eases { (waters[route] + 1) * eases.sum() > waters.sum() * ease }
  for route, branch in fork.branches {
    invariant @water[fork.junction] == waters.sum() - waters[..route].sum()
    invariant @acid[fork.junction] == acids.sum() - acids[..route].sum()

    invariant leaving(@currents, fork.junction) == waters[..route].sum()
    invariant total_ease(@currents, fork.junction) == eases[..route].sum()
    invariant every other in earlier {
      leaving(@currents, other.from) == leaving(earlier, other.from)
        and total_ease(@currents, other.from) == total_ease(earlier, other.from)
    }

    invariant rock.acid_spent >= old rock.acid_spent
    invariant if rock.acid_spent == old rock.acid_spent {
      rock.passages == old rock.passages and every k, current in @currents {
        k < earlier.size or not can_take(current, bite_of(current), old rock)
      }
    }

    invariant @currents.size == earlier.size + route
    invariant every k, current in @currents {
      if k < earlier.size {
        current == earlier[k]
      } else {
        current.from == fork.junction
          and current.branch == fork.branches[k - earlier.size]
          and current.water == waters[k - earlier.size]
      }
    }

    current = Current { from: fork.junction, branch, water: waters[route], acid: acids[route] }
    @run(current, edit rock, bite_of(current))
  }
}

// A current can't spend more acid than it has.
fn Flow.run(edit self, current: Current, edit rock: Rock, bite: Bite) {
  affordable = Bite { ..bite, amount: min(bite.amount, current.acid) }
  spent = rock.dissolve(current.branch.joint, current.water, affordable)
  @water[current.from] -= current.water
  @acid[current.from] -= current.acid
  @water[current.branch.to] += current.water
  @acid[current.branch.to] += current.acid - spent
  @currents.push(current)
}
