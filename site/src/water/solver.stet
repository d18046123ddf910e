// Solves many linear equations that each mention only a few unknowns, by Gaussian elimination.
// A tube carries a billion times more than a hairline, which would stall an iterative method.

// An equation's coefficient for another equation's unknown. `term` is its position among the
// coefficients that `solve` is given.
data Term { unknown: u32, term: u32 }

// Equation k's own unknown is k. `earlier` are the unknowns that have to be taken out of it first,
// in order, and `later` are those that are then left in it.
data Row { terms: List<Term> = [], earlier: List<u32> = [], later: List<u32> = [] }

// Which unknowns are linked never changes, so the order of elimination is planned once.
pub type Solver { rows: List<Row>, order: List<u32> }

// Link k, from a to b, stands for two coefficients. Number 2k is b's in the equation for a, and
// number 2k + 1 is a's in the equation for b.
pub fn Solver.new(size: Size, links: [(Size, Size)]) -> Solver {
  var rows = List.filled(size, Row {}), neighbors = List.filled(size, Set<u32>())
  for k, (a, b) in links {
    rows[a].terms.push(Term { unknown: u32(b), term: u32(2 * k) })
    rows[b].terms.push(Term { unknown: u32(a), term: u32(2 * k + 1) })
    neighbors[a].add(u32(b))
    neighbors[b].add(u32(a))
  }

  var order = List<u32>(), waiting = List.filled_by(size, k => u32(k))
  while not waiting.is_empty() {
    next = waiting.swap_remove(least_linked(waiting, neighbors))
    order.push(next)
    for other in neighbors[next] {
      rows[next].later.push(other)
      rows[other].earlier.push(next)
    }

    bypass(next, rows[next].later, edit neighbors)
  }

  Solver { rows, order }
}

// Taking the unknown with the fewest links first keeps the equations short.
fn least_linked(waiting: [u32], neighbors: [Set<u32>]) -> Size {
  var best = 0
  for k, unknown in waiting {
    if neighbors[unknown].size < neighbors[waiting[best]].size { best = k }
  }

  best
}

// Eliminating an unknown links all of its neighbors to each other.
fn bypass(gone: u32, around: [u32], edit neighbors: [Set<u32>]) {
  for a in around {
    _ = neighbors[a].swap_remove(gone)
    for b in around {
      if a != b { neighbors[a].add(b) }
    }
  }
}

// `own` has each unknown's coefficient in its own equation. There's no pivoting, so that has to
// outweigh its coefficients in all the others.
pub data Equations { own: List<F64>, coefficients: List<F64>, totals: List<F64> }

pub fn Solver.solve(self, take equations: Equations) -> List<F64> {
  Equations { own, coefficients, totals } = take equations
  var answers = totals, scratch = List.filled(@rows.size, 0.0)
  var reduced = List<F64>(), starts = List.filled(@rows.size, u32(0))

  // Each equation is reduced until its own unknown has a coefficient of 1, and only later ones
  // remain. Their coefficients go in `reduced`.
  for k in @order {
    row = @rows[k]
    scratch[k] = own[k]
    for term in row.terms { scratch[term.unknown] += coefficients[term.term] }
    for done in row.earlier {
      (factor, start) = (replace(edit scratch[done], 0.0), starts[done])
      for at, other in @rows[done].later { scratch[other] -= factor * reduced[start + at] }
      answers[k] -= factor * answers[done]
    }

    pivot = replace(edit scratch[k], 0.0)
    starts[k] = u32(reduced.size)
    for other in row.later { reduced.push(replace(edit scratch[other], 0.0) / pivot) }
    answers[k] /= pivot
  }

  for k in reverse @order {
    for at, other in @rows[k].later { answers[k] -= reduced[starts[k] + at] * answers[other] }
  }

  answers
}
