test "two equations" {
  // 4x - y = 2, and -2x + 3y = 4.
  equations = Equations { own: [4.0, 3.0], coefficients: [-1.0, -2.0], totals: [2.0, 4.0] }
  expect Solver.new(2, [(0, 1)]).solve(equations) == [1.0, 2.0]
}

type Unknown = Int where 0 <= it < 8

test "it finds the answers that any set of equations was built from" (
  pipes: List<(Unknown, Unknown, u8, u8)>,
  wanted: [i8; 8],
) {
  var links = List<(Size, Size)>()
  var equations = Equations {
    own: List.filled(8, 1.0),
    coefficients: [],
    totals: List.filled_by(8, k => F64(wanted[k])),
  }

  for (a, b, forward, back) in pipes {
    if a == b { continue }
    links.push((a, b))
    equations.coefficients.extend([-F64(back), -F64(forward)])
    equations.own[a] += F64(forward)
    equations.own[b] += F64(back)
    carried = F64(forward) * F64(wanted[a]) - F64(back) * F64(wanted[b])
    equations.totals[a] += carried
    equations.totals[b] -= carried
  }

  for k, answer in Solver.new(8, links).solve(equations) {
    expect (answer - F64(wanted[k])).abs() < 1e-6
  }
}
