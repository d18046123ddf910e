import ./rock { Passage, Wall }

const limestone = Wall.limestone(Passage { tube: 1_000_000, canyon: 1_000_000 })

// Junction 3 forks to 1 and 2, which both drain to the spring at 0. Joint 3 is the easy way.
fn diamond() -> Drainage {
  var drainage = Drainage.new(4)
  drainage.add(Fork { junction: 0, branches: [] })
  drainage.add(Fork { junction: 1, branches: [Branch { joint: 0, to: 0, ease: 1 }] })
  drainage.add(Fork { junction: 2, branches: [Branch { joint: 1, to: 0, ease: 1 }] })
  drainage.add(Fork {
    junction: 3,
    branches: [Branch { joint: 2, to: 1, ease: 1 }, Branch { joint: 3, to: 2, ease: 3 }],
  })

  drainage
}

fn half_its_acid(current: Current) -> Bite { Bite { form: :tube, amount: current.acid / 2 } }

test "water divides, joins again, and spends its acid on the way" {
  var rock = Rock.new([limestone, :insoluble, limestone, limestone])
  flow = pour([0, 0, 0, 800], diamond(), edit rock, half_its_acid)
  expect flow.currents.map(current => (current.branch.joint, current.water))
    == [(2, 200), (3, 600), (1, 600), (0, 200)]
  expect rock.passages.map(passage => passage.tube) == [50, 0, 100, 300]
  expect flow.water == [800, 0, 0, 0]
  expect flow.acid == [350, 0, 0, 0]
}

test "a greedy bite only gets the acid that there is" {
  var rock = Rock.new([limestone, limestone, limestone, limestone])
  flow = pour([0, 40, 0, 0], diamond(), edit rock, _ => Bite { form: :canyon, amount: 999 })
  expect rock.passages[0] == Passage { canyon: 40 }
  expect rock.acid_spent == 40 and flow.acid[0] == 0
}

test "a fork divides its water by ease, and sends it only along its own branches" (
  fallen: u16,
  first: u8,
  second: u8,
) {
  branches: List<Branch> = [
    Branch { joint: 1, to: 0, ease: Int(first) + 1 },
    Branch { joint: 0, to: 1, ease: Int(second) + 1 },
  ]
  var drainage = Drainage.new(3), rock = Rock.new([limestone, limestone])
  drainage.add(Fork { junction: 0, branches: [] })
  drainage.add(Fork { junction: 1, branches: [] })
  drainage.add(Fork { junction: 2, branches: branches })
  flow = pour([0, 0, fallen], drainage, edit rock, _ => Bite { form: :tube, amount: 0 })
  expect flow.currents.map(current => current.branch) == branches
  exact = F64(fallen) * (F64(first) + 1.0) / (F64(first) + F64(second) + 2.0)
  expect (F64(flow.water[0]) - exact).abs() < 1.0 and flow.water[0] + flow.water[1] == fallen
  expect flow.acid == flow.water
}
