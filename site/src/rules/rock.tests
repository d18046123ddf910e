fn limestone_and_shale() -> Rock {
  Rock.new([:limestone(Passage { tube: 1000, canyon: 300 }), :insoluble])
}

test "a tube and a canyon each grow until their limestone runs out" {
  var rock = limestone_and_shale()
  expect rock.dissolve(0, 500, Bite { form: :tube, amount: 700 }) == 700
  expect rock.dissolve(0, 500, Bite { form: :tube, amount: 700 }) == 300
  expect rock.dissolve(0, 500, Bite { form: :canyon, amount: 200 }) == 200
  expect rock.passages[0] == Passage { tube: 1000, canyon: 200 }
  expect rock.acid_spent == 1200
}

test "shale costs the water nothing, and loses nothing" (water: Amount, bite: Bite) {
  var rock = limestone_and_shale()
  expect rock.dissolve(1, water, bite) == 0
  expect rock.passages[1] == Passage {}
}

test "a trickle widens a crack, but not a passage that a stream made" {
  var rock = limestone_and_shale()
  expect rock.dissolve(0, 10, Bite { form: :tube, amount: 500 }) == 500
  expect rock.dissolve(0, 10, Bite { form: :tube, amount: 5 }) == 0
  expect rock.dissolve(0, 11, Bite { form: :tube, amount: 5 }) == 5
}
