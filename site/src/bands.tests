import ./land/shape { units_per_cubic_meter }
import ./playing { left_alone }

expect [0.0, 1.99, 2.0, 76.0, 77.99, 78.0].map(y => floor_of(band_at(y))) == [0, 0, 2, 76, 76, 78]
expect [-0.01, -2.0, -2.01].map(y => floor_of(band_at(y))) == [-2, -2, -4]

test "every joint of every rock is in a band" (seed: u16) {
  set_time_limit(2m)
  network = Network.new(seed)
  for joint in network.joints { expect 0 <= band_of(joint, network) < band_count }
}

test "the first rock's bars make four peaks, each just under a height where the river waited" {
  set_time_limit(3m)
  var world = left_alone(3, 100_000, fps: 12)
  amounts = rock_removed(world.cave)
  peaks = List.filled_by(band_count, band => band).filter(band => {
    amounts[max(band - 5, 0)..min(band + 6, band_count)].max() == amounts[band]
      and amounts[band] * 4 > (amounts.max() else 0)
  })

  expect peaks.map(floor_of) == [10, 32, 54, 76]

  early = rock_removed(world.in_year(20_000).cave)
  longest = early.max() else 0
  expect early.find(longest).map(floor_of) == 76
  expect (F64(longest) / units_per_cubic_meter).to_fixed(1) == "976.9"
}
