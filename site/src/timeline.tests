// The first rock's, left alone to a year after its last level.
fn finished(year: Int) -> Timeline {
  Timeline {
    levels: [Gauging { year: 10_650, river: 80.0 }, Gauging { year: 79_850, river: 14.0 }],
    now: Gauging { year, river: 14.0 },
  }
}

test "however long a finished cave runs, the years up to its last level keep most of the width" (
  later: u32,
) {
  chart = finished(79_850 + later)
  expect chart.place_of(0) == 0.0 and chart.place_of(chart.now.year) == 1.0
  expect chart.place_of(79_850) >= 0.75
  expect chart.place_of(79_000) < chart.place_of(79_850) < chart.place_of(80_000)
}

test "the years are spread evenly until the river is at its lowest" {
  chart = Timeline { ..finished(0), now: Gauging { year: 400_000, river: 14.5 } }
  expect chart.place_of(100_000) == 0.25
  expect Timeline {}.place_of(5000) == 0.25
}

expect Timeline {}.ticks() == [0, 5000, 10_000, 15_000, 20_000]
expect finished(100_000).ticks() == [0, 20_000, 40_000, 60_000, 80_000, 100_000]
expect finished(2_000_000).ticks() == [0, 20_000, 40_000, 60_000]

test "a place on the chart gives back the year that's drawn there, squeezed or not" {
  chart = finished(each(79_850, 100_000, 2_000_000))
  for year in 0..=chart.now.year by 1550 { expect chart.year_at(chart.place_of(year)) == year }
  expect chart.year_at(-0.3) == 0 and chart.year_at(1.7) == chart.now.year
}

const few = Timeline { moments: [0, 10_000, 10_650, 11_000] }

expect [5000, 5001, 10_325, 10_326, 19_000].map(year => few.nearest(year))
  == [0, 10_000, 10_000, 10_650, 11_000]

expect few.before(none) == 11_000 and few.before(11_000) == 10_650 and few.before(0) == 0
expect few.after(none) is none and few.after(10_000) == 10_650 and few.after(11_000) == 11_000
