// Leaves the first rock alone to year 2,000,000, and checks that its history is still of use.
import shading { vec2 }
import ../site/src/report { Report }
import ../site/src/survey { Survey }
import ../site/src/timeline { Timeline }
import ../site/src/world { World }

fn totals(world: World, year: Int) -> (Int, Int) {
  report = Report.new(world.in_year(year))
  (report.passage_length, report.rock_removed)
}

fn top_tube_note(world: World) -> Text? {
  (try Survey.near(vec2(172, 75.4), world.cave, world.logbook)).stalactites()
}

fn main() -> u8 {
  var world = World.new(3)
  while world.story.years < 2_000_000 {
    if world.is_at_rest() { world.obey(:deepen_valley) }
    world.advance(1.0 / 12.0)
  }

  chart = Timeline.new(world)
  share = chart.place_of(chart.levels[3].year)
  picked = chart.nearest(chart.year_at(chart.place_of(20_400)))
  Console.print("There are {chart.moments.size} moments, and the levels have {share} of the chart.")
  is_right = chart.moments.size <= 201 + 50 + 4
    and share >= 0.5
    and chart.moments[9..13] == [9000, 10_000, 10_650, 11_000]
    and [0, 10_000, 11_000, picked].map(year => totals(world, year))
      == [(0, 0), (14, 75), (140, 144), (400, 1958)]
    and top_tube_note(world) == "Stalactites up to 2.8 m long"
    and top_tube_note(world.in_year(100_000)) == "Stalactites up to 1.3 m long"
  Console.print(if is_right { "The history is as expected." } else { "The history is wrong." })
  if is_right { 0 } else { 1 }
}
