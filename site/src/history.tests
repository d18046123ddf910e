import random
import shading { vec2 }
import ./playing { left_alone, meddle, run_to_chapter, step, survey_at, top_tube }
import ./report { Report }
import ./story { Chapter }
import ./timeline { Timeline }
import ./world { World }

fn years_of(history: History) -> List<Int> { history.moments.map(moment => moment.year()) }

fn level_years(history: History) -> List<Int> {
  history.moments.filter(moment => moment.names_level).map(moment => moment.year())
}

test "however the cave is played with, each moment shows just what was there in its year" {
  set_time_limit(3m)
  seed = u16(each(0..3))
  var world = World.new(seed), rng = random.new(seed)
  var seen: List<(Cave, List<Stream>, Story, Logbook)> = [
    (world.cave, world.streams, world.story, world.logbook),
  ]
  for _ in 0..700 {
    levels = world.story.levels.size
    if levels > 0 { meddle(edit world, edit rng) }
    step(edit world)
    if world.story.years % 1000 == 0 or world.story.levels.size > levels {
      seen.push((world.cave, world.streams, world.story, world.logbook))
    }
  }

  expect world.history.moments.size == seen.size
  for (cave, streams, story, logbook) in seen {
    past = world.in_year(story.years)
    expect past.cave.rock == cave.rock and past.cave.channels == cave.channels
    expect past.cave.table.heads == cave.table.heads and past.cave.boundary == cave.boundary
    expect past.streams == streams and past.story == story and past.logbook == logbook
    expect past.funnels.map(funnel => funnel.junction) == cave.boundary.sinkholes
  }
}

test "at four frames a second, the first rock's totals and its levels' years are exactly these" {
  set_time_limit(3m)
  world = left_alone(3, 100_200, fps: 4)
  report = Report.new(world)
  expect report.passage_length == 1931 and report.rock_removed == 12_840
  expect Timeline.new(world).levels.map(level => level.year) == [10_650, 33_400, 56_200, 79_750]
}

test "the first rock's history has its levels, its river's course, and early totals and notes" {
  set_time_limit(3m)
  var world = left_alone(3, 100_000, fps: 12)
  [first, second, third, fourth] = level_years(world.history) else panic("there are four levels")
  expect first == 10_650 and (second - 33_500).abs() <= 300
  expect (third - 56_300).abs() <= 300 and (fourth - 79_850).abs() <= 300

  // The river only waits at these heights, and comes down a little in every step between them.
  chart = Timeline.new(world)
  rests = List
    .filled_by(chart.course.size, k => k)
    .filter(k => (chart.course.get(k + 1) else chart.now).year - chart.course[k].year > 50)
  expect rests.map(k => chart.course[k].river) == [80.0, 58.0, 36.0, 14.0]
  expect (chart.course[1].year - 27_600).abs() <= 50
  expect years_of(world.history)[9..14] == [9000, 10_000, 10_650, 11_000, 12_000]

  for (year, length, removed, chapter) in [
    (0, 0, 0, Chapter.seeping),
    (10_000, 14, 75, Chapter.seeping),
    (11_000, 140, 144, Chapter.breakthrough),
    (20_000, 400, 1958, Chapter.rounding),
  ] {
    report = Report.new(world.in_year(year))
    expect report.passage_length == length and report.chapter == chapter and report.river == 80.0
    expect report.rock_removed == removed and report.acid_spent == removed
  }

  opened = "Opened in year 10,850, with the river at 80 m"
  now = survey_at(top_tube, world)
  expect now.kind == :tube and now.size() == "4.2 m across" and now.dates()[0] == opened
  expect now.abandoned_since is some(since) and (since - 33_700).abs() <= 300
  then = survey_at(top_tube, world.in_year(20_000))
  expect then.kind == :tube and then.size() == "3.4 m across" and then.dates() == [opened]
  expect then.condition().starts_with("Flooded")
}

test "the README's first visit goes the same way at any frame rate" {
  set_time_limit(5m)
  var world = World.new(3)
  run_to_chapter(edit world, :finished, :wild, fps: each(4, 7, 30, 60, 144))
  expect 150.0 < world.time < 200.0
  expect level_years(world.history) is [10_650, _, _, _]

  past = world.in_year(20_000)
  expect Report.new(past).passage_length == 400 and Report.new(past).rock_removed == 1958
  for x in 160..=195 by 5 {
    (now, then) = (survey_at(vec2(F32(x), 76), world), survey_at(vec2(F32(x), 76), past))
    expect now.condition() == "Abandoned, so it keeps its shape." and now.stalactites() is not none
    expect then.condition().starts_with("Flooded") and then.longest_stalactite == 0
  }
}

test "after year 200,000 the moments stop growing in number, and a level's is never thinned" {
  set_time_limit(3m)
  var world = left_alone(3, 12_000, fps: 12)

  // Only the years pass here. The streams are dry until a late level is wanted.
  var story = Story.new(world.cave), history = History.new()
  dry = List.filled(world.streams.size, Stream {})
  while story.years <= 1_000_000 {
    history.follow(world.cave, dry, story, world.logbook)
    expect history.moments.size <= 201 + 50 + story.levels.size
    story.follow(world.cave, if story.years < 212_300 { dry[..] } else { world.streams[..] })
  }

  years = years_of(history)
  expect years[..201] == List.filled_by(201, k => k * 1000) and level_years(history) == [212_350]
  expect years.size > 225 and years == years.sorted() and years.last() == 1_000_000
}
