import ./playing { left_alone, survey_at }

const along = Joint { a: 0, b: 1, course: :along, length: 3.0, opening: 0.04 }

fn shape_of(radius: F64, slot_depth: F64) -> Shape {
  Shape { radius, slot_width: min(slot_depth, 0.8), slot_depth, center: 0.0 }
}

expect kind_of(along, shape_of(0.2, 0.3)) == :fissure
expect kind_of(along, shape_of(1.5, 0.3)) == :tube
expect kind_of(along, shape_of(0.2, 2.0)) == :canyon
expect kind_of(along, shape_of(1.5, 2.0)) == :keyhole
expect kind_of(Joint { ..along, course: :across }, shape_of(0.2, 2.0)) == :shaft
expect kind_of(Joint { ..along, course: :across }, shape_of(1.5, 2.0)) == :tube

test "a survey gives a passage's size, and says what the water is doing" {
  stream = Survey {
    kind: :keyhole,
    shape: shape_of(1.5, 2.0),
    stream: 0.42,
    water_depth: 0.5,
    opening: none,
    abandoned_since: none,
  }

  expect stream.size() == "3.0 m across, with a slot 2.0 m deep"
  expect stream.condition() == "A stream of 42% of a sinkhole’s rain."
  expect Survey { ..stream, water_depth: 5.0 }.condition()
    == "Flooded, with 42% of a sinkhole’s rain."
  expect Survey { ..stream, abandoned_since: 50 }.condition() == "Abandoned, so it keeps its shape."

  expect stream.dates().is_empty()
  expect Survey { ..stream, abandoned_since: 1050 }.dates() == ["Abandoned since year 1,050"]
  opening = Opening { year: 30_250, river: each(57.5, 58.0, 58.49) }
  expect Survey { ..stream, opening }.dates() == ["Opened in year 30,250, with the river at 58 m"]

  expect stream.stalactites() is none
  expect Survey { ..stream, longest_stalactite: 99 }.stalactites() is none
  for (longest, length) in [(100, "0.1"), (149, "0.1"), (150, "0.2"), (950, "1.0"), (1327, "1.3")] {
    expect Survey { ..stream, longest_stalactite: longest }.stalactites()
      == "Stalactites up to {length} m long"
  }
}

expect Survey.near(vec2(100, 50), Cave.new(1), Logbook.new(Cave.new(1))) is none

test "the smallest flow is rounded up to 1%" {
  set_time_limit(3m)
  fissure = survey_at(vec2(55.7, 12.8), left_alone(3, 100_000, fps: 4))
  expect fissure.kind == :fissure and 0.0 < fissure.stream < 0.001
  expect fissure.condition() == "Flooded, with 1% of a sinkhole’s rain."
}
