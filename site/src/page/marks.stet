// How large the labels of the chart's levels are, and where they go. Places are in pixels from the
// top left of the plot.
import page { Rect }
import ../history { Gauging }
import ./area { Area, pixels }

pub const dot_size = 8

// A label can hang this far below the plot before it meets the years.
const overhang = 3

// A level's dot, and the size of its name and year.
pub data Mark { dot: Area, width: Int, height: Int }

// There's only room for one line under a level that's this low.
pub fn is_low(level: Gauging) -> Bool { level.river < 30.0 }

// `x` and `y` are the middle of the dot, and `digit` is the size of one digit.
pub fn Mark.new(level: Gauging, x: F64, y: F64, digit: Rect) -> Mark {
  // `pixels` rounds up, so half a pixel more brings the dot's corner to the nearest one.
  to_corner = F64(dot_size) / 2.0 + 0.5

  // These are counted in digits. A comma, a space and an "l" are each about half of one, so
  // "Level 1" is six.
  (name, year) = (6.0, F64("{level.year}".size + level.year.with_commas().size) / 2.0)
  (digits, lines) = if is_low(level) { (name + 0.5 + year, 1.0) } else { (max(name, year), 2.0) }
  Mark {
    dot: Area {
      x: pixels(x - to_corner),
      y: pixels(y - to_corner),
      width: dot_size,
      height: dot_size,
    },
    width: pixels(digits * digit.width),
    height: pixels(lines * digit.height),
  }
}

// One that isn't full has only the level's number.
pub data Label { area: Area, is_full: Bool }

spec fn are_apart(labels: [Label]) -> Bool {
  every later in 0..labels.size {
    every earlier in 0..later { not labels[earlier].area.overlaps(labels[later].area) }
  }
}

// Every level starts with its number, and gets its name and year if those then have room. `plot`
// and `digit` only give sizes.
pub fn labels_of(marks: [Mark], plot: Area, digit: Area) -> List<Label> {
  require digit.width >= 0
  claim result.size == marks.size and are_apart(result)

  var labels = numbers_of(marks, plot, digit)

  // A full label hangs down among the later levels, so those are settled first.
  for k in reverse 0..marks.size {
    invariant labels.size == marks.size and are_apart(labels)

    area = full_places(marks[k], plot).first_where(place => has_room(place, k, labels, marks, plot))
      else continue
    labels[k] = Label { area, is_full: true }
  }

  labels
}

// Each is up and to the right of its dot, where the river's line never is. They go from left to
// right, and each leaves enough of the width for the rest.
fn numbers_of(marks: [Mark], plot: Area, digit: Area) -> List<Label> {
  require digit.width >= 0
  claim result.size == marks.size and are_apart(result)

  var labels = List<Label>(), last_x = plot.width - marks.size * digit.width
  var first_x = min(0, last_x)
  for k, mark in marks {
    invariant labels.size == k and are_apart(labels) and first_x <= last_x
    invariant every label in labels { label.area.right() <= first_x }

    x = mark.dot.right().clamp(first_x, last_x)
    y = max(mark.dot.y + mark.dot.height / 2 - digit.height, 0)
    labels.push(Label { area: Area { ..digit, x, y }, is_full: false })
    first_x = x + digit.width
    last_x += digit.width
  }

  labels
}

// Under its dot, or failing that, under it and to the left.
fn full_places(mark: Mark, plot: Area) -> List<Area> {
  Mark { dot, width, height } = mark
  [dot.x + (dot.width - width) / 2, dot.right() - width].map(x => Area {
    x: max(min(x, plot.width - width), 0),
    y: dot.bottom() + 1,
    width,
    height,
  })
}

fn has_room(area: Area, level: Size, labels: [Label], marks: [Mark], plot: Area) -> Bool {
  claim if result {
    every k, label in labels { k == level or not label.area.overlaps(area) }
  }

  for k, label in labels {
    if k != level and label.area.overlaps(area) { return false }
  }

  // Under another level's dot, it would be taken for that level's.
  column = Area { ..area, y: 0, height: area.bottom() }
  for k, mark in marks {
    if k != level and mark.dot.overlaps(column) { return false }
  }

  area.bottom() <= plot.height + overhang
}
