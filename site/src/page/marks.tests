const digit = Area { width: 7, height: 12 }

fn mark_at(x: Int, y: Int) -> Mark {
  Mark { dot: Area { x: x - 4, y: y - 4, width: 8, height: 8 }, width: 40, height: 24 }
}

test "only the labels that have no room shrink, and one can first move to the left" {
  plot = Area { width: 300, height: 120 }
  marks = [
    mark_at(30, 20), mark_at(120, 40), mark_at(150, 50), mark_at(250, 70), mark_at(255, 75),
    mark_at(260, 80),
  ]
  labels = labels_of(marks, plot, digit)
  expect labels.map(label => label.is_full) == [true, true, true, false, false, false]
  expect labels.map(label => label.area.x) == [10, 84, 130, 254, 261, 268]
}

type Places = List<(u8, u8)> where it.size <= 9

test "however the levels are bunched, each label is on the plot, and near its own height" (
  places: Places,
) {
  plot = Area { width: 255, height: each(30, 255) }
  marks = places.sorted().map(((x, y)) => mark_at(x, Int(y) * plot.height / 255))
  for k, label in labels_of(marks, plot, digit) {
    expect 0 <= label.area.x and label.area.right() <= plot.width
    expect 0 <= label.area.y and label.area.bottom() <= plot.height + 3
    expect (label.area.y - marks[k].dot.y).abs() <= 9
  }
}
