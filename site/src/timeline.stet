// What the chart shows of the years, and where it puts each one.
import ./cave { highest_river, lowest_river }
import ./history { Gauging }
import ./world { World }

// A young cave's line grows across the chart until this year, and from then on it fills the width.
const least_span = 20_000

// A finished cave's years up to its last level keep this much of the width.
const levels_share = 0.75

const start = Gauging { year: 0, river: highest_river }

// `moments` has the year of each moment, and `course` is the river's up to `now`.
pub data Timeline {
  moments: List<Int> = [0],
  levels: List<Gauging> = [],
  course: List<Gauging> = [start],
  now: Gauging = start,
}

pub fn Timeline.new(world: World) -> Timeline {
  var levels = List<Gauging>()
  for moment in world.history.moments {
    if moment.names_level {
      levels.push(Gauging { year: moment.year(), river: moment.snapshot.boundary.river })
    }
  }

  Timeline {
    moments: world.history.moments.map(moment => moment.year()),
    levels,
    course: world.history.course,
    now: Gauging { year: world.story.years, river: world.cave.boundary.river },
  }
}

// The year at the chart's right edge.
pub fn Timeline.span(self) -> Int { max(@now.year, least_span) }

// The year after which the chart is squeezed, if it is. That's a moment's, so the moment that's
// nearest in years is also the nearest on the screen.
pub fn Timeline.squeezed_after(self) -> Int? {
  year = (try @levels.last()).year
  if @now.river <= lowest_river and F64(year) < F64(@span()) * levels_share { year } else { none }
}

// How far across the chart a year is, from 0 to 1.
pub fn Timeline.place_of(self, year: Int) -> F64 {
  knee = @squeezed_after() else return F64(year) / F64(@span())
  if year <= knee { return F64(year) / F64(knee) * levels_share }
  levels_share + F64(year - knee) / F64(@span() - knee) * (1.0 - levels_share)
}

// The year at a place across the chart. A drag can go beyond either end.
pub fn Timeline.year_at(self, place: F64) -> Int {
  year = match @squeezed_after() {
    none => place * F64(@span())
    some(knee) if place <= levels_share => place / levels_share * F64(knee)
    some(knee) => F64(knee) + (place - levels_share) / (1.0 - levels_share) * F64(@span() - knee)
  }

  year.round().to_int_clamped(0, @span())
}

// The year of the nearest moment, and of the earlier on a tie.
pub fn Timeline.nearest(self, year: Int) -> Int {
  claim @moments.has(result)
  claim every other in @moments {
    (result - year).abs() < (other - year).abs()
      or ((result - year).abs() == (other - year).abs() and result <= other)
  }

  @moments.min_by(moment => ((moment - year).abs(), moment)) else panic("year 0 is always kept")
}

// These two step from a picked year, or from the present if there's none, and stop at each end.
pub fn Timeline.before(self, picked: Int?) -> Int? {
  year = picked else return @moments.last()
  @moments.last_where(moment => moment < year) else year
}

pub fn Timeline.after(self, picked: Int?) -> Int? {
  year = try picked
  @moments.first_where(moment => moment > year) else year
}

// At most six round years to label, in the part that isn't squeezed.
pub fn Timeline.ticks(self) -> List<Int> {
  last = @squeezed_after() else @span()
  var unit = 1000
  while unit * 5 * 5 < last { unit *= 10 }
  spacing = if unit * 5 >= last { unit } else if unit * 2 * 5 >= last { unit * 2 } else { unit * 5 }
  List.filled_by(last / spacing + 1, k => k * spacing)
}
