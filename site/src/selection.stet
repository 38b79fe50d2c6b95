// The hours that a lead is about to rate: the same times on each of some days.
import ../../share/weeks { hours_per_week }

pub data Selection { days: List<Int> = [], from: Int = 8, until: Int = 18 }

// The rectangle on the grid that has these two hours at its corners.
pub fn between(first: Int, second: Int) -> Selection {
  (first_day, last_day) = (min(first, second) / 24, max(first, second) / 24)
  Selection {
    days: List.filled_by(last_day - first_day + 1, i => first_day + i),
    from: min(first % 24, second % 24),
    until: max(first % 24, second % 24) + 1,
  }
}

pub fn Selection.toggle(edit self, day: Int) {
  if @days.has(day) { @days.retain(other => other != day) } else { @days.push(day) }
}

// If `until` isn't after `from`, the hours run on into the next day, as far as the week goes.
pub fn Selection.hours(self) -> List<Int> {
  end = if @until > @from { @until } else { @until + 24 }
  var hours = List<Int>()
  for day in @days.sorted() {
    for hour in day * 24 + @from..min(day * 24 + end, hours_per_week) { hours.push(hour) }
  }

  hours
}

expect between(33, 10).hours() == [9, 10, 33, 34]
expect between(167, 167).hours() == [167]
expect Selection { days: [6, 0], from: 23, until: 2 }.hours() == [23, 24, 25, 167]
