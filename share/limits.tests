// Monday starts at hour 0, Tuesday at 24, Wednesday at 48, Saturday at 120 and Sunday at 144.
const week = time.Date { year: 2027, month: 3, day: 8 }

pub fn limits_of(
  shifts: Shifts,
  notice: NoticeHours? = none,
  deadline: Deadline? = none,
) -> Limits {
  Limits { notice, deadline, shifts, reason: "Vendor on site." }
}

pub fn night_crew(notice: NoticeHours? = none, deadline: Deadline? = none) -> Limits {
  limits_of([Shift { days: [0, 1], from: 22, until: 5 }], notice: notice, deadline: deadline)
}

pub fn weekend_crew() -> Limits {
  limits_of([
    Shift { days: [5], from: 20, until: 23 },
    Shift { days: [5], from: 23, until: 1 },
    Shift { days: [6], from: 22, until: 4 },
  ])
}

// For the week of 8 March, at noon on the Monday before.
pub fn terms_for(limits: Limits) -> Terms {
  Terms { limits, week, announced_at: weeks.moment_at(week, 12) - 168h }
}

fn starts(terms: Terms, length: Int) -> List<Int> {
  List.filled_by(169 - length, i => i).filter(start => terms.broken_by(start, length) is none)
}

test "every hour of a window has to be in a shift, which can run into the next day" {
  expect starts(terms_for(night_crew()), 4) == [22, 23, 24, 25, 46, 47, 48, 49]
  expect terms_for(night_crew()).broken_by(each(21, 26, 69), 4) == :shifts
  expect terms_for(night_crew()).broken_by(22, 31) == :shifts
}

test "shifts that touch or overlap join up, and Sunday's doesn't come round to Monday" {
  expect starts(terms_for(weekend_crew()), 4) == [140, 141]
  expect starts(terms_for(weekend_crew()), 2) == [140, 141, 142, 143, 166]

  overlapping = [Shift { days: [0], from: 10, until: 14 }, Shift { days: [0], from: 8, until: 12 }]
  expect starts(terms_for(limits_of(overlapping)), 6) == [8]
}

test "a shift that ends when it starts lasts a whole day" {
  expect starts(terms_for(limits_of([Shift { days: [1], from: 9, until: 9 }])), 24) == [33]
  always = Shift { days: [0, 1, 2, 3, 4, 5, 6], from: 0, until: 24 }
  expect starts(terms_for(limits_of([always])), 168) == [0]
}

test "a window may end at the deadline, but not after it" {
  expect starts(terms_for(night_crew(deadline: 26)), 4) == [22]
  expect terms_for(night_crew(deadline: 25)).broken_by(22, 4) == :deadline
  expect starts(terms_for(limits_of([], deadline: 168)), 4).size == 165
}

test "notice is counted from the very moment, even if that's in the week before" {
  on_the_hour = Terms {
    limits: limits_of([], notice: 48),
    week,
    announced_at: weeks.moment_at(week, 21),
  }

  expect starts(on_the_hour, 4).size == 96 and on_the_hour.broken_by(69, 4) is none
  later = Terms { ..on_the_hour, announced_at: on_the_hour.announced_at + each(1ms, 1m, 1h) }
  expect starts(later, 4).size == 95 and later.broken_by(69, 4) == :notice

  expect starts(terms_for(limits_of([], notice: 168)), 4)[0] == 12
  expect starts(terms_for(limits_of([], notice: 336)), 1) == []
}

test "the longest pause is the longest run of hours that are left and meet the limits" {
  expect terms_for(night_crew(deadline: 25)).longest_pause(0) == 3
  expect terms_for(night_crew(deadline: 22)).longest_pause(0) == 0
  expect [0, 142, 144, 168].map(first => terms_for(weekend_crew()).longest_pause(first))
    == [5, 3, 2, 0]
}
