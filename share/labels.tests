test "a week's dates may cross into a new year" {
  expect week_dates(time.Date { year: 2026, month: 12, day: 28 }) == "28 Dec – 3 Jan 2027"
}

test "a timetable gathers the days that have the same times" {
  expect timetable([]) == ""
  expect timetable([8, 9, 32, 33, 56, 57, 129]) == "Mon–Wed 08:00–10:00; Sat 09:00–10:00"
  expect timetable([8, 32, 80]) == "Mon, Tue, Thu 08:00–09:00"
  expect timetable([23, 47, 71, 95, 119, 143, 167]) == "Daily 23:00–24:00"
  expect timetable([22, 23, 24]) == "Mon 22:00–24:00; Tue 00:00–01:00"
}

test "a window names a second day only if it runs past midnight" {
  week: Week = time.Date { year: 2027, month: 3, day: 29 }
  expect window(week, 23, 4) == "Mon 29 Mar, 23:00 – Tue 03:00"
  expect window(week, 164, 4) == "Sun 4 Apr, 20:00–24:00"
}

expect [0, 24, 26, 168].map(end_name) == ["Mon 00:00", "Mon 24:00", "Tue 02:00", "Sun 24:00"]
expect [1, 11, 52, 77, 112, 133].map(ordinal) == ["1st", "11th", "52nd", "77th", "112th", "133rd"]
expect week_before(time.Date { year: 2027, month: 1, day: 4 }) == "the week of 28 Dec"
