fn at(text: Str) -> Moment { time.parse(text) else panic("not a time") }

test "a week turns at midnight in Nairobi, which is 21:00 on Sunday in UTC" {
  expect "{week_of(at("2027-03-07T20:59:59Z"))}" == "2027-03-01"
  expect "{week_of(at("2027-03-07T21:00:00Z"))}" == "2027-03-08"
}

test "the week after may be in another year" {
  expect "{week_after(week_of(at("2026-12-31T12:00:00Z")))}" == "2027-01-04"
}

test "an hour has begun from its first instant" {
  week = week_of(at("2027-03-08T12:00:00Z"))
  expect hours_begun(week, at("2027-03-07T20:59:59Z")) == 0
  expect hours_begun(week, at("2027-03-07T21:00:00Z")) == 1
  expect hours_begun(week, at("2027-03-09T06:59:59Z")) == 34
  expect hours_begun(week, at("2027-03-09T07:00:00Z")) == 35
  expect hours_begun(week, at("9999-01-01T00:00:00Z")) == 168
}

test "a week opens when the one before it starts, and closes when it ends" {
  week = week_of(at("2027-03-08T12:00:00Z"))
  expect not Calendar(week, at("2027-02-28T20:59:59.999Z")).is_open()
  expect Calendar(week, at("2027-02-28T21:00:00Z")).is_open()
  expect Calendar(week, at("2027-03-14T20:59:59.999Z")).is_open()
  expect not Calendar(week, at("2027-03-14T21:00:00Z")).is_open()
}
