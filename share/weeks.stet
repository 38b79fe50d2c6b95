// Weeks and their hours, in Nairobi time.
import time

pub const hours_per_week = 168

// Kenya has no daylight saving, so its offset never changes, and every week is as long as the next.
const nairobi_offset = 3h

// A week is known by its Monday.
pub type Week = time.Date where it.weekday() == 1, "A week starts on a Monday."

// An hour of a week. The first starts on Monday at 00:00.
pub type Hour = Int where 0 <= it < hours_per_week

// A number of hours in a row.
pub type Length = Int where 1 <= it <= hours_per_week, "Enter a number of hours from 1 to 168."

// Returns a moment whose date and time in UTC are what a clock in Nairobi shows at `moment`.
pub fn on_nairobi_clock(moment: Moment) -> Moment { moment + nairobi_offset }

pub fn week_of(moment: Moment) -> Week {
  claim if is_on_calendar(moment) {
    has_come(result, 0, moment) and not has_come(result, 168, moment)
  }

  time.date(on_nairobi_clock(moment)).monday()
}

// Returns the moment that's this many hours into the week.
pub fn moment_at(week: time.Date, hour: Int) -> Moment {
  claim if 0 <= hour <= 168 { result.micros() == micros_at(week, hour) }

  week.start_of_day() - nairobi_offset + 1h * hour
}

// These stop at the ends of the calendar.
pub fn week_before(week: Week) -> Week { week.plus_days(-7) else week }
pub fn week_after(week: Week) -> Week { week.plus_days(7) else week }

// Returns how many of the week's hours have begun, which is also the first one that hasn't.
pub fn hours_begun(week: time.Date, now: Moment) -> Int {
  claim 0 <= result <= hours_per_week
  claim every hour in 0..hours_per_week { (hour < result) == has_come(week, hour, now) }

  start = moment_at(week, 0)
  if now < start { 0 } else { min((now - start) / 1h + 1, hours_per_week) }
}

// Where a week stands at some moment.
pub data Calendar { week: Week, weeks_ahead: Int, hours_begun: Int }
  where 0 <= hours_begun <= hours_per_week

// With no week, this gives the coming one.
pub fn Calendar.new(wanted: Week?, now: Moment) -> Calendar {
  claim if wanted is some(week) { result.week == week }
  claim result.hours_begun == hours_begun(result.week, now)
  claim if is_on_calendar(now) { result.is_open() == is_this_week_or_next(result.week, now) }
  claim if is_on_calendar(now) and wanted is none {
    has_come(result.week, -168, now) and not has_come(result.week, 0, now)
  }

  this_week = week_of(now)
  week = wanted else week_after(this_week)
  weeks_ahead = time.days_between(this_week, week) / 7
  Calendar { week, weeks_ahead, hours_begun: hours_begun(week, now) }
}

// Points can be changed, and pauses announced, for this week and the next.
pub fn Calendar.is_open(self) -> Bool { 0 <= @weeks_ahead <= 1 }

// Claims use these and not the code above, so that one slip can't change both.

// Whether it's at least this many hours into the week, on a clock in Nairobi.
pub spec fn has_come(week: time.Date, hour: Int, now: Moment) -> Bool {
  micros_at(week, hour) <= now.micros()
}

pub spec fn is_this_week_or_next(week: time.Date, now: Moment) -> Bool {
  has_come(week, -168, now) and not has_come(week, 168, now)
}

pub spec fn is_week_before(earlier: time.Date, week: time.Date) -> Bool {
  earlier.day_number() + 7 == week.day_number()
}

// Dates stop at the year 9999, so claims about which week it is are for a clock from 1970 to 9000.
pub spec fn is_on_calendar(now: Moment) -> Bool { 0 <= now.seconds() < 221_845_392_000 }

// Microseconds since 1970 in UTC, which Nairobi is three hours ahead of.
pub spec fn micros_at(week: time.Date, hour: Int) -> Int {
  (week.day_number() * 24 + hour - 3) * 3_600_000_000
}
