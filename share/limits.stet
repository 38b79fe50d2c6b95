// What a manager can ask of a week's pause, and which windows meet that.
import time
import ./weeks { hours_per_week }

pub const max_shifts = 20

// Days count from 0 for Monday.
pub type Day = Int where 0 <= it <= 6
pub type Days = List<Day> where 1 <= it.size <= 7, "Choose the days that this shift starts on."

pub type StartHour = Int where 0 <= it <= 23
pub type EndHour = Int where 1 <= it <= 24

// If `until` isn't after `from`, the shift runs into the next day, as far as the week goes.
pub data Shift { days: Days, from: StartHour, until: EndHour }

pub type Shifts = List<Shift> where it.size <= max_shifts, "A week can have up to 20 shifts."
pub type NoticeHours = Int where 1 <= it <= 336, "Enter a whole number of hours, from 1 to 336."

// In hours from the start of the week.
pub type Deadline = Int where 0 <= it <= hours_per_week, "Choose a deadline in that week."

pub type LimitsReason = Text
  where not it.is_blank() and it.char_count() <= 300, "Give a reason of up to 300 characters."

// With no shifts, the work can be done at any hour.
pub data Limits { notice: NoticeHours?, deadline: Deadline?, shifts: Shifts, reason: LimitsReason }
  where notice is not none or deadline is not none or shifts.size > 0,
    "Set some notice, a deadline or a crew shift."

// A week's limits, as they apply to a pause that's announced at some moment.
pub data Terms { limits: Limits, week: time.Date, announced_at: Moment }

// Each `fault` finishes a sentence about a window or an hour.
pub table Limit | fault: Str {
  notice        | "gives too little notice"
  deadline      | "ends after the deadline"
  shifts        | "is outside the crew's shifts"
}

// Returns the first limit that a window breaks. It doesn't ask whether the window has begun.
pub fn Terms.broken_by(self, start: Int, length: Int) -> Limit? {
  require start >= 0 and 1 <= length <= hours_per_week - start
  claim (result is none) == @allow(start, length)
  claim if result is some(limit) { not @is_met(limit, start, length) }

  Limits { notice, deadline, shifts, .. } = @limits
  if notice is some(hours) and weeks.moment_at(@week, start) - 1h * hours < @announced_at {
    return :notice
  }

  if deadline is some(latest) and start + length > latest { return :deadline }
  if shifts.is_empty() { return none }
  for hour in start..start + length {
    if not shifts.any(shift => shift.covers(hour)) { return :shifts }
  }

  none
}

fn Shift.covers(self, hour: weeks.Hour) -> Bool {
  claim result == @has_hour(hour)

  (day, hour_of_day) = (hour / 24, hour % 24)
  starts_today = @days.any(it => it == day) and hour_of_day >= @from
  if @from < @until { return starts_today and hour_of_day < @until }
  starts_today or (@days.any(it => it == day - 1) and hour_of_day < @until)
}

// The length of the longest window from `first_start` on that meets the limits, or 0 if none does.
pub fn Terms.longest_pause(self, first_start: Int) -> Int {
  require 0 <= first_start <= hours_per_week
  claim result == 0 or any start in first_start..=168 - result { @allow(start, result) }
  claim every start in first_start..168 {
    every end in start + 1..=168 { end - start <= result or not @allow(start, end - start) }
  }

  var longest = 0, from = first_start
  for hour in first_start..hours_per_week {
    invariant first_start <= from <= hour and hour - from <= longest
    invariant from == hour or @allow(from, hour - from)
    invariant from == first_start or not @allow(from - 1, 1)
    invariant longest == 0 or any start in first_start..=168 - longest { @allow(start, longest) }
    invariant every start in first_start..hour {
      every end in start + 1..=hour { end - start <= longest or not @allow(start, end - start) }
    }

    if @broken_by(hour, 1) is not none { from = hour + 1 }
    longest = max(longest, hour + 1 - from)
  }

  longest
}

// The claims use these and not the code above, so that one slip can't change both.

pub spec fn Terms.allow(self, start: Int, length: Int) -> Bool {
  @is_met(:notice, start, length)
    and @is_met(:deadline, start, length)
    and @is_met(:shifts, start, length)
}

spec fn Terms.is_met(self, limit: Limit, start: Int, length: Int) -> Bool {
  match limit {
    :notice => if @limits.notice is some(hours) {
      weeks.micros_at(@week, start) - @announced_at.micros() >= hours * 3_600_000_000
    }
    :deadline => if @limits.deadline is some(deadline) { start + length <= deadline }
    :shifts => @limits.shifts.size == 0 or every hour in start..start + length {
      any shift in @limits.shifts { shift.has_hour(hour) }
    }
  }
}

spec fn Shift.has_hour(self, hour: Int) -> Bool {
  end = if @until <= @from { @until + 24 } else { @until }
  any day in @days { day * 24 + @from <= hour < day * 24 + end }
}
