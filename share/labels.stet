// Days and hours in words. These don't use the reader's zone, since every time is Nairobi's.
import time
import ./weeks { Week }

const day_names: [Str] = ["Mon", "Tue", "Wed", "Thu", "Fri", "Sat", "Sun"]

// Days count from 0 for Monday.
pub fn day_name(day: Int) -> Text { day_names[day] }

pub fn clock(hour_of_day: Int) -> Text { "{hour_of_day.zero_pad(2)}:00" }

pub fn date_of(week: Week, day: Int) -> time.Date { time.date(week.start_of_day() + 24h * day) }

fn day_and_month(date: time.Date) -> Text {
  "{date.day} {time.month_names[date.month - 1].first_bytes(3)}"
}

// As in "8 Mar – 14 Mar 2027".
pub fn week_dates(week: Week) -> Text {
  sunday = date_of(week, 6)
  "{day_and_month(week)} – {day_and_month(sunday)} {sunday.year}"
}

// As in "the week of 8 Mar", for the week of 15 March.
pub fn week_before(week: Week) -> Text { "the week of {day_and_month(weeks.week_before(week))}" }

// As in "Tue 02:00".
pub fn hour_name(hour: Int) -> Text { "{day_name(hour / 24)} {clock(hour % 24)}" }

// The day and the hour of the day at which something ends, if that's this many hours into the week.
// Midnight belongs to the day before, if the week has one.
pub fn split_end(end: Int) -> (Int, Int) {
  day = max(end - 1, 0) / 24
  (day, end - day * 24)
}

// As in "Tue 02:00" or "Sun 24:00".
pub fn end_name(end: Int) -> Text {
  (day, hour_of_day) = split_end(end)
  "{day_name(day)} {clock(hour_of_day)}"
}

// As in "1st" or "112th".
pub fn ordinal(place: Int) -> Text { "{place}{ordinal_ending(place / 10 % 10, place % 10)}" }

table ordinal_ending(tens: Int, units: Int) -> Str {
  1 | _ => "th"
  _ | 1 => "st"
  _ | 2 => "nd"
  _ | 3 => "rd"
  _ | _ => "th"
}

// Describes some of a week's hours, as in "Mon–Fri 08:00–17:00; Sat 09:00–13:00".
pub fn timetable(hours: [Int]) -> Text {
  var days_by_times = Map<Text, List<Int>>(), from = 0
  for hour in hours.sorted() {
    if hour % 24 == 0 or not hours.has(hour - 1) { from = hour % 24 }
    if hour % 24 == 23 or not hours.has(hour + 1) {
      days_by_times.get_or_insert("{clock(from)}–{clock(hour % 24 + 1)}", []).push(hour / 24)
    }
  }

  days_by_times.map((times, days) => "{some_days(days)} {times}").join("; ")
}

// The days have to be in order.
pub fn some_days(days: [Int]) -> Text {
  (first, last) = (days[0], days[days.size - 1])
  if days.size == 7 { return "Daily" }
  if days.size > 2 and last - first == days.size - 1 { return "{day_name(first)}–{day_name(last)}" }
  days.map(day_name).join(", ")
}

// As in "Tue 9 Mar, 02:00–06:00" or "Tue 9 Mar, 23:00 – Wed 03:00".
pub fn window(week: Week, start: Int, length: Int) -> Text {
  (day, last_day) = (start / 24, (start + length - 1) / 24)
  until = clock(start + length - last_day * 24)
  from = "{day_name(day)} {day_and_month(date_of(week, day))}, {clock(start % 24)}"
  if last_day == day { "{from}–{until}" } else { "{from} – {day_name(last_day)} {until}" }
}

// As in "1 Mar 2027 at 12:05".
pub fn moment(at: Moment) -> Text {
  local = weeks.on_nairobi_clock(at)
  (date, time_of_day) = (time.date(local), time.time_of_day(local))
  "{day_and_month(date)} {date.year} at {time_of_day.hour.zero_pad(2)}:{time_of_day.minute.zero_pad(2)}"
}
