// How a team spreads its pain points over a week.
import ./weeks { Hour, Length, Week, hours_per_week }

// Every team has the same number, so none can outshout the others.
pub const budget = 1_000

pub type Points = Int where 0 <= it <= budget, "Enter a number from 0 to 1,000."
pub type Reason = Text where it.char_count() <= 60, "Keep the reason to 60 characters."

// How much a pause in one hour would hurt, and why.
pub data Rating { points: Points = 0, reason: Reason = "" }
  where if points == 0 { reason == "" } else { not reason.is_blank() },
    "Give a reason for each hour that has points."

// A rating for each hour of a week, which may not add up yet.
pub type Ratings = List<Rating> where it.size == hours_per_week, "Rate each hour of one week."

// Ratings that spend the whole budget, and no more.
pub type Spread = Ratings where total(it) == budget, "Spread exactly 1,000 points."

pub fn total(ratings: [Rating]) -> Int { ratings.sum(rating => rating.points) }

// This is all that keeps NOTES.md's first rule, so it's claimed without the types' own helpers.
claim every spread: Spread {
  spread.size == 168 and spread.sum(rating => rating.points) == 1_000 and every rating in spread {
    rating.points == 0 or (rating.points > 0 and not rating.reason.is_blank())
  }
}

pub fn unrated() -> Ratings { List.filled(hours_per_week, Rating {}) }
pub fn is_rated(ratings: Ratings) -> Bool { ratings.any(rating => rating.points > 0) }
pub fn or_unrated(spread: Spread?) -> Ratings { spread else unrated() }

// Whether a team rated `week` too late for a window from `start` on. Its lack of points there then
// says nothing about its pain.
pub fn was_too_late(ratings: Ratings, week: Week, saved_at: Moment, start: Hour) -> Bool {
  claim result
    == (any hour in start..168 { weeks.has_come(week, hour, saved_at) }
      and every hour, rating in ratings {
        if weeks.has_come(week, hour, saved_at) { rating.points == 0 }
      })

  // Nobody is warned about a team that had the whole week to choose from.
  claim if not weeks.has_come(week, 0, saved_at) { not result }

  begun = weeks.hours_begun(week, saved_at)
  start < begun and ratings[..begun].all(rating => rating.points == 0)
}

// Whether the two rate every hour before `hour` alike.
pub fn agree_before(hour: Int, first: Ratings, second: Ratings) -> Bool {
  require 0 <= hour <= hours_per_week
  claim result == every earlier in 0..hour { first[earlier] == second[earlier] }

  first[..hour] == second[..hour]
}

// Takes the hours before `hour` from `earlier`, and the rest from `later`.
pub fn spliced(earlier: Ratings, hour: Int, later: Ratings) -> Ratings {
  require 0 <= hour <= hours_per_week

  earlier[..hour] + later[hour..]
}

// Hours in a row that have the same rating. It's the short way to write a week's ratings.
pub data Stretch { start: Hour, length: Length, rating: Rating }
  where start + length <= hours_per_week, "Those hours run past the end of the week."

// The rating that the last stretch to cover this hour gives it. With no such stretch, it has none.
pub spec fn rating_at(stretches: [Stretch], hour: Int) -> Rating {
  last = stretches.last() else return Rating {}
  if last.start <= hour < last.start + last.length { return last.rating }
  rating_at(stretches[..stretches.size - 1], hour)
}

// Leaves out the hours that have no points.
pub fn to_stretches(ratings: Ratings) -> List<Stretch> {
  claim every hour, rating in ratings { rating_at(result, hour) == rating }
  claim never panics

  var stretches = List<Stretch>(), start = 0
  for hour, rating in ratings {
    invariant 0 <= start <= hour and (hour < 168 or start == 168)
    invariant every done in 0..start { rating_at(stretches, done) == ratings[done] }
    invariant every later in start..168 { rating_at(stretches, later) == Rating {} }
    invariant every alike in start..=min(hour, 167) { ratings[alike] == ratings[start] }

    if ratings.get(hour + 1) == rating { continue }
    if rating.points > 0 {
      stretches.push(Stretch { start, length: hour + 1 - start, rating })
    }

    start = hour + 1
  }

  stretches
}

// Where two stretches overlap, the later one wins.
pub fn from_stretches(stretches: [Stretch]) -> Ratings {
  claim every hour, rating in result { rating == rating_at(stretches, hour) }
  claim never panics

  var ratings = unrated()
  for stretch in stretches {
    for hour in stretch.start..stretch.start + stretch.length { ratings[hour] = stretch.rating }
  }

  ratings
}

// A reason, and the points that it accounts for.
pub data Cause { reason: Text, points: Int }

// Whether the causes have each reason that's given in the ratings, once, with all of its points.
pub spec fn account_for(causes: [Cause], ratings: [Rating]) -> Bool {
  causes.all_distinct(cause => cause.reason)
    and every rating in ratings {
      rating.points == 0 or any cause in causes { cause.reason == rating.reason }
    }
    and every cause in causes {
      cause.points > 0 and cause.points == points_for(ratings, cause.reason)
    }
}

spec fn points_for(ratings: [Rating], reason: Str) -> Int {
  ratings.sum(rating => if rating.reason == reason { rating.points } else { 0 })
}

// The reason with the most points comes first.
pub fn causes(ratings: [Rating]) -> List<Cause> {
  claim account_for(result, ratings)

  var totals = Map<Text, Int>()
  for done, rating in ratings {
    invariant every reason: Text {
      (totals.get(reason) else 0) == points_for(ratings[..done], reason)
    }

    invariant every _, points in totals { points > 0 }
    invariant every earlier in ratings[..done] { earlier.points == 0 or totals.has(earlier.reason) }

    if rating.points > 0 { totals.get_or_insert(rating.reason, 0) += rating.points }
  }

  totals.map((reason, points) => Cause { reason, points }).sorted_by(cause => -cause.points)
}

pub fn hours_for(ratings: Ratings, reason: Str) -> List<Int> {
  var hours = List<Int>()
  for hour, rating in ratings {
    if rating.points > 0 and rating.reason == reason { hours.push(hour) }
  }

  hours
}
