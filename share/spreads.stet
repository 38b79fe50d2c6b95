// How a team spreads its pain points over a week.
import ./weeks { hours_per_week }

// Every team has the same number, so none can outshout the others.
pub const budget = 1_000

pub type Points = Int where 0 <= it <= budget, "Enter a number from 0 to 1,000."
pub type Reason = Text where it.char_count() <= 60, "Keep the reason to 60 characters."

// How much a pause in one hour would hurt, and why.
pub data Rating { points: Points = 0, reason: Reason = "" }
  where (points == 0) == reason.is_blank(), "Give a reason for each hour that has points."

// A rating for each hour of a week.
pub type Spread = List<Rating>
  where it.size == hours_per_week and total(it) == budget, "Spread exactly 1,000 points."

pub fn total(ratings: [Rating]) -> Int { ratings.sum(rating => rating.points) }

pub fn unrated() -> List<Rating> { List.filled(hours_per_week, Rating {}) }
