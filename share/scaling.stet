// Makes rough ratings add up, so that a lead only has to get their proportions right.
import ./spreads { Rating, Ratings, budget }
import ./weeks { hours_per_week }

// Scales the hours from `first_open` on, so that the week spends exactly the budget. Returns none
// if those hours have no points to scale.
pub fn to_budget(ratings: Ratings, first_open: Int) -> Ratings? {
  require 0 <= first_open <= hours_per_week

  weights = ratings[first_open..].map(rating => Size(rating.points))
  left = try spreads.Points.of(budget - spreads.total(ratings[..first_open]))
  if weights.sum() == 0 { return none }

  var scaled = copy ratings
  for i, points in share_out(left, weights) {
    hour = first_open + i
    scaled[hour] = if points == 0 {
      Rating {}
    } else {
      Rating { points, reason: ratings[hour].reason }
    }
  }

  scaled
}

// Each share is rounded down, and what's left over is carried to the next.
fn share_out(amount: Size, weights: [Size]) -> List<Int> {
  require weights.sum() > 0
  claim result.size == weights.size and result.sum() == amount

  whole = weights.sum()
  var shares = List<Int>(), carry = 0
  for i, weight in weights {
    invariant 0 <= carry < whole and shares.sum() * whole + carry == amount * weights[..i].sum()

    due = amount * weight + carry
    shares.push(due / whole)
    carry = due % whole
  }

  shares
}
