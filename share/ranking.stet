// Ranks the windows for a pause, so as to protect whichever team would be hurt most.
import ./spreads { Ratings }
import ./teams { ByTeam, Team }
import ./weeks { Hour, Length, hours_per_week }

// A window, and the points that each team has on its hours.
pub data Candidate { start: Hour, pain: ByTeam<Int> }

pub fn Candidate.worst(self) -> Int { max(@pain.agents, max(@pain.merchants, @pain.bills)) }
pub fn Candidate.total(self) -> Int { @pain.agents + @pain.merchants + @pain.bills }

// Returns the windows that start at `first_start` or later, with the best one first.
pub fn rank(ratings: ByTeam<Ratings>, length: Length, first_start: Int) -> List<Candidate> {
  require 0 <= first_start <= hours_per_week

  // Every unbroken window is there once, and nothing else is.
  claim result.size == max(0, 169 - length - first_start)
  claim every start in first_start..=168 - length {
    any window in result { window.start == start }
  }

  claim every window in result { first_start <= window.start <= 168 - length }

  // Each has every team's true pain, and they're in the brief's order.
  claim every window in result {
    window.pain.agents == true_pain(ratings.agents, window.start, length)
      and window.pain.merchants == true_pain(ratings.merchants, window.start, length)
      and window.pain.bills == true_pain(ratings.bills, window.start, length)
  }

  claim every later in 0..result.size {
    every i in 0..later { is_no_worse(result[i], result[later]) }
  }

  // No team suffers in the best window more than some team would have to in any other.
  claim every other in result {
    every team: Team {
      any victim: Team { result[0].pain.get(team) <= other.pain.get(victim) }
    }
  }

  count = max(0, hours_per_week - length - first_start + 1)
  var windows = List.filled_by(count, i => candidate(ratings, first_start + i, length))
  windows.sort_by(window => (window.worst(), window.total(), window.start))
  windows
}

fn candidate(ratings: ByTeam<Ratings>, start: Hour, length: Length) -> Candidate {
  require start + length <= hours_per_week

  pain = teams.for_each(team => spreads.total(ratings.get(team)[start..start + length]))
  Candidate { start, pain }
}

// The claims use these and not the code above, so that one slip can't change both.

spec fn true_pain(ratings: Ratings, start: Int, length: Int) -> Int {
  ratings[start..start + length].sum(rating => rating.points)
}

spec fn is_no_worse(a: Candidate, b: Candidate) -> Bool {
  (worst_a, worst_b) = (highest(a.pain), highest(b.pain))
  if worst_a != worst_b { return worst_a < worst_b }
  if combined(a.pain) != combined(b.pain) { return combined(a.pain) < combined(b.pain) }
  a.start <= b.start
}

spec fn highest(pain: ByTeam<Int>) -> Int { max(max(pain.agents, pain.merchants), pain.bills) }
spec fn combined(pain: ByTeam<Int>) -> Int { pain.agents + pain.merchants + pain.bills }
