// What one window would cost each team, and how it compares with the best one.
import ./ranking { Candidate }
import ./spreads { Cause, Ratings }
import ./teams { ByTeam, Team }
import ./weeks { Hour, Length, hours_per_week }

// The best window's `rank` is 1. A team's `causes` are none if it hasn't rated the week.
pub data Assessment {
  window: Candidate,
  best: Candidate,
  rank: Int,
  window_count: Int,
  causes: ByTeam<List<Cause>?>,
}

// Whether these are the true figures for the window at `start`, among those from `first_start` on.
pub spec fn Assessment.is_true(
  self,
  ratings: ByTeam<Ratings>,
  length: Length,
  first_start: Int,
  start: Int,
) -> Bool {
  @window.start == start
    and @window.has_true_pain(ratings, length)
    and @rank == ranking.count_better(ratings, length, first_start, start) + 1
    and @window_count == 169 - length - first_start
    and @best.start >= first_start
    and @best.has_true_pain(ratings, length)
    and every other in first_start..=168 - length {
      not ranking.beats(ratings, length, other, @best.start)
    }
    and (@rank > 1) == (@best.start != start)
    and every team: Team {
      are_true_causes(@causes.get(team), ratings.get(team), start, length)
    }
}

spec fn are_true_causes(causes: List<Cause>?, ratings: Ratings, start: Int, length: Int) -> Bool {
  (causes is none) == (every rating in ratings { rating.points == 0 })
    and if causes is some(given) { spreads.account_for(given, ratings[start..start + length]) }
}

// Ranks the windows from `first_start` on, and assesses the one at `start`, if it's among them.
pub fn of_window(
  ratings: ByTeam<Ratings>,
  length: Length,
  first_start: Int,
  start: Hour,
) -> Assessment? {
  require 0 <= first_start <= hours_per_week
  claim (result is not none) == (first_start <= start <= 168 - length)
  claim if result is some(assessment) { assessment.is_true(ratings, length, first_start, start) }
  claim never panics

  ranked = ranking.rank(ratings, length, first_start)
  assess(ratings, length, ranked, try ranked.find_where(window => window.start == start))
}

// Assesses the window that's at `place` in the ranking.
pub fn assess(
  ratings: ByTeam<Ratings>,
  length: Length,
  ranked: [Candidate],
  place: Int,
) -> Assessment {
  window = ranked[place]
  Assessment {
    window,
    best: ranked[0],
    rank: place + 1,
    window_count: ranked.size,
    causes: teams.for_each(team => causes_in(ratings.get(team), window.start, length)),
  }
}

fn causes_in(ratings: Ratings, start: Int, length: Int) -> List<Cause>? {
  if spreads.is_rated(ratings) { spreads.causes(ratings[start..start + length]) } else { none }
}
