// What one window would cost each team, and how it compares with the best one.
import ./ranking { Candidate }
import ./spreads { Cause, Ratings }
import ./teams { ByTeam }
import ./weeks { Length }

// The best window's `rank` is 1. A team's `causes` are none if it hasn't rated the week.
pub data Assessment {
  window: Candidate,
  best: Candidate,
  rank: Int,
  window_count: Int,
  causes: ByTeam<List<Cause>?>,
}

// Assesses the window that's at `place` in the ranking.
pub fn assess(
  ratings: ByTeam<Ratings>,
  length: Length,
  ranked: [Candidate],
  place: Int,
) -> Assessment {
  window = ranked[place]
  Assessment {
    window,
    best: ranked[0],
    rank: place + 1,
    window_count: ranked.size,
    causes: teams.for_each(team => causes_in(ratings.get(team), window.start, length)),
  }
}

fn causes_in(ratings: Ratings, start: Int, length: Int) -> List<Cause>? {
  if spreads.is_rated(ratings) { spreads.causes(ratings[start..start + length]) } else { none }
}
