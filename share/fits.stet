// How a window compares with the others that fit a week's limits.
import ./limits { Limits, Terms }
import ./ranking { Candidate }
import ./spreads { Ratings }
import ./teams { ByTeam }
import ./weeks { Hour, Length, hours_per_week }

// `count` windows fit the limits, and the `place` of the `best` of them is 1.
pub data Fit { limits: Limits, place: Int, count: Int, best: Candidate }

// Whether the window at `start` fits, and these are its true figures among those that do.
pub spec fn Fit.is_true(
  self,
  terms: Terms,
  ratings: ByTeam<Ratings>,
  length: Length,
  first_start: Int,
  start: Int,
) -> Bool {
  starts = range_list(first_start, 169 - length)
  @limits == terms.limits
    and terms.allow(start, length)
    and @count == starts.sum(other => Int(terms.allow(other, length)))
    and @place
      == 1 + starts.sum(other => {
        Int(terms.allow(other, length) and ranking.beats(ratings, length, other, start))
      })
    and @best.start >= first_start
    and terms.allow(@best.start, length)
    and @best.has_true_pain(ratings, length)
    and every other in first_start..=168 - length {
      not (terms.allow(other, length) and ranking.beats(ratings, length, other, @best.start))
    }
    and (@place > 1) == (@best.start != start)
}

// Returns none unless the window at `start` is among those from `first_start` on that fit.
pub fn of_window(
  terms: Terms,
  ratings: ByTeam<Ratings>,
  length: Length,
  first_start: Int,
  start: Hour,
) -> Fit? {
  require 0 <= first_start <= hours_per_week
  claim (result is not none)
    == (first_start <= start <= 168 - length and terms.allow(start, length))
  claim if result is some(fit) { fit.is_true(terms, ratings, length, first_start, start) }

  among(terms, narrow(terms, ranking.rank(ratings, length, first_start), length), start)
}

// Keeps a ranking's windows that meet the limits, in the same order.
pub fn narrow(terms: Terms, ranked: [Candidate], length: Length) -> List<Candidate> {
  ranked.filter(window => terms.broken_by(window.start, length) is none)
}

// Finds the window at `start` in a ranking that has been narrowed.
pub fn among(terms: Terms, fitting: [Candidate], start: Hour) -> Fit? {
  index = try fitting.find_where(window => window.start == start)
  Fit { limits: terms.limits, place: index + 1, count: fitting.size, best: fitting[0] }
}
