// How a window compares with the others that fit a week's limits.
import ./limits { Limits, Terms }
import ./ranking { Candidate }
import ./spreads { Ratings }
import ./teams { ByTeam }
import ./weeks { Hour, Length, hours_per_week }

// `count` windows fit the limits, and the `place` of the `best` of them is 1.
pub data Fit { limits: Limits, place: Int, count: Int, best: Candidate }

// Whether the window at `start` fits, and these are its true figures among those that do.
pub spec fn Fit.is_true(
  self,
  terms: Terms,
  ratings: ByTeam<Ratings>,
  length: Length,
  first_start: Int,
  start: Int,
) -> Bool {
  @limits == terms.limits
    and terms.allow(start, length)
    and @count == count_fitting(terms, length, first_start)
    and @place == count_better(terms, ratings, length, first_start, start) + 1
    and @best.start >= first_start
    and terms.allow(@best.start, length)
    and @best.has_true_pain(ratings, length)
    and every other in first_start..=168 - length {
      not (terms.allow(other, length) and ranking.beats(ratings, length, other, @best.start))
    }
    and (@place > 1) == (@best.start != start)
}

// Returns none unless the window at `start` is among those from `first_start` on that fit.
pub fn of_window(
  terms: Terms,
  ratings: ByTeam<Ratings>,
  length: Length,
  first_start: Int,
  start: Hour,
) -> Fit? {
  require 0 <= first_start <= hours_per_week
  claim (result is not none)
    == (first_start <= start <= 168 - length and terms.allow(start, length))
  claim if result is some(fit) { fit.is_true(terms, ratings, length, first_start, start) }

  ranked = ranking.rank(ratings, length, first_start)
  fitting = narrow(terms, ranked, length)
  proof narrowing_keeps_order(terms, ratings, length, first_start, ranked, fitting)
  among(terms, fitting, start)
}

// Keeps a ranking's windows that meet the limits, in the same order.
pub fn narrow(terms: Terms, ranked: [Candidate], length: Length) -> List<Candidate> {
  claim identical(result, ranked.filter(window => terms.allow(window.start, length)))

  ranked.filter(window => terms.broken_by(window.start, length) is none)
}

// Finds the window at `start` in a ranking that has been narrowed.
pub fn among(terms: Terms, fitting: [Candidate], start: Hour) -> Fit? {
  index = try fitting.find_where(window => window.start == start)
  Fit { limits: terms.limits, place: index + 1, count: fitting.size, best: fitting[0] }
}

spec fn count_fitting(terms: Terms, length: Int, first_start: Int) -> Int {
  range_list(first_start, 169 - length).sum(other => Int(terms.allow(other, length)))
}

// How many of the windows that fit beat the one at `start`.
spec fn count_better(
  terms: Terms,
  ratings: ByTeam<Ratings>,
  length: Int,
  first_start: Int,
  start: Int,
) -> Int {
  range_list(first_start, 169 - length)
    .sum(other => Int(terms.allow(other, length) and ranking.beats(ratings, length, other, start)))
}

spec fn is_in_order(ratings: ByTeam<Ratings>, length: Int, windows: [Candidate]) -> Bool {
  every later in 0..windows.size {
    every i in 0..later {
      ranking.beats(ratings, length, windows[i].start, windows[later].start)
    }
  }
}

// A narrowed ranking has each window that fits, after just those that fit and beat it.
proof fn narrowing_keeps_order(
  terms: Terms,
  ratings: ByTeam<Ratings>,
  length: Length,
  first_start: Int,
  ranked: [Candidate],
  fitting: [Candidate],
) {
  require is_permutation(
    ranked.map(window => Int(window.start)),
    range_list(first_start, 169 - length),
  )
  require is_in_order(ratings, length, ranked)
  require identical(fitting, ranked.filter(window => terms.allow(window.start, length)))
  claim fitting.size == count_fitting(terms, length, first_start)
  claim is_in_order(ratings, length, fitting)
  claim every place, window in fitting {
    place == count_better(terms, ratings, length, first_start, window.start)
  }

  starts = range_list(first_start, 169 - length)
  prove is_in_order(ratings, length, fitting)
  permutation_sum(
    ranked.map(window => Int(window.start)),
    starts,
    other => Int(terms.allow(other, length)),
  )
  prove every place, window in fitting {
    place == count_better(terms, ratings, length, first_start, window.start)
  } by {
    kept = fitting.map(other => Int(other.start))
    prove every i, other in kept {
      ranking.beats(ratings, length, other, window.start) == (i < place)
    }

    ranking.sum_of_first(
      kept,
      place,
      other => Int(ranking.beats(ratings, length, other, window.start)),
    )
    filter_sum(
      ranked,
      other => terms.allow(other.start, length),
      other => Int(ranking.beats(ratings, length, other.start, window.start)),
    )
    permutation_sum(
      ranked.map(other => Int(other.start)),
      starts,
      other => Int(
        terms.allow(other, length) and ranking.beats(ratings, length, other, window.start)
      ),
    )
  }
}
