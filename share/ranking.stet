// Ranks the windows for a pause, so as to protect whichever team would be hurt most.
import ./spreads { Ratings }
import ./teams { ByTeam, Team }
import ./weeks { Hour, Length, hours_per_week }

// A window, and the points that each team has on its hours.
pub data Candidate { start: Hour, pain: ByTeam<Int> }

pub fn Candidate.worst(self) -> Int { max(@pain.agents, max(@pain.merchants, @pain.bills)) }
pub fn Candidate.total(self) -> Int { @pain.agents + @pain.merchants + @pain.bills }

// Returns the windows that start at `first_start` or later, with the best one first.
pub fn rank(ratings: ByTeam<Ratings>, length: Length, first_start: Int) -> List<Candidate> {
  require 0 <= first_start <= hours_per_week

  // Every unbroken window is there once, and nothing else is.
  claim is_permutation(
    result.map(window => Int(window.start)),
    range_list(first_start, 169 - length),
  )

  // These follow from that. They stay because the proofs in assessments.stet and fits.stet fail
  // without the first, and take a long search without the second.
  claim every start in first_start..=168 - length {
    any window in result { window.start == start }
  }

  claim every window in result { first_start <= window.start <= 168 - length }

  // Each has every team's true pain, and they're in the brief's order.
  claim every window in result { window.has_true_pain(ratings, length) }
  claim every later in 0..result.size {
    every i in 0..later { is_no_worse(result[i], result[later]) }
  }

  // So a window's place is the number of windows that beat it.
  claim every place, window in result {
    place == count_better(ratings, length, first_start, window.start)
  }

  // No team suffers in the best window more than some team would have to in any other.
  claim every other in result {
    every team: Team {
      any victim: Team { result[0].pain.get(team) <= other.pain.get(victim) }
    }
  }

  count = max(0, hours_per_week - length - first_start + 1)
  var windows = List.filled_by(count, i => candidate(ratings, first_start + i, length))
  spec unsorted = windows
  windows.sort_by(window => (window.worst(), window.total(), window.start))
  prove every start in first_start..=168 - length {
    any window in windows { window.start == start }
  } by {
    prove windows.has(unsorted[start - first_start])
  }

  proof places_count_better(ratings, length, first_start, unsorted, windows)
  windows
}

fn candidate(ratings: ByTeam<Ratings>, start: Hour, length: Length) -> Candidate {
  require start + length <= hours_per_week

  pain = teams.for_each(team => spreads.total(ratings.get(team)[start..start + length]))
  Candidate { start, pain }
}

// The claims use these and not the code above, so that one slip can't change both.

pub spec fn Candidate.has_true_pain(self, ratings: ByTeam<Ratings>, length: Int) -> Bool {
  @start + length <= 168
    and @pain.agents == true_pain(ratings.agents, @start, length)
    and @pain.merchants == true_pain(ratings.merchants, @start, length)
    and @pain.bills == true_pain(ratings.bills, @start, length)
}

// How many of the windows from `first_start` on beat the one at `start`.
pub spec fn count_better(
  ratings: ByTeam<Ratings>,
  length: Int,
  first_start: Int,
  start: Int,
) -> Int {
  range_list(first_start, 169 - length).sum(other => Int(beats(ratings, length, other, start)))
}

// Whether the brief puts the window that starts at `a` before the one that starts at `b`.
pub spec fn beats(ratings: ByTeam<Ratings>, length: Int, a: Int, b: Int) -> Bool {
  length >= 1
    and 0 <= a <= 168 - length
    and 0 <= b <= 168 - length
    and merit(ratings, length, a) < merit(ratings, length, b)
}

pub spec fn worst_hit(ratings: ByTeam<Ratings>, length: Int, start: Int) -> Int {
  merit(ratings, length, start).0
}

spec fn merit(ratings: ByTeam<Ratings>, length: Int, start: Int) -> (Int, Int, Int) {
  agents = true_pain(ratings.agents, start, length)
  merchants = true_pain(ratings.merchants, start, length)
  bills = true_pain(ratings.bills, start, length)
  (max(max(agents, merchants), bills), agents + merchants + bills, start)
}

spec fn true_pain(ratings: Ratings, start: Int, length: Int) -> Int {
  ratings[start..start + length].sum(rating => rating.points)
}

spec fn is_no_worse(a: Candidate, b: Candidate) -> Bool {
  (worst_a, worst_b) = (highest(a.pain), highest(b.pain))
  if worst_a != worst_b { return worst_a < worst_b }
  if combined(a.pain) != combined(b.pain) { return combined(a.pain) < combined(b.pain) }
  a.start <= b.start
}

spec fn highest(pain: ByTeam<Int>) -> Int { max(max(pain.agents, pain.merchants), pain.bills) }
spec fn combined(pain: ByTeam<Int>) -> Int { pain.agents + pain.merchants + pain.bills }

// Sorting keeps the same starts, and puts before each window just those that beat it.
proof fn places_count_better(
  ratings: ByTeam<Ratings>,
  length: Length,
  first_start: Int,
  unsorted: [Candidate],
  ranked: [Candidate],
) {
  require first_start >= 0 and unsorted.size == max(0, 169 - length - first_start)
  require every i, window in unsorted {
    window.start == first_start + i and window.has_true_pain(ratings, length)
  }

  require is_permutation(ranked, unsorted)
  require every later in 0..ranked.size {
    every i in 0..later { is_no_worse(ranked[i], ranked[later]) }
  }

  claim is_permutation(
    ranked.map(window => Int(window.start)),
    range_list(first_start, 169 - length),
  )
  claim every place, window in ranked {
    place == count_better(ratings, length, first_start, window.start)
  }

  starts = ranked.map(window => Int(window.start))
  all_starts = range_list(first_start, 169 - length)
  permutation_map(ranked, unsorted, window => Int(window.start))
  prove unsorted.map(window => Int(window.start)) == all_starts
  prove is_permutation(starts, all_starts)
  prove every later in 0..starts.size {
    every i in 0..later { starts[i] != starts[later] }
  }

  prove every window in ranked { window.has_true_pain(ratings, length) }
  prove every later in 0..starts.size {
    every i in 0..later { beats(ratings, length, starts[i], starts[later]) }
  }

  prove every place, start in starts {
    place == count_better(ratings, length, first_start, start)
  } by {
    prove every i, other in starts { beats(ratings, length, other, start) == (i < place) }
    sum_of_first(starts, place, other => Int(beats(ratings, length, other, start)))
    permutation_sum(starts, all_starts, other => Int(beats(ratings, length, other, start)))
  }
}

pub proof fn sum_of_first(items: [Int], count: Int, value: fn(Int) -> Int) {
  require count >= 0 and every i, item in items { value(item) == Int(i < count) }
  claim items.sum(value) == min(count, items.size)

  if items.size > 0 { sum_of_first(items[..items.size - 1], count, value) }
}
