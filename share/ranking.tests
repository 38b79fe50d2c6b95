import ./spreads { ratings_of }

// Puts these points on the last hours of the week.
fn ending_with(points: [Int]) -> Ratings {
  first = 168 - points.size
  ratings_of(
    List.filled_by(points.size, i => (first + i, 1, points[i], "Payday")).filter(it => it.2 > 0)
  )
}

// Returns where the windows start among the hours given, with the best one first.
fn order(length: Length, agents: [Int], merchants: [Int], bills: [Int]) -> List<Int> {
  ratings = ByTeam {
    agents: ending_with(agents),
    merchants: ending_with(merchants),
    bills: ending_with(bills),
  }

  first = 168 - agents.size
  rank(ratings, length, first).map(window => window.start - first)
}

test "sparing the worst-hit team comes before the total" {
  expect order(1, [0, 9], [0, 9], [10, 9]) == [1, 0]
}

test "a tie goes to the lower total, and then to the earlier start" {
  expect order(1, [5, 0, 1], [5, 5, 0], [5, 1, 5]) == [1, 2, 0]
}

test "a team's pain is its total over the window, and not its worst hour" {
  expect order(2, [6, 6, 0], [0, 0, 10], [0, 0, 0]) == [1, 0]
}

test "a window may end with the week, but not after it" {
  expect order(3, [1, 1, 1], [], []) == [0]
  expect order(4, [1, 1, 1], [], []) == []
}

test "in a week that nobody has rated, the earliest window is best" {
  nothing = teams.for_each(_ => spreads.unrated())
  expect rank(nothing, 4, 0).map(window => Int(window.start)) == List.filled_by(165, i => i)
  expect rank(nothing, 168, 0).size == 1 and rank(nothing, 1, 168).is_empty()
}
