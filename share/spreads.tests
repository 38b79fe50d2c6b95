// Returns a week's ratings. Each entry has a first hour, a number of hours, the points for each of
// them, and the reason.
pub fn ratings_of(entries: [(Int, Int, Int, Str)]) -> List<Rating> {
  var ratings = unrated()
  for (start, length, points, reason) in entries {
    for hour in start..start + length { ratings[hour] = Rating { points, reason } }
  }

  ratings
}

test "a spread has exactly 1,000 points, over exactly a week" {
  expect Spread.of(ratings_of([(8, 10, 100, "Market day")])) is not none
  expect Spread.of(ratings_of([(8, 9, 111, "Market day")])) is none
  expect Spread.of(ratings_of([(8, 7, 143, "Market day")])) is none
  expect Spread.of(unrated()) is none
  expect Spread.of([Rating { points: 1_000, reason: "Market day" }]) is none
}
