// Returns a week's ratings. Each entry has a first hour, a number of hours, the points for each of
// them, and the reason.
pub fn ratings_of(entries: [(Int, Int, Int, Str)]) -> Ratings {
  var ratings = unrated()
  for (start, length, points, reason) in entries {
    for hour in start..start + length { ratings[hour] = Rating { points, reason } }
  }

  ratings
}

test "a spread has exactly 1,000 points, over exactly a week" {
  expect Spread.of(ratings_of([(8, 10, 100, "Market day")])) is not none
  expect Spread.of(ratings_of([(8, 9, 111, "Market day")])) is none
  expect Spread.of(ratings_of([(8, 7, 143, "Market day")])) is none
  expect Spread.of(unrated()) is none
  expect Spread.of([Rating { points: 1_000, reason: "Market day" }]) is none
}

test "a stretch ends where the points or the reason change" {
  ratings =
    ratings_of([(0, 2, 5, "Rent"), (2, 1, 5, "Fees"), (3, 4, 6, "Fees"), (166, 2, 6, "Fees")])
  expect to_stretches(ratings).map(it => (it.start, it.length))
    == [(0, 2), (2, 1), (3, 4), (166, 2)]
}

test "stretches read back as the ratings that they came from" (levels: List<u8>) {
  var ratings = unrated()
  for i, level in levels {
    ratings[(160 + i) % 168] = if level % 3 == 0 {
      Rating {}
    } else {
      Rating { points: level % 3, reason: "Rent" }
    }
  }

  expect from_stretches(to_stretches(ratings)) == ratings
}
