import ./spreads { Spread, ratings_of }

test "the point that's left over goes to one hour" {
  expect to_budget(ratings_of([(8, 3, 7, "Rent day")]), 0)
    == ratings_of([(8, 2, 333, "Rent day"), (10, 1, 334, "Rent day")])
}

test "hours that have begun are left alone" {
  expect to_budget(ratings_of([(8, 4, 100, "Rent day")]), 10)
    == ratings_of([(8, 2, 100, "Rent day"), (10, 2, 400, "Rent day")])
  expect to_budget(ratings_of([(8, 4, 500, "Rent day")]), 10)
    == ratings_of([(8, 2, 500, "Rent day")])
  expect to_budget(ratings_of([(8, 4, 100, "Rent day")]), 12) is none
}

test "any ratings scale to a spread that's within a point of proportion" (marks: List<(u8, u16)>) {
  rough = ratings_of(
    marks.map(((hour, points)) => (Int(hour) % 168, 1, Int(points) % 1_000 + 1, "Payday"))
  )
  if marks.is_empty() { return }

  scaled = to_budget(rough, 0) else panic("it has points")
  expect Spread.of(scaled) is not none
  whole = spreads.total(rough)
  for hour in 0..168 {
    expect (scaled[hour].points * whole - rough[hour].points * 1_000).abs() < whole
  }
}
