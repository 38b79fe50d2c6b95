// The owner gave these points and the figures that follow from them.
import ./limits { night_crew, terms_for, weekend_crew }
import ./spreads { ratings_of }
import ./labels

// With no limits, this week's best four hours start on Wednesday at 21:00, which is hour 69.
pub fn vendor_week() -> ByTeam<Ratings> {
  nights = [0, 1, 2, 4, 5, 6].map(day => (day * 24, 4, 20, "Biller settlement"))
  ByTeam {
    agents: agents_with_top_ups_at(24),
    merchants: ratings_of([(0, 168, 5, "Shops"), (116, 8, 25, "Bars and taxis")]),
    bills: ratings_of(nights + [(56, 10, 52, "Rent day")]),
  }
}

pub fn agents_with_top_ups_at(hour: Int) -> Ratings {
  days = List.filled_by(7, day => (day * 24 + 7, 14, 10, "Cash in and out"))
  ratings_of(days + [(hour, 4, 5, "Float top-ups")])
}

fn order(limits: Limits, length: Length) -> List<Text> {
  narrow(terms_for(limits), ranking.rank(vendor_week(), length, 0), length)
    .map(window => labels.hour_name(window.start))
}

test "the windows that fit keep the ranking's order" {
  expect order(night_crew(), 4)[..3] == ["Tue 22:00", "Mon 22:00", "Tue 23:00"]
  expect order(weekend_crew(), 4) == ["Sat 20:00", "Sat 21:00"]
  expect order(weekend_crew(), 2)
    == ["Sat 21:00", "Sat 22:00", "Sun 22:00", "Sat 20:00", "Sat 23:00"]
  expect order(night_crew(deadline: 25), 4) == []
}

test "a window is placed among those that fit and haven't begun" {
  terms = terms_for(night_crew())
  best = Candidate { start: 46, pain: ByTeam { agents: 0, merchants: 20, bills: 40 } }
  expect of_window(terms, vendor_week(), 4, 0, 47)
    == Fit { limits: night_crew(), place: 3, count: 8, best }
  expect of_window(terms, vendor_week(), 4, 23, 47)
    == Fit { limits: night_crew(), place: 2, count: 7, best }
  expect of_window(terms, vendor_week(), 4, 23, each(22, 69)) is none
}
