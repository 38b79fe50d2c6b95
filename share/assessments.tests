import ./spreads { ratings_of }

// The bills team hasn't rated the week, and the merchants' points are all earlier in it.
fn sunday_night() -> ByTeam<Ratings> {
  ByTeam {
    agents: ratings_of([(163, 1, 4, "Float"), (164, 1, 7, "Payday"), (165, 1, 5, "Float")]),
    merchants: ratings_of([(8, 1, 1_000, "Market day")]),
    bills: spreads.unrated(),
  }
}

test "a window is compared with just those that haven't begun" {
  expect of_window(sunday_night(), 3, 162, 163) == Assessment {
    window: Candidate { start: 163, pain: ByTeam { agents: 16, merchants: 0, bills: 0 } },
    best: Candidate { start: 165, pain: ByTeam { agents: 5, merchants: 0, bills: 0 } },
    rank: 4,
    window_count: 4,
    causes: ByTeam {
      agents: [Cause { reason: "Float", points: 9 }, Cause { reason: "Payday", points: 7 }],
      merchants: [],
      bills: none,
    },
  }

  expect of_window(sunday_night(), 3, 162, each(161, 166)) is none
}
