// Puts the points, the limits and the announcements' grounds into private rows, and opens them.
part of state

pub fn sealed<T: Owned + Copy>(owner: Str, take row: T) -> Private<T> {
  claim identical(inside(result), old row)

  Private(owner, row)
}

// ## Opening a row
// The claim in main.stet lets only the rules and access.stet call these.

pub fn week_ratings(
  sheets: store.Table<(time.Date, Text), Private<Sheet>>,
  week: time.Date,
) -> ByTeam<Ratings> {
  claim every team: Team {
    has_ratings(counted_sheet(sheets, week, team.name), result.get(team))
  }

  teams.for_each(team => ratings_in(counted_sheet(sheets, week, team.name)))
}

pub fn ratings_in(sheet: Private<Sheet>?) -> Ratings {
  claim has_ratings(sheet, result)

  stored = sheet else return spreads.unrated()
  (stored.read(private_rows.read_as(stored.owner)) else never).spread
}

pub fn limits_in(row: Private<WeekLimits>?) -> WeekLimits {
  claim if row is some(saved) {
    identical(result, inside(saved))
  } else {
    result.current is none and result.revision == 0
  }

  stored = row else return WeekLimits { current: none, revision: 0 }
  stored.read(private_rows.read_as(stored.owner)) else never
}

fn decision_for(pause: Pause) -> Decision {
  pause.decision.read(private_rows.read_as(pause.decision.owner)) else never
}

// ## For claims

// Claims may look inside any private row, since they never run.
pub spec fn inside<T>(stored: Private<T>) -> T {
  stored.read(private_rows.read_as(stored.owner)) else never
}

// A team that has no sheet has no points on any hour.
pub spec fn has_ratings(sheet: Private<Sheet>?, ratings: Ratings) -> Bool {
  saved = sheet else return every rating in ratings { rating.points == 0 }
  identical(ratings, inside(saved).spread)
}
