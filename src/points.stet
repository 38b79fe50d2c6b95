// Each team's pain points for a week.
import server/backend { Now, User }
import ../share/spreads { Spread }
import ../share/teams { Team }
import ../share/weeks { Week }
import ./access { Insider }
import ./account
import ./state { State }

pub data SavedPoints { spread: Spread, saved_by: Text, saved_at: Moment }
pub data TeamPoints { key team: Team, saved: SavedPoints? }
pub data WeekPoints { week: Week, hours_begun: Int, teams: List<TeamPoints> }

// With no week, this gives the coming one.
export query of_week(user: User, db: State, now: Now, wanted: Week?) -> WeekPoints {
  reader = access.insider(user)
  week = wanted else weeks.week_after(weeks.week_of(now))
  WeekPoints {
    week,
    hours_begun: weeks.hours_begun(week, now),
    teams: Team.all.map(team => TeamPoints { team, saved: saved_points(db, reader, week, team) }),
  }
}

fn saved_points(db: State, reader: Insider, week: Week, team: Team) -> SavedPoints? {
  sheet = try access.sheet(db, reader, week, team)
  SavedPoints {
    spread: sheet.spread,
    saved_by: account.name_of(db, sheet.saved_by),
    saved_at: sheet.saved_at,
  }
}
