// Reads a week's points by team. The server sends them as a list, and has to go on doing so for the
// tabs that an earlier release served.
import ../../share/spreads { Ratings }
import ../../share/teams { ByTeam, Team }
import ../../src/points { SavedPoints, WeekPoints }

// `points.of_week` is proved to list the teams in this order.
pub fn of_team(rated: WeekPoints, team: Team) -> read SavedPoints? { rated.teams[Int(team)].saved }

pub fn ratings(rated: WeekPoints) -> ByTeam<Ratings> {
  teams.for_each(team => {
    saved = of_team(rated, team) else return spreads.unrated()
    saved.spread
  })
}

pub fn carried(rated: WeekPoints) -> ByTeam<Bool> {
  teams.for_each(team => of_team(rated, team)?.is_carried == true)
}
