// Who may see and do what. Queries and mutations get their rows from these functions, and don't
// test the user themselves.
import calls
import server/backend { User }
import server/private_rows { Private }
import ../share/spreads { Ratings }
import ../share/teams { ByTeam, Team }
import ../share/weeks { Week }
import ./roles
import ./state { Decision, Pause, Sheet, State, WeekLimits }

// The page is sent this, so that it offers only what the server would allow.
pub data Rights { may_see_points: Bool, led_team: Team?, may_announce: Bool, may_give_roles: Bool }

pub fn rights(user: User) -> Rights {
  role = roles.with_rank(user.role)
  Rights {
    may_see_points: role != :colleague,
    led_team: Team.all.first_where(team => roles.lead_of(team) == role),
    may_announce: role == :manager,
    may_give_roles: role == :admin,
  }
}

// Someone who may see the teams' points. Only this module can make one, so a query can't skip the
// check.
pub check Insider {}

pub fn as_insider(user: User) -> Insider? {
  claim (result is none) == (roles.with_rank(user.role) == :colleague)

  if rights(user).may_see_points { Insider {} } else { none }
}

pub fn insider(user: User) -> Insider {
  claim succeeds == (roles.with_rank(user.role) != :colleague)

  as_insider(user) else fail calls.forbidden(
    "The teams' points are for leads and managers. Ask an admin for a role."
  )
}

// This would open a week's limits too, so it's private.
fn open<T: Owned + Copy>(_insider: Insider, stored: Private<T>) -> T {
  stored.read(private_rows.read_as(stored.owner)) else never
}

pub fn decision(reader: Insider, pause: Pause) -> Decision { open(reader, pause.decision) }

// The team's own sheet, or else the one that's carried over, if there's either.
pub fn sheet(db: State, reader: Insider, week: Week, team: Team) -> Sheet? {
  open(reader, try state.counted_sheet(db.sheets, week, team.name))
}

// A team that has no such sheet has no points on any hour.
pub fn ratings(db: State, _reader: Insider, week: Week, team: Team) -> Ratings {
  state.ratings_in(state.counted_sheet(db.sheets, week, team.name))
}

pub fn week_ratings(db: State, _reader: Insider, week: Week) -> ByTeam<Ratings> {
  state.week_ratings(db.sheets, week)
}

pub fn lead(user: User, team: Team) -> Insider {
  claim succeeds == (user.role == roles.lead_of(team).rank)

  if user.role != roles.lead_of(team).rank {
    fail calls.forbidden("Only the {team.label} lead can change that team's points.")
  }

  Insider {}
}

pub fn manager(user: User) -> Insider {
  claim succeeds == (user.role == roles.Role.manager.rank)

  if not rights(user).may_announce {
    fail calls.forbidden("Only an operations manager can announce a pause or call one off.")
  }

  Insider {}
}

// Someone who may see and change a week's saved limits. A lead who knew the crew's hours could pile
// points on them, so being an `Insider` isn't enough.
pub check Planner {}

pub fn as_planner(user: User) -> Planner? {
  claim (result is not none) == (user.role == roles.Role.manager.rank)

  if rights(user).may_announce { Planner {} } else { none }
}

pub fn planner(user: User) -> Planner {
  claim succeeds == (user.role == roles.Role.manager.rank)

  as_planner(user)
    else fail calls.forbidden("Only an operations manager can change a week's limits.")
}

pub fn week_limits(db: State, _planner: Planner, week: Week) -> WeekLimits {
  state.limits_in(db.limits.get(week))
}
