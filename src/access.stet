// Who may see and do what. Queries and mutations get their rows from these functions, and don't
// test the user themselves.
import server/backend { User }
import server/private_rows
import ../share/teams { Team }
import ../share/weeks { Week }
import ./state { Sheet, State }

// Returns none if the team hasn't rated that week.
pub fn sheet(db: State, _user: User, week: Week, team: Team) -> Sheet? {
  stored = try db.sheets.get((week, team.name))
  stored.read(private_rows.read_as(stored.owner))
}
