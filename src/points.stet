// Each team's pain points for a week.
import calls { Edit }
import server/backend { Now, Tx, User }
import server/private_rows { Private }
import ../share/spreads { Ratings, Spread, Stretch }
import ../share/teams { Team }
import ../share/weeks { Calendar, Week }
import ./access { Insider }
import ./account
import ./state { Sheet, State }

pub data SavedPoints { spread: Spread, saved_by: Text, saved_at: Moment }
pub data TeamPoints { key team: Team, saved: SavedPoints? }

// An announcement has to bring back the `revision` of the points that it was ranked by.
pub data WeekPoints { calendar: Calendar, revision: Int, teams: List<TeamPoints> }

// With no week, this gives the coming one.
export query of_week(user: User, db: State, now: Now, wanted: Week?) -> WeekPoints {
  reader = access.insider(user)
  calendar = Calendar(wanted, now)
  teams =
    Team.all.map(team => TeamPoints { team, saved: saved_points(db, reader, calendar.week, team) })
  WeekPoints { calendar, revision: db.revision(calendar.week), teams }
}

fn saved_points(db: State, reader: Insider, week: Week, team: Team) -> SavedPoints? {
  sheet = try access.sheet(db, reader, week, team)
  SavedPoints {
    spread: sheet.spread,
    saved_by: account.name_of(db, sheet.saved_by),
    saved_at: sheet.saved_at,
  }
}

// An Edit can't overwrite what another lead, or another device, has saved meanwhile.
export mutation save(
  user: User,
  edit db: State,
  edit tx: Tx,
  week: Week,
  team: Team,
  change: Edit<List<Stretch>>,
) -> List<Stretch> {
  lead = access.lead(user, team)
  if not Calendar(week, tx.now).is_open() {
    fail calls.invalid("Points can only be changed for this week and next week.")
  }

  saved = access.ratings(db, lead, week, team)
  wanted = spreads.from_stretches(change.over(spreads.to_stretches(saved)))
  spread = checked_spread(saved, wanted, weeks.hours_begun(week, tx.now))
  if spread != saved {
    sheet = Private(team.name, Sheet { spread, saved_by: user.id, saved_at: tx.now })

    // The rule about hours that have begun compares the same ratings as checked_spread did.
    prove state.ratings_in(sheet) == spread
    prove state.ratings_in(db.sheets.row((week, team.name))) == saved
    db.sheets.put((week, team.name), sheet)
    db.revisions.put(week, db.revision(week) + 1)
  }

  spreads.to_stretches(spread)
}

// The rules would all hold if every save were refused, so this claims exactly when one is accepted.
fn checked_spread(saved: Ratings, wanted: Ratings, hours_begun: Int) -> Spread {
  require 0 <= hours_begun <= weeks.hours_per_week
  claim succeeds
    == (spreads.total(wanted) == 1_000 and spreads.agree_before(hours_begun, saved, wanted))
  claim if succeeds { identical(result, wanted) }

  if not spreads.agree_before(hours_begun, saved, wanted) {
    fail calls.invalid("An hour that you changed has already begun, so it has to stay as it was.")
  }

  Spread.of(wanted) else {
    spent = spreads.total(wanted).with_commas()
    fail calls.invalid("Spread exactly 1,000 points. These add up to {spent}.")
  }
}
