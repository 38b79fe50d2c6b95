// Each team's pain points for a week.
import calls { Edit }
import time
import server/backend { Now, Tx, User }
import ../share/limits { Terms }
import ../share/spreads { Ratings, Spread, Stretch }
import ../share/teams { Team }
import ../share/weeks { Calendar, Week }
import ./access { Insider }
import ./account
import ./roles
import ./state { Sheet, State }

// If they're carried over, they were saved for the week before.
pub data SavedPoints { spread: Spread, saved_by: Text, saved_at: Moment, is_carried: Bool }
pub data TeamPoints { key team: Team, saved: SavedPoints? }

// A week's limits, as they'd apply to an announcement at the moment when they were read.
pub data LoadedLimits { terms: Terms? = none, revision: Int = 0 }

// An announcement has to bring back the revisions of the points and the limits that it was ranked
// by. To anyone but a manager, every week looks as if it has never had `limits`.
pub data WeekPoints {
  calendar: Calendar,
  revision: Int,
  teams: List<TeamPoints>,
  limits: LoadedLimits,
}

// With no week, this gives the coming one.
export query of_week(user: User, db: State, now: Now, wanted: Week?) -> WeekPoints {
  claim succeeds == (roles.with_rank(user.role) != :colleague)

  // The revision comes with just the points that it counts, each under its own team.
  claim if succeeds {
    result.calendar == Calendar(wanted, now)
      and result.revision == db.revision(result.calendar.week)
      and result.teams.size == 3
      and every team: Team {
        result.teams[Int(team)].team == team
          and result.teams[Int(team)].saved?.spread
            == state.counted_sheet(db.sheets, result.calendar.week, team.name)
              .map(sheet => state.inside(sheet).spread)
      }
  }

  claim if succeeds {
    every team: Team {
      (result.teams[Int(team)].saved?.is_carried == true)
        == db.carried(result.calendar.week).get(team)
    }
  }

  claim if succeeds and user.role == roles.Role.manager.rank {
    week = result.calendar.week
    saved = state.limits_in(db.limits.row(week))
    result.limits.revision == saved.revision and result.limits.terms == saved.terms(week, now)
  }

  reader = access.insider(user)
  calendar = Calendar(wanted, now)
  teams =
    Team.all.map(team => TeamPoints { team, saved: saved_points(db, reader, calendar.week, team) })
  WeekPoints {
    calendar,
    revision: db.revision(calendar.week),
    teams,
    limits: load_limits(db, user, calendar.week, now),
  }
}

fn load_limits(db: State, user: User, week: Week, now: Moment) -> LoadedLimits {
  planner = access.as_planner(user) else return LoadedLimits {}
  saved = access.week_limits(db, planner, week)
  LoadedLimits { terms: saved.terms(week, now), revision: saved.revision }
}

fn saved_points(db: State, reader: Insider, week: Week, team: Team) -> SavedPoints? {
  sheet = try access.sheet(db, reader, week, team)
  SavedPoints {
    spread: sheet.spread,
    saved_by: account.name_of(db, sheet.saved_by),
    saved_at: sheet.saved_at,
    is_carried: db.carried(week).get(team),
  }
}

// An Edit can't overwrite what another lead, or another device, has saved meanwhile.
export mutation save(
  user: User,
  edit db: State,
  edit tx: Tx,
  week: Week,
  team: Team,
  change: Edit<List<Stretch>>,
) -> List<Stretch> {
  spec key = (week, Text(team.name))
  spec stored = state.ratings_in(state.counted_sheet(old db.sheets, week, team.name))

  // The rules would all hold if every save were refused, so this says exactly when one passes.
  // `over` returns what the lead sent, if their form began from what's stored.
  claim if weeks.is_on_calendar(old tx.now) {
    succeeds
      == (user.role == roles.lead_of(team).rank
        and change.over(spreads.to_stretches(stored)) returns sent
        and is_good(week, old tx.now, stored, spreads.from_stretches(sent)))
  }

  // Each hour is saved and sent back as it came.
  claim if succeeds {
    change.over(spreads.to_stretches(stored)) returns sent
      and every hour, rating in state.ratings_in(db.sheets.row(key)) {
        rating == spreads.rating_at(sent, hour) and rating == spreads.rating_at(result, hour)
      }
  }

  // They're then the team's own, even if they were carried over and haven't changed.
  claim if succeeds { db.sheets.row(key) is not none }

  // No other team's or week's sheet changes, and this one says who saved it and when.
  claim identical(db.sheets, old db.sheets)
    or (db.sheets.differs_only_at(old db.sheets, key)
      and db.sheets.row(key) is some(sheet)
      and state.inside(sheet).saved_by == user.id
      and state.inside(sheet).saved_at == old tx.now)

  // No hour that has begun gains or loses points, in this week or one that they're carried into.
  claim every other: time.Date {
    spreads.agree_before(
      weeks.hours_begun(other, old tx.now),
      state.ratings_in(state.counted_sheet(old db.sheets, other, team.name)),
      state.ratings_in(state.counted_sheet(db.sheets, other, team.name)),
    )
  }

  // A ranking goes stale exactly when the points in it really change, or become the team's own.
  claim every other: time.Date {
    (db.revision(other) == (old db).revision(other)) == counts_alike(old db, db, other, team)
  }

  claim if tx.saves_nothing() { (old tx).saves_nothing() }

  lead = access.lead(user, team)
  if not Calendar(week, tx.now).is_open() {
    fail calls.invalid("Points can only be changed for this week and next week.")
  }

  saved = access.ratings(db, lead, week, team)
  wanted = spreads.from_stretches(change.over(spreads.to_stretches(saved)))
  spread = checked_spread(saved, wanted, weeks.hours_begun(week, tx.now))
  if spread != saved or not db.sheets.has((week, team.name)) {
    sheet = state.sealed(team.name, Sheet { spread, saved_by: user.id, saved_at: tx.now })
    db.sheets.put((week, team.name), sheet)
    db.revisions.put(week, db.revision(week) + 1)

    // They're in the next week's ranking too, until the team rates that.
    next = weeks.week_after(week)
    if not db.sheets.has((next, team.name)) { db.revisions.put(next, db.revision(next) + 1) }
  }

  spreads.to_stretches(spread)
}

// Whether a team's lead may change its points from `stored` to `wanted`, by NOTES.md.
spec fn is_good(week: Week, now: Moment, stored: Ratings, wanted: Ratings) -> Bool {
  weeks.is_this_week_or_next(week, now)
    and wanted.sum(rating => rating.points) == 1_000
    and every hour in 0..168 {
      if weeks.has_come(week, hour, now) { wanted[hour] == stored[hour] }
    }
}

spec fn counts_alike(before: State, after: State, week: time.Date, team: Team) -> Bool {
  before.carried(week).get(team) == after.carried(week).get(team)
    and state.ratings_in(state.counted_sheet(before.sheets, week, team.name))
      == state.ratings_in(state.counted_sheet(after.sheets, week, team.name))
}

fn checked_spread(saved: Ratings, wanted: Ratings, hours_begun: Int) -> Spread {
  require 0 <= hours_begun <= weeks.hours_per_week
  claim succeeds
    == (spreads.total(wanted) == 1_000 and spreads.agree_before(hours_begun, saved, wanted))
  claim if succeeds { identical(result, wanted) }

  if not spreads.agree_before(hours_begun, saved, wanted) {
    fail calls.invalid("An hour that you changed has already begun, so it has to stay as it was.")
  }

  Spread.of(wanted) else {
    spent = spreads.total(wanted).with_commas()
    fail calls.invalid("Spread exactly 1,000 points. These add up to {spent}.")
  }
}
