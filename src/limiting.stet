// Saving a week's limits, and clearing them. Managers read them with the points, in points.stet.
import calls
import server/backend { Tx, User }
import ../share/limits { Limits }
import ../share/weeks { Calendar, Week }
import ./access
import ./roles { Role }
import ./state { State, WeekLimits }

// Saves the limits, or with none, clears them. `revision` is that of the limits that the manager's
// form began with, and this returns the new one. A `calls.Edit` would miss a change that was put
// back.
export mutation set(
  user: User,
  edit db: State,
  edit tx: Tx,
  week: Week,
  revision: Int,
  wanted: Limits?,
) -> Int {
  spec stored = state.limits_in((old db).limits.row(week))

  // The rules would all hold if every call were refused, so this says exactly when one passes.
  claim if weeks.is_on_calendar(old tx.now) {
    succeeds
      == (user.role == Role.manager.rank
        and weeks.is_this_week_or_next(week, old tx.now)
        and revision == stored.revision)
  }

  // A ranking goes stale only if its week's limits really change.
  claim if succeeds {
    state.limits_in(db.limits.row(week)) == WeekLimits { current: wanted, revision: result }
      and (result == revision) == (wanted == stored.current)
  }

  claim identical(db.limits, old db.limits) or db.limits.differs_only_at(old db.limits, week)
  claim if tx.saves_nothing() { (old tx).saves_nothing() }

  planner = access.planner(user)
  if not Calendar(week, tx.now).is_open() {
    fail calls.invalid("Limits can only be changed for this week and next week.")
  }

  saved = access.week_limits(db, planner, week)
  if revision != saved.revision {
    fail calls.invalid("Nothing was saved, because the limits changed after this form was loaded.")
  }

  if wanted == saved.current { return revision }
  db.limits.put(week, state.sealed(Role.manager.name, WeekLimits {
    current: wanted,
    revision: revision + 1,
  }))

  revision + 1
}
