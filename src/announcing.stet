// Announcing a pause, and calling one off.
import calls
import time
import server/backend { Tx, User }
import ../share/assessments { Assessment }
import ../share/fits { Fit }
import ../share/limits { Terms }
import ../share/ranking
import ../share/teams { ByTeam, Team }
import ../share/weeks { Calendar, Hour, Length, Week, hours_per_week }
import ./access { Insider }
import ./notice_mail
import ./roles { Role }
import ./state { CallOff, Decision, Note, Pause, State, inside }

// A window in a ranking. `revision` is that of the points that the ranking was made from.
pub data Choice { week: Week, revision: Int, start: Hour, length: Length }
  where start + length <= hours_per_week, "That window runs past the end of the week."

// `limits_revision` is that of the limits in the ranking, and `carried` says whose points the
// manager was told are carried over. A page that an earlier release served may not send these, and
// then can only announce in a week that has never had limits, and has nothing carried over.
export mutation announce(
  user: User,
  edit db: State,
  edit tx: Tx,
  choice: Choice,
  message: Note,
  why_not_best: Note,
  limits_revision: Int = 0,
  carried: ByTeam<Bool> = teams.no_team,
) {
  // The rules would all hold if every call were refused, so this says exactly when one passes.
  claim if weeks.is_on_calendar(old tx.now) {
    succeeds
      == (user.role == Role.manager.rank
        and is_good(old db, old tx.now, choice, why_not_best, limits_revision, carried))
  }

  // The rules can't see the request, so these tie the record to it. Its revision is the manager's.
  spec key = (choice.week, (old db).pauses.count_under(choice.week) + 1)
  claim if succeeds { choice.revision == (old db).revision(choice.week) }
  claim if succeeds {
    db.pauses.row(key) is some(pause)
      and (pause.start, pause.length, pause.revision)
        == (choice.start, choice.length, choice.revision)
      and pause.message == message
      and pause.announced_at == old tx.now
      and pause.call_off is none
      and inside(pause.decision).made_by == user.id
      and inside(pause.decision).why_not_best == why_not_best
  }

  claim if succeeds { db.pauses.differs_only_at(old db.pauses, key) }
  claim if tx.saves_nothing() { (old tx).saves_nothing() }

  // Its figures are true of that window, by the points that were saved when it was announced.
  spec ratings = state.week_ratings(old db.sheets, choice.week)
  spec first_start = weeks.hours_begun(choice.week, old tx.now)
  claim if succeeds and db.pauses.row(key) is some(pause) {
    inside(pause.decision).assessment.is_true(ratings, choice.length, first_start, choice.start)
  }

  // It says whose points were carried over, which is what the manager was told.
  claim if succeeds and db.pauses.row(key) is some(pause) {
    inside(pause.decision).carried == carried and carried == (old db).carried(choice.week)
  }

  // A lead's absence can't hide what the pause would have cost their team the week before.
  claim if succeeds and db.pauses.row(key) is some(pause) {
    every team: Team {
      every earlier: time.Date {
        if weeks.is_week_before(earlier, choice.week)
            and (old db).sheets.row((choice.week, team.name)) is none
            and (old db).sheets.row((earlier, team.name)) is some(sheet) {
          hours = inside(sheet).spread[choice.start..choice.start + choice.length]
          inside(pause.decision).assessment.window.pain.get(team)
            == hours.sum(rating => rating.points)
        }
      }
    }
  }

  // It's within the week's limits as they stand, and records them, with its true place. The
  // claims read them for themselves, so that the code's `limits` and `terms` are checked too.
  spec true_limits = state.limits_in((old db).limits.row(choice.week))
  spec true_terms = true_limits.terms(choice.week, old tx.now)
  claim if succeeds {
    limits_revision == true_limits.revision and is_within(true_terms, choice.start, choice.length)
  }

  claim if succeeds and db.pauses.row(key) is some(pause) {
    recorded = inside(pause.decision).fit
    if true_terms is some(terms) {
      recorded is some(fit)
        and fit.is_true(terms, ratings, choice.length, first_start, choice.start)
    } else {
      recorded is none
    }
  }

  // No team is hit harder than some team had to be, unless the leads are told why.
  claim if succeeds and why_not_best.is_blank() {
    every other in first_start..=168 - choice.length {
      if is_within(true_terms, other, choice.length) {
        ranking.worst_hit(ratings, choice.length, choice.start)
          <= ranking.worst_hit(ratings, choice.length, other)
      }
    }
  }

  manager = access.manager(user)
  calendar = Calendar(choice.week, tx.now)
  number = db.pauses.count_under(choice.week) + 1
  limits = access.week_limits(db, access.planner(user), choice.week)
  terms = limits.terms(choice.week, tx.now)

  // If several of these would refuse it, the manager is told of the first.
  check_limits(choice, terms, limits_revision != limits.revision)
  check_timing(choice, calendar, db.has_planned_pause(choice.week, tx.now))
  check_points(db, choice, carried)

  // The figures on record are the server's own, and never the page's.
  assessed = assess(db, manager, calendar, choice.start, choice.length)
  prove assessed is not none  // The claims say nothing of a call that panics.
  assessment = assessed else never
  fit = place(db, manager, calendar, terms, choice.start, choice.length)
  if (fit?.place else assessment.rank) > 1 and why_not_best.is_blank() {
    fail calls.invalid("Say why the least painful window won't do.", field: "why_not_best")
  }

  decision = Decision { made_by: user.id, assessment, why_not_best, fit, carried }
  db.pauses.insert((choice.week, number), Pause {
    start: choice.start,
    length: choice.length,
    revision: choice.revision,
    message,
    announced_at: tx.now,
    decision: state.sealed(user.id, decision),
  })

  notice_mail.tell_leads(edit tx, choice.week, number, :announced)
}

// Whether a manager may announce this, by NOTES.md.
spec fn is_good(
  db: State,
  now: Moment,
  choice: Choice,
  why_not_best: Str,
  limits_revision: Int,
  carried: ByTeam<Bool>,
) -> Bool {
  Choice { week, revision, start, length } = choice
  ratings = state.week_ratings(db.sheets, week)
  limits = state.limits_in(db.limits.row(week))
  terms = limits.terms(week, now)
  weeks.is_this_week_or_next(week, now)
    and not weeks.has_come(week, start, now)
    and not db.has_planned_pause(week, now)
    and revision == db.revision(week)
    and limits_revision == limits.revision
    and carried == db.carried(week)
    and is_within(terms, start, length)
    and (not why_not_best.is_blank() or every other in weeks.hours_begun(week, now)..=168 - length {
      not (is_within(terms, other, length) and ranking.beats(ratings, length, other, start))
    })
}

// A week that has no limits allows every window.
spec fn is_within(terms: Terms?, start: Int, length: Int) -> Bool {
  if terms is some(given) { given.allow(start, length) }
}

fn check_limits(choice: Choice, terms: Terms?, have_changed: Bool) {
  claim succeeds == (is_within(terms, choice.start, choice.length) and not have_changed)

  if terms?.broken_by(choice.start, choice.length) is some(limit) {
    fail calls.invalid("That window {limit.fault}. Choose another, or change the limits first.")
  }

  if have_changed {
    fail calls.invalid(
      "Nothing was announced, because the limits changed after this ranking was loaded."
    )
  }
}

fn check_timing(choice: Choice, calendar: Calendar, has_planned_pause: Bool) {
  claim succeeds
    == (calendar.is_open() and choice.start >= calendar.hours_begun and not has_planned_pause)

  if choice.start < calendar.hours_begun {
    fail calls.invalid("That window has already begun. Choose a later one.")
  }

  if not calendar.is_open() {
    fail calls.invalid("A pause can only be announced for this week or next week.")
  }

  if has_planned_pause {
    fail calls.invalid("A pause has already been announced for that week. Call it off first.")
  }
}

// The manager has to have seen the latest points, and whose are carried over.
fn check_points(db: State, choice: Choice, carried: ByTeam<Bool>) {
  claim succeeds
    == (choice.revision == db.revision(choice.week) and carried == db.carried(choice.week))

  if choice.revision != db.revision(choice.week) {
    fail calls.invalid(
      "Nothing was announced, because points changed after this ranking was loaded."
    )
  }

  if carried != db.carried(choice.week) {
    fail calls.invalid(
      "Nothing was announced, because this ranking doesn't show which points are carried over. Reload the page."
    )
  }
}

// Assesses a window by the points as they're saved now. Returns none if it has begun.
pub fn assess(
  db: State,
  reader: Insider,
  calendar: Calendar,
  start: Hour,
  length: Length,
) -> Assessment? {
  ratings = access.week_ratings(db, reader, calendar.week)
  assessments.of_window(ratings, length, calendar.hours_begun, start)
}

// Places a window among those that fit, by the points as they're saved now. Returns none if there
// are no limits, or it doesn't fit them.
pub fn place(
  db: State,
  reader: Insider,
  calendar: Calendar,
  terms: Terms?,
  start: Hour,
  length: Length,
) -> Fit? {
  fits.of_window(
    try terms,
    access.week_ratings(db, reader, calendar.week),
    length,
    calendar.hours_begun,
    start,
  )
}

// An announcement never changes and its number is never reused, so that's enough to say which one
// the manager saw.
export mutation call_off(
  user: User,
  edit db: State,
  edit tx: Tx,
  week: Week,
  number: Int,
  reason: Note,
) {
  claim succeeds
    == (user.role == Role.manager.rank
      and (old db).is_planned(week, number, old tx.now)
      and not reason.is_blank())
  claim if succeeds {
    db.pauses.row((week, number))?.call_off == CallOff { made_by: user.id, at: old tx.now, reason }
      and db.pauses.differs_only_at(old db.pauses, (week, number))
  }

  claim if tx.saves_nothing() { (old tx).saves_nothing() }

  _ = access.manager(user)
  pause = db.pauses.get((week, number)) else fail calls.not_found("There's no such announcement.")
  if pause.call_off is not none {
    fail calls.invalid("That pause has already been called off.")
  }

  if not db.is_planned(week, number, tx.now) { fail calls.invalid("That pause is already over.") }
  if reason.is_blank() {
    fail calls.invalid("Say why it's being called off.", field: "reason")
  }

  db.pauses.put((week, number), Pause {
    ..pause,
    call_off: CallOff { made_by: user.id, at: tx.now, reason },
  })

  notice_mail.tell_leads(edit tx, week, number, :called_off)
}
