// Announcing a pause, and calling one off.
import calls
import server/backend { Tx, User }
import ../share/assessments { Assessment }
import ../share/weeks { Calendar, Hour, Length, Week, hours_per_week }
import ./access { Insider }
import ./notice_mail
import ./state { CallOff, Decision, Note, Pause, State }

// A window in a ranking. `revision` is that of the points that the ranking was made from.
pub data Choice { week: Week, revision: Int, start: Hour, length: Length }
  where start + length <= hours_per_week, "That window runs past the end of the week."

export mutation announce(
  user: User,
  edit db: State,
  edit tx: Tx,
  choice: Choice,
  message: Note,
  why_not_best: Note,
) {
  manager = access.manager(user)
  calendar = Calendar(choice.week, tx.now)
  number = db.pauses.count_under(choice.week) + 1
  check_choice(choice, calendar, db.revision(choice.week), db.has_pause_ahead(choice.week, tx.now))

  // The figures on record are the server's own, and never the page's.
  assessment =
    assess(db, manager, calendar, choice.start, choice.length) else panic("it hasn't begun")
  if assessment.rank > 1 and why_not_best.is_blank() {
    fail calls.invalid("Say why the least painful window won't do.", field: "why_not_best")
  }

  decision = Decision { made_by: user.id, assessment, why_not_best }
  db.pauses.insert((choice.week, number), Pause {
    start: choice.start,
    length: choice.length,
    revision: choice.revision,
    message,
    announced_at: tx.now,
    decision: state.sealed(user.id, decision),
  })

  notice_mail.tell_leads(edit tx, choice.week, number)
}

// The rules would all hold if every choice were refused, so this claims exactly when one passes.
fn check_choice(choice: Choice, calendar: Calendar, revision: Int, has_pause_ahead: Bool) {
  claim succeeds
    == (calendar.is_open()
      and choice.start >= calendar.hours_begun
      and choice.revision == revision
      and not has_pause_ahead)

  if choice.start < calendar.hours_begun {
    fail calls.invalid("That window has already begun. Choose a later one.")
  }

  if not calendar.is_open() {
    fail calls.invalid("A pause can only be announced for this week or next week.")
  }

  if has_pause_ahead {
    fail calls.invalid("A pause has already been announced for that week. Call it off first.")
  }

  if choice.revision != revision {
    fail calls.invalid(
      "Nothing was announced, because points changed after this ranking was loaded."
    )
  }
}

// Assesses a window by the points as they're saved now. Returns none if it has begun.
pub fn assess(
  db: State,
  reader: Insider,
  calendar: Calendar,
  start: Hour,
  length: Length,
) -> Assessment? {
  ratings = access.week_ratings(db, reader, calendar.week)
  assessments.of_window(ratings, length, calendar.hours_begun, start)
}

// An announcement never changes and its number is never reused, so that's enough to say which one
// the manager saw.
export mutation call_off(
  user: User,
  edit db: State,
  edit tx: Tx,
  week: Week,
  number: Int,
  reason: Note,
) {
  _ = access.manager(user)
  pause = db.pauses.get((week, number)) else fail calls.not_found("There's no such announcement.")
  if pause.call_off is not none {
    fail calls.invalid("That pause has already been called off.")
  }

  if not db.is_ahead(week, number, tx.now) { fail calls.invalid("That pause is already over.") }
  if reason.is_blank() {
    fail calls.invalid("Say why it's being called off.", field: "reason")
  }

  db.pauses.put((week, number), Pause {
    ..pause,
    call_off: CallOff { made_by: user.id, at: tx.now, reason },
  })

  notice_mail.tell_leads(edit tx, week, number)
}
