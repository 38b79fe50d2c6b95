// The record of what has been announced.
import server/backend { Now, User }
import ../share/assessments { Assessment }
import ../share/weeks { Calendar, Hour, Length, Week }
import ./access { Insider }
import ./account
import ./announcing
import ./state { Pause, State }

pub type Stage = ahead | under_way | over | called_off(at: Moment, reason: Text)

// This much is for everyone who has an account. A colleague gets no `grounds`.
pub data Notice {
  week: Week,
  number: Int,
  start: Hour,
  length: Length,
  stage: Stage,
  message: Text,
  announced_at: Moment,
  grounds: Grounds?,
}

// `reassessment` is there if points have changed since, and the pause is still to come.
pub data Grounds {
  made_by: Text,
  called_off_by: Text?,
  assessment: Assessment,
  why_not_best: Text,
  reassessment: Assessment?,
}

// The latest week comes first.
export query list(user: User, db: State, now: Now) -> List<Notice> {
  db.pauses.all().reversed().map(row => {
    (pause, (monday, number)) = (row.value(), row.key())
    week = Week.of(monday) else panic("pauses are saved under a Monday")
    Notice {
      week,
      number,
      start: pause.start,
      length: pause.length,
      stage: stage_of(week, pause, now),
      message: pause.message,
      announced_at: pause.announced_at,
      grounds: access.as_insider(user)
        .map(reader => grounds_for(db, reader, Calendar(week, now), pause)),
    }
  })
}

fn stage_of(week: Week, pause: Pause, now: Moment) -> Stage {
  claim (result is :ahead | :under_way) == pause.is_pending(week, now)
  claim (result is :called_off(_, _)) == (pause.call_off is not none)
  claim (result is :ahead)
    == (pause.call_off is none and not weeks.has_come(week, pause.start, now))

  if pause.call_off is some(call_off) { return :called_off(call_off.at, call_off.reason) }
  if now < weeks.moment_at(week, pause.start) { return :ahead }
  if now < weeks.moment_at(week, pause.start + pause.length) { :under_way } else { :over }
}

fn grounds_for(db: State, reader: Insider, calendar: Calendar, pause: Pause) -> Grounds {
  decision = access.open(reader, pause.decision)
  is_outdated = pause.call_off is none and pause.revision != db.revision(calendar.week)
  Grounds {
    made_by: account.name_of(db, decision.made_by),
    called_off_by: pause.call_off.map(call_off => account.name_of(db, call_off.made_by)),
    assessment: decision.assessment,
    why_not_best: decision.why_not_best,
    reassessment: if is_outdated {
      announcing.assess(db, reader, calendar, pause.start, pause.length)
    } else {
      none
    },
  }
}
