// The record of what has been announced.
import time
import server/backend { Now, User }
import ../share/assessments { Assessment }
import ../share/fits { Fit }
import ../share/limits { Terms }
import ../share/teams { ByTeam }
import ../share/weeks { Calendar, Hour, Length, Week }
import ./access { Insider }
import ./account
import ./announcing
import ./roles
import ./state { Pause, State, inside }

// A planned pause is `ahead` until it begins, and then `under_way`. Open tabs know these names.
pub type Stage = ahead | under_way | over | called_off(at: Moment, reason: Text)

// This much is for everyone who has an account. A colleague gets no `grounds`.
pub data Notice {
  week: Week,
  number: Int,
  start: Hour,
  length: Length,
  stage: Stage,
  message: Text,
  announced_at: Moment,
  grounds: Grounds?,
}

// `reassessment` is there if points have changed since, and the pause is still to come. So is
// `new_fit`, if the announcement recorded limits.
pub data Grounds {
  made_by: Text,
  called_off_by: Text?,
  assessment: Assessment,
  carried: ByTeam<Bool>,
  why_not_best: Text,
  reassessment: Assessment?,
  fit: Fit?,
  new_fit: Fit?,
}

// The latest week comes first.
export query list(user: User, db: State, now: Now) -> List<Notice> {
  // Every announcement is there, as it was recorded.
  spec recorded = db.pauses.entries()
  claim succeeds and result.size == recorded.size
  claim succeeds
    and every i, notice in result { shows(notice, user, recorded[recorded.size - 1 - i], now) }

  var notices = db.pauses.all().to_list().map(row => notice_for(db, user, row, now))
  notices.reverse()
  notices
}

// A pause, after its week and its number.
type Row = ((time.Date, Int), Pause)

fn notice_for(db: State, user: User, row: Row, now: Moment) -> Notice {
  claim shows(result, user, row, now)

  ((monday, number), pause) = row
  week = Week.of(monday) else panic("pauses are saved under a Monday")
  Notice {
    week,
    number,
    start: pause.start,
    length: pause.length,
    stage: stage_of(week, pause, now),
    message: pause.message,
    announced_at: pause.announced_at,
    grounds: access.as_insider(user)
      .map(reader => grounds_for(db, reader, Calendar(week, now), pause)),
  }
}

spec fn shows(notice: Notice, user: User, row: Row, now: Moment) -> Bool {
  ((week, number), pause) = row
  notice.week == week
    and notice.number == number
    and (notice.start, notice.length, notice.announced_at)
      == (pause.start, pause.length, pause.announced_at)
    and notice.message == pause.message
    and notice.stage == stage_of(notice.week, pause, now)
    and (notice.grounds is none) == (roles.with_rank(user.role) == :colleague)
    and if notice.grounds is some(grounds) {
      identical(grounds.assessment, inside(pause.decision).assessment)
        and grounds.carried == inside(pause.decision).carried
        and identical(grounds.fit, inside(pause.decision).fit)
        and grounds.why_not_best == inside(pause.decision).why_not_best
    }
}

fn stage_of(week: Week, pause: Pause, now: Moment) -> Stage {
  claim (result is :ahead | :under_way) == pause.is_planned(week, now)
  claim (result is :called_off(_, _)) == (pause.call_off is not none)
  claim (result is :ahead)
    == (pause.call_off is none and not weeks.has_come(week, pause.start, now))

  if pause.call_off is some(call_off) { return :called_off(call_off.at, call_off.reason) }
  if now < weeks.moment_at(week, pause.start) { return :ahead }
  if pause.has_ended(week, now) { :over } else { :under_way }
}

fn grounds_for(db: State, reader: Insider, calendar: Calendar, pause: Pause) -> Grounds {
  decision = access.decision(reader, pause)
  is_outdated = pause.call_off is none and pause.revision != db.revision(calendar.week)
  terms = decision.fit.map(fit => Terms {
    limits: fit.limits,
    week: calendar.week,
    announced_at: pause.announced_at,
  })

  Grounds {
    made_by: account.name_of(db, decision.made_by),
    called_off_by: pause.call_off.map(call_off => account.name_of(db, call_off.made_by)),
    assessment: decision.assessment,
    carried: decision.carried,
    why_not_best: decision.why_not_best,
    reassessment: if is_outdated {
      announcing.assess(db, reader, calendar, pause.start, pause.length)
    } else {
      none
    },
    fit: decision.fit,
    new_fit: if is_outdated {
      announcing.place(db, reader, calendar, terms, pause.start, pause.length)
    } else {
      none
    },
  }
}
