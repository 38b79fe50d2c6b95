// What the server saves, and the rules that it follows. Rows are held in memory, and each change is
// synced to a log on disk before the reply is sent.
part counted_sheets
part rules
part sealing

import time
import server/members
import server/private_rows { Private }
import server/saved_state
import server/store
import ../share/assessments { Assessment }
import ../share/fits { Fit }
import ../share/limits { Limits, Terms }
import ../share/spreads { Ratings, Spread }
import ../share/teams { ByTeam, Team }
import ../share/weeks { Hour, Length, hours_per_week }
import ./roles { Role }

// A form shows the message that follows each `where`.
pub type UserName = Text
  where not it.is_blank() and it.char_count() <= 100, "Enter a name of up to 100 characters."

// A team's points for one week, and who last saved them.
pub data Sheet { spread: Spread, saved_by: Text, saved_at: Moment }

// `revision` counts the changes to a week's limits, so the row stays when they're cleared.
pub data WeekLimits { current: Limits?, revision: Int }

pub fn WeekLimits.terms(self, week: time.Date, now: Moment) -> Terms? {
  // The rules and the mutations both call this, so only these claims would notice a mistake in it.
  claim result?.limits == @current
  claim if result is some(terms) { terms.week == week and terms.announced_at == now }

  Terms { limits: try @current, week, announced_at: now }
}

pub type Note = Text where it.char_count() <= 300, "Keep this to 300 characters."

// What an announcement was based on, as it stood at the time. `fit` is none if the week had no
// limits, and otherwise the best window is the best that fitted them. `carried` says whose points
// came from the week before, which earlier releases never counted.
pub data Decision {
  made_by: Text,
  assessment: Assessment,
  why_not_best: Note,
  fit: Fit? = none,
  carried: ByTeam<Bool> = teams.no_team,
}

pub data CallOff { made_by: Text, at: Moment, reason: Note }

// `revision` is that of the points in the ranking that the manager had loaded.
pub data Pause {
  start: Hour,
  length: Length,
  revision: Int,
  message: Note,
  announced_at: Moment,
  decision: Private<Decision>,
  call_off: CallOff? = none,
} where start + length <= hours_per_week

// Whether its window has ended, even if it was called off.
pub fn Pause.has_ended(self, week: time.Date, now: Moment) -> Bool {
  now >= weeks.moment_at(week, @start + @length)
}

// A pause is planned until it ends or is called off, so one that's under way still is. This is for
// claims, and the code has `State.is_planned`, so that one slip can't change both.
pub spec fn Pause.is_planned(self, week: time.Date, now: Moment) -> Bool {
  @call_off is none and not weeks.has_come(week, @start + @length, now)
}

pub type State {
  // By user id. Show these to others, and not email addresses.
  pub names: store.Table<Text, UserName> = store.Table(),

  // By the week and the team's name, which is also the row's owner.
  pub sheets: store.Table<(time.Date, Text), Private<Sheet>> = store.Table(),

  // How many times each week's points have changed, including those that are carried over into it.
  pub revisions: store.Table<time.Date, Int> = store.Table(),

  // By the week, and a number that counts its announcements from 1.
  pub pauses: store.Table<(time.Date, Int), Pause> = store.Table(),

  // By the week. The managers share each row, so its owner is their role's name.
  pub limits: store.Table<time.Date, Private<WeekLimits>> = store.Table(),
}

pub State is store.Tables

pub fn State.revision(self, week: time.Date) -> Int {
  // The rules and the mutations both call this, so only this claim would notice a mistake in it.
  claim if @revisions.row(week) is some(count) { result == count } else { result == 0 }

  @revisions.get(week) else 0
}

// Whether there's such a pause, and it's planned.
pub fn State.is_planned(self, week: time.Date, number: Int, now: Moment) -> Bool {
  claim result == (@pauses.row((week, number)) is some(pause) and pause.is_planned(week, now))

  pause = @pauses.get((week, number)) else return false
  pause.call_off is none and not pause.has_ended(week, now)
}

// The planned one needn't be the week's last pause, since a clock can be set back.
pub fn State.has_planned_pause(self, week: time.Date, now: Moment) -> Bool {
  claim result == any number: Int {
    @pauses.row((week, number)) is some(pause) and pause.is_planned(week, now)
  }

  @pauses.keys_in(:under(week)).any(key => @is_planned(week, key.1, now))
}

pub const database = saved_state.Database<State>.new()

// Users sign in with an email address that they've shown is theirs. Their session is in a cookie.
pub const store_options: saved_state.Options = saved_state.Options {
  members: members.Options {
    token_transport: :cookie,
    names: :confirmed_emails,
    // So that an admin who leaves can be removed by another.
    top_role: Role.admin.rank,
  },
}

pub State is saved_state.Stored {
  keeps_members = true
  keeps_jobs = true
  staff_role = Role.admin.rank  // The lowest rank for an export that takes `Staff`.

  // This runs after every change, whichever mutation, job or sign-up made it. rules.stet has each
  // rule's check, in the same order.
  //
  // Each rule takes two statements. `keeps_rule` runs, and saves nothing if the rule is broken.
  // `proved require` never runs, but has `stet prove` show that no route or job can break it. The
  // pair has to be written out here, since in a helper it isn't proved for each route.
  fn rules(before: State, after: State, edit tx: saved_state.Tx) {
    // A new table won't compile until it's listed here, as a reminder to give it rules.
    State { names: _, sheets: _, revisions: _, pauses: _, limits: _ } = after

    // ## Names

    kept_own_name = tx.keeps_rule(
      "only an admin can set someone else's name",
      only_own_name(before, after, tx.user_id, tx.role),
    )
    proved require kept_own_name

    // ## Points

    kept_own_points = tx.keeps_rule(
      "only a team's own lead changes its points",
      only_own_points(before, after, tx.role),
    )
    proved require kept_own_points

    kept_past =
      tx.keeps_rule("an hour that has begun keeps its points", past_is_fixed(before, after, tx.now))
    proved require kept_past

    kept_count = tx.keeps_rule(
      "every change to a week's points is counted",
      changes_are_counted(before, after),
    )
    proved require kept_count

    kept_carried_count = tx.keeps_rule(
      "a change to carried-over points is counted in the week that they're carried into",
      carried_changes_are_counted(before, after),
    )
    proved require kept_carried_count

    // ## Limits

    kept_limits = tx.keeps_rule(
      "only a manager changes a week's limits",
      only_managers_set_limits(before, after, tx.role),
    )
    proved require kept_limits

    kept_limits_count = tx.keeps_rule(
      "every change to a week's limits is counted",
      limit_changes_are_counted(before, after),
    )
    proved require kept_limits_count

    // ## Pauses

    kept_managers = tx.keeps_rule(
      "only a manager announces or calls off a pause",
      only_by_managers(before, after, tx.role),
    )
    proved require kept_managers

    kept_latest = tx.keeps_rule(
      "an announcement is made from the latest points",
      from_latest_points(before, after),
    )
    proved require kept_latest

    kept_in_time = tx.keeps_rule(
      "nobody announces a pause that has begun",
      announced_in_time(before, after, tx.now),
    )
    proved require kept_in_time

    kept_one_planned =
      tx.keeps_rule("a week has one planned pause at a time", one_at_a_time(before, after, tx.now))
    proved require kept_one_planned

    kept_figures = tx.keeps_rule(
      "an announcement's figures come from the saved points",
      figures_are_true(before, after, tx.now),
    )
    proved require kept_figures

    kept_carried = tx.keeps_rule(
      "an announcement records which teams' points were carried over",
      carried_is_true(before, after),
    )
    proved require kept_carried

    kept_inside = tx.keeps_rule(
      "no pause is announced outside its week's limits",
      announced_within_limits(before, after, tx.now),
    )
    proved require kept_inside

    kept_fit = tx.keeps_rule(
      "an announcement records the saved limits, and its true place within them",
      fit_is_true(before, after, tx.now),
    )
    proved require kept_fit

    kept_explained = tx.keeps_rule(
      "any window but the best has a reason",
      passing_over_is_explained(before, after),
    )
    proved require kept_explained

    kept_record = tx.keeps_rule(
      "an announcement is never rewritten or removed",
      record_is_fixed(before, after, tx.now),
    )
    proved require kept_record

    kept_announcement_signed = tx.keeps_rule(
      "an announcement records who made it and when",
      announcements_are_signed(before, after, tx.user_id, tx.now),
    )
    proved require kept_announcement_signed

    kept_call_off_signed = tx.keeps_rule(
      "a call-off records who made it and when",
      call_offs_are_signed(before, after, tx.user_id, tx.now),
    )
    proved require kept_call_off_signed

    kept_reason = tx.keeps_rule("a call-off has a reason", call_offs_are_explained(before, after))
    proved require kept_reason
  }
}
