// The rules that `State.rules` puts to every change. Each compares the State before and after.
part of state

// ## Names

fn only_own_name(before: State, after: State, user_id: Str, role: Int) -> Bool {
  after.names.all_changes(before.names, (member_id, _, _) => member_id == user_id)
    or role >= Role.admin.rank
}

// ## Points

fn only_own_points(before: State, after: State, role: Int) -> Bool {
  after.sheets.all_changes(before.sheets, (key, _, _) => {
    Team.all.any(team => team.name == key.1 and roles.lead_of(team).rank == role)
  })
}

// A sheet counts in its own week, and may be carried over into the next.
fn past_is_fixed(before: State, after: State, now: Moment) -> Bool {
  after.sheets.all_changes(before.sheets, (key, _, _) => {
    (week, team_name) = key
    if not keeps_begun_hours(before, after, week, team_name, now) { return false }
    next = week.plus_days(7) else return true
    keeps_begun_hours(before, after, next, team_name, now)
  })
}

fn keeps_begun_hours(
  before: State,
  after: State,
  week: time.Date,
  team_name: Str,
  now: Moment,
) -> Bool {
  spreads.agree_before(
    weeks.hours_begun(week, now),
    ratings_in(counted_sheet(before.sheets, week, team_name)),
    ratings_in(counted_sheet(after.sheets, week, team_name)),
  )
}

// A revision never comes back, so if it's the same as before, no points have changed in between.
fn changes_are_counted(before: State, after: State) -> Bool {
  after.sheets.all_changes(
    before.sheets,
    (key, _, _) => after.revision(key.0) > before.revision(key.0),
  )
    and after.revisions.all_changes(
      before.revisions,
      (_, earlier, later) => (later else 0) > (earlier else 0),
    )
}

fn carried_changes_are_counted(before: State, after: State) -> Bool {
  after.sheets.all_changes(before.sheets, (key, _, _) => {
    next = key.0.plus_days(7) else return true
    after.sheets.has((next, key.1)) or after.revision(next) > before.revision(next)
  })
}

// ## Limits

fn only_managers_set_limits(before: State, after: State, role: Int) -> Bool {
  after.limits.all_changes(before.limits, (_, _, _) => role == Role.manager.rank)
}

fn limit_changes_are_counted(before: State, after: State) -> Bool {
  after.limits.all_changes(before.limits, (_, earlier, later) => {
    limits_in(later).revision > limits_in(earlier).revision
  })
}

// ## Pauses

// Whether `rule` is true of each pause that this change announces, with its week and its number.
fn all_new_pauses(before: State, after: State, rule: fn(time.Date, Int, Pause) -> Bool) -> Bool {
  after.pauses.all_changes(before.pauses, (key, old_pause, new_pause) => {
    (none, some(pause)) = (old_pause, new_pause) else return true
    rule(key.0, key.1, pause)
  })
}

fn only_by_managers(before: State, after: State, role: Int) -> Bool {
  after.pauses.all_changes(before.pauses, (_, _, _) => role == Role.manager.rank)
}

fn from_latest_points(before: State, after: State) -> Bool {
  all_new_pauses(before, after, (week, _, pause) => pause.revision == after.revision(week))
}

fn announced_in_time(before: State, after: State, now: Moment) -> Bool {
  all_new_pauses(before, after, (week, _, pause) => now < weeks.moment_at(week, pause.start))
}

// A week's pauses are numbered in order, and each waits until none of the earlier ones is planned.
fn one_at_a_time(before: State, after: State, now: Moment) -> Bool {
  all_new_pauses(before, after, (week, number, _) => {
    number == before.pauses.count_under(week) + 1 and not before.has_planned_pause(week, now)
  })
}

// `of_window` claims what each of the figures means.
fn figures_are_true(before: State, after: State, now: Moment) -> Bool {
  all_new_pauses(before, after, (week, _, pause) => {
    ratings = week_ratings(after.sheets, week)
    begun = weeks.hours_begun(week, now)
    assessments.of_window(ratings, pause.length, begun, pause.start)
      == decision_for(pause).assessment
  })
}

fn carried_is_true(before: State, after: State) -> Bool {
  all_new_pauses(before, after, (week, _, pause) => {
    decision_for(pause).carried == after.carried(week)
  })
}

fn announced_within_limits(before: State, after: State, now: Moment) -> Bool {
  all_new_pauses(before, after, (week, _, pause) => {
    terms = limits_in(after.limits.get(week)).terms(week, now) else return true
    terms.broken_by(pause.start, pause.length) is none
  })
}

fn fit_is_true(before: State, after: State, now: Moment) -> Bool {
  all_new_pauses(before, after, (week, _, pause) => {
    recorded = decision_for(pause).fit
    terms = limits_in(after.limits.get(week)).terms(week, now) else return recorded is none
    ratings = week_ratings(after.sheets, week)
    begun = weeks.hours_begun(week, now)
    fits.of_window(terms, ratings, pause.length, begun, pause.start) == recorded
  })
}

fn passing_over_is_explained(before: State, after: State) -> Bool {
  all_new_pauses(before, after, (_, _, pause) => {
    decision = decision_for(pause)
    best = decision.fit?.best else decision.assessment.best
    best.start == pause.start or not decision.why_not_best.is_blank()
  })
}

// All that can happen to a pause is that it's called off, while it's planned.
fn record_is_fixed(before: State, after: State, now: Moment) -> Bool {
  after.pauses.all_changes(before.pauses, (key, old_pause, new_pause) => {
    announced = old_pause else return true
    changed = new_pause else return false
    before.is_planned(key.0, key.1, now) and Pause { ..changed, call_off: none } == announced
  })
}

fn announcements_are_signed(before: State, after: State, user_id: Str, now: Moment) -> Bool {
  all_new_pauses(before, after, (_, _, pause) => {
    decision_for(pause).made_by == user_id and pause.announced_at == now
  })
}

// A pause never changes once it's called off, so if a changed one has a call-off, that's new.
fn call_offs_are_signed(before: State, after: State, user_id: Str, now: Moment) -> Bool {
  after.pauses.all_changes(before.pauses, (_, _, new_pause) => {
    call_off = new_pause?.call_off else return true
    call_off.made_by == user_id and call_off.at == now
  })
}

fn call_offs_are_explained(before: State, after: State) -> Bool {
  after.pauses.all_changes(before.pauses, (_, _, new_pause) => {
    call_off = new_pause?.call_off else return true
    not call_off.reason.is_blank()
  })
}
