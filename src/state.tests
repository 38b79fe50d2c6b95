// These tests break each rule in `State.rules` on purpose. The mutations never do, so nothing else
// would notice if a rule were weakened or removed.
import ../share/limits { night_crew }
import ../share/spreads { ratings_of }

// These tests happen in the week of 8 March, which is `next_week` to the scenes.
const week = time.Date { year: 2027, month: 3, day: 8 }
const week_before = time.Date { year: 2027, month: 3, day: 1 }
const two_weeks_before = time.Date { year: 2027, month: 2, day: 22 }
const week_after = time.Date { year: 2027, month: 3, day: 15 }

// It's Tuesday at 09:30, so the last hour that has begun is number 33.
fn sample_time() -> Moment { weeks.moment_at(week, 33) + 30m }

// The agents have put all their points on Saturday at noon, and one pause has been announced.
fn sample_state(pause_start: Hour) -> State {
  var sample = State {}
  put_points(edit sample, :agents, 132)
  put_pause(edit sample, 1, pause_start)
  sample
}

fn put_points(edit current: State, team: Team, hour: Int, monday: time.Date = week) {
  spread = Spread.of(ratings_of([(hour, 1, 1_000, "Market day")])) else never
  sheet = Sheet { spread, saved_by: "ann", saved_at: sample_time() }
  current.sheets.put((monday, team.name), Private(team.name, sheet))
  for counted in [monday, monday.plus_days(7) else never] {
    current.revisions.put(counted, current.revision(counted) + 1)
  }
}

fn put_limits(edit current: State, wanted: Limits?, revision: Int = 1) {
  current.limits.put(week, Private("manager", WeekLimits { current: wanted, revision }))
}

fn state_with(wanted: Limits) -> State {
  var sample = sample_state(2)
  put_limits(edit sample, wanted)
  sample
}

// Records a two-hour pause, without any of the mutation's checks.
fn put_pause(edit current: State, number: Int, start: Hour, revision: Int = 1) {
  pause = pause_for(start, true_decision(current, start), revision)
  current.pauses.put((week, number), pause)
}

fn true_decision(current: State, start: Hour) -> Decision {
  ratings = week_ratings(current.sheets, week)
  assessment = assessments.of_window(ratings, 2, min(start, 34), start) else never
  Decision { made_by: "ann", assessment, why_not_best: "The vendor is only free then." }
}

fn pause_for(start: Hour, decision: Decision, revision: Int = 1) -> Pause {
  Pause {
    start,
    length: 2,
    revision,
    message: "",
    announced_at: sample_time(),
    decision: Private("ann", decision),
  }
}

fn call_off(edit current: State, number: Int) {
  _ = current.pauses.update((week, number), pause => {
    pause.call_off = CallOff { made_by: "ann", at: sample_time(), reason: "Not ready." }
  })
}

// Returns whether the rules let Ann make this edit, if she has this role.
fn is_allowed(role: Role, pause_start: Hour = 2, make_edit: fn(edit State)) -> Bool {
  is_allowed_from(sample_state(pause_start), role, make_edit)
}

fn is_allowed_from(before: State, role: Role, make_edit: fn(edit State)) -> Bool {
  broken_rule(before, role, make_edit) is none
}

// Returns the name of the first rule that the edit breaks.
fn broken_rule(before: State, role: Role, make_edit: fn(edit State)) -> Text? {
  var after = copy before, tx = saved_state.fake_tx("ann", sample_time(), role.rank)
  make_edit(edit after)
  saved_state.run_rules(before, after, edit tx)
  tx.broken_rule.map(error => Text(error.text()))
}

fn rule_broken_by(second: Pause) -> Text? {
  broken_rule(sample_state(2), :manager, current => current.pauses.put((week, 2), second))
}

test "only an admin can set someone else's name" {
  expect is_allowed(:colleague, current => current.names.put("ann", "Ann"))
  role = each(Role.all)
  expect is_allowed(role, current => current.names.put("bo", "Bo")) == (role == :admin)
}

test "only a team's own lead changes its points" {
  role = each(Role.all)
  expect is_allowed(role, current => put_points(edit current, :agents, 50))
    == (role == :agents_lead)
  expect is_allowed(role, current => put_points(edit current, :merchants, 50))
    == (role == :merchants_lead)
  expect is_allowed(role, current => put_points(edit current, :bills, 50)) == (role == :bills_lead)
  expect is_allowed(role, current => {
    current.sheets.remove((week, "agents"))
    for counted in [week, week_after] { current.revisions.put(counted, 2) }
  }) == (role == :agents_lead)
}

test "an hour that has begun keeps its points" {
  expect is_allowed(:agents_lead, current => put_points(edit current, :agents, 34))
  expect not is_allowed(:agents_lead, current => put_points(edit current, :agents, 33))
  expect not is_allowed(:bills_lead, current => put_points(edit current, :bills, 0))
}

test "an hour that has begun keeps the points that were carried over to it" {
  var before = State {}
  put_points(edit before, :bills, 33, monday: week_before)
  expect is_allowed_from(before, :bills_lead, current => put_points(edit current, :bills, 33))
  expect broken_rule(before, :bills_lead, current => put_points(edit current, :bills, 34))
    == "an hour that has begun keeps its points"
}

test "points can't be carried onto an hour that has begun, by saving them for a week that's over" {
  var before = State {}
  put_points(edit before, :bills, 33, monday: two_weeks_before)
  expect broken_rule(
    before,
    :bills_lead,
    current => put_points(edit current, :bills, 33, monday: week_before),
  ) == "an hour that has begun keeps its points"
}

test "a team counts with its own points, or else its own for the week before, or else none" {
  (has_own, has_last) = (each(false, true), each(false, true))
  var sample = State {}
  put_points(edit sample, :agents, 0)
  for monday in [two_weeks_before, week_after] {
    put_points(edit sample, :bills, 1, monday: monday)
  }

  if has_last { put_points(edit sample, :bills, 2, monday: week_before) }
  if has_own { put_points(edit sample, :bills, 3) }

  hours: List<Int> = if has_own { [3] } else if has_last { [2] } else { [] }
  expect spreads.hours_for(week_ratings(sample.sheets, week).bills, "Market day") == hours
  expect sample.carried(week) == ByTeam { agents: false, merchants: false, bills: hours == [2] }
}

test "every change to a week's points is counted" {
  expect not is_allowed(:agents_lead, current => current.revisions.remove(week))
  expect not is_allowed(:agents_lead, current => {
    put_points(edit current, :agents, 50)
    current.revisions.put(week, 1)
  })
}

test "a change to points is counted in the next week too, unless the team has rated that" {
  var before = sample_state(2)
  has_rated_next = each(false, true)
  if has_rated_next { put_points(edit before, :agents, 9, monday: week_after) }
  expect has_rated_next == is_allowed_from(before, :agents_lead, current => {
    put_points(edit current, :agents, 50)
    current.revisions.put(week_after, before.revision(week_after))
  })
}

test "only a manager saves or clears a week's limits" {
  role = each(Role.all)
  expect is_allowed(role, current => put_limits(edit current, night_crew())) == (role == :manager)
  expect is_allowed_from(
    state_with(night_crew()),
    role,
    current => put_limits(edit current, none, revision: 2),
  ) == (role == :manager)
}

test "every change to a week's limits is counted" {
  before = state_with(night_crew())
  expect not is_allowed_from(before, :manager, current => current.limits.remove(week))
  expect not is_allowed_from(
    before,
    :manager,
    current => put_limits(edit current, none, revision: each(0, 1)),
  )
}

test "only a manager announces a pause" {
  role = each(Role.all)
  expect is_allowed(role, current => put_pause(edit current, 2, 50)) == (role == :manager)
}

test "an announcement is made from the latest points" {
  expect not is_allowed(:manager, current => put_pause(edit current, 2, 50, revision: each(0, 2)))
}

test "nobody announces a pause that has begun" {
  expect is_allowed(:manager, current => put_pause(edit current, 2, 34))
  expect rule_broken_by(pause_for(33, true_decision(sample_state(2), 33)))
    == "nobody announces a pause that has begun"
}

test "an announcement's figures come from the saved points" {
  honest = true_decision(sample_state(2), 131)
  expect rule_broken_by(pause_for(131, honest)) is none

  var decision = copy honest, start: Hour = 131, length: Length = 2
  match each("start", "length", "pain", "rank", "best", "count", "reasons") {
    "start" => start = 132
    "length" => length = 3
    "pain" => decision.assessment.window.pain.agents = 0
    "rank" => decision.assessment.rank = 1
    "best" => decision.assessment.best.start = 35
    "count" => decision.assessment.window_count += 1
    else => decision.assessment.causes.agents = none
  }

  expect rule_broken_by(Pause { ..pause_for(start, decision), length })
    == "an announcement's figures come from the saved points"
}

test "an announcement records which teams' points were carried over" {
  // The agents have rated both weeks, the bills team just the one before, and the merchants
  // neither.
  var before = sample_state(2)
  for team in [Team.agents, Team.bills] { put_points(edit before, team, 50, monday: week_before) }
  carried = ByTeam {
    agents: each(false, true),
    merchants: each(false, true),
    bills: each(false, true),
  }

  decision = Decision { ..true_decision(before, 50), carried }
  pause = pause_for(50, decision, before.revision(week))
  expect is_allowed_from(before, :manager, current => current.pauses.put((week, 2), pause))
    == (carried == ByTeam { agents: false, merchants: false, bills: true })
}

test "any window but the best has a reason" {
  (best, second) = (true_decision(sample_state(2), 34), true_decision(sample_state(2), 35))
  why_not_best = each("", " ")
  expect rule_broken_by(pause_for(34, Decision { ..best, why_not_best })) is none
  expect rule_broken_by(pause_for(35, Decision { ..second, why_not_best }))
    == "any window but the best has a reason"
}

// Returns the rule that a second pause breaks, in a week that has these limits.
fn rule_broken_under(wanted: Limits, start: Hour, decision: Decision) -> Text? {
  broken_rule(
    state_with(wanted),
    :manager,
    current => current.pauses.put((week, 2), pause_for(start, decision)),
  )
}

fn decision_under(wanted: Limits, start: Hour) -> Decision {
  terms = Terms { limits: wanted, week, announced_at: sample_time() }
  fit = fits.of_window(terms, week_ratings(sample_state(2).sheets, week), 2, 34, start)
  Decision { ..true_decision(sample_state(2), start), fit }
}

test "no pause is announced outside its week's limits" {
  for wanted in [night_crew(notice: 14), night_crew(deadline: 50)] {
    expect rule_broken_under(wanted, 48, decision_under(wanted, 48)) is none
  }

  for (wanted, start) in [
    (night_crew(notice: 15), 48),
    (night_crew(deadline: 49), 48),
    (night_crew(), 52),
  ] {
    expect rule_broken_under(wanted, start, decision_under(wanted, start))
      == "no pause is announced outside its week's limits"
  }
}

test "an announcement records the saved limits, and its true place within them" {
  rule = "an announcement records the saved limits, and its true place within them"
  honest = decision_under(night_crew(), 48)
  expect rule_broken_by(pause_for(48, honest)) == rule
  expect rule_broken_under(night_crew(), 48, Decision { ..honest, fit: none }) == rule

  var fit = copy honest.fit else never
  match each("limits", "place", "count", "best") {
    "limits" => fit.limits = night_crew(notice: 1)
    "place" => fit.place = 1
    "count" => fit.count += 1
    else => fit.best.pain.agents = 9
  }

  expect rule_broken_under(night_crew(), 48, Decision { ..honest, fit }) == rule
}

test "with limits, any window but the best that fits has a reason" {
  (best, second) = (decision_under(night_crew(), 46), decision_under(night_crew(), 47))
  expect rule_broken_under(night_crew(), 46, Decision { ..best, why_not_best: "" }) is none
  expect rule_broken_under(night_crew(), 47, Decision { ..second, why_not_best: "" })
    == "any window but the best has a reason"
}

test "a week has one planned pause at a time" {
  expect is_allowed(:manager, pause_start: 31, current => put_pause(edit current, 2, 50))
  expect not is_allowed(
    :manager,
    pause_start: each(32, 99),
    current => put_pause(edit current, each(0, 2, 3), 50),
  )
}

test "an announcement is never rewritten or removed" {
  expect not is_allowed(:manager, pause_start: 99, current => put_pause(edit current, 1, 50))
  expect not is_allowed(:manager, pause_start: 99, current => current.pauses.remove((week, 1)))
}

test "only a manager calls off a pause, and not once it has ended" {
  role = each(Role.all)
  expect is_allowed(role, pause_start: 32, current => call_off(edit current, 1))
    == (role == :manager)
  expect not is_allowed(role, pause_start: 31, current => call_off(edit current, 1))
}

test "an earlier pause that's still planned counts, and not just the week's last one" {
  // The first pause is planned again if the clock is set back after the second is called off.
  var before = sample_state(32)
  put_pause(edit before, 2, 99)
  call_off(edit before, 2)
  expect not is_allowed_from(before, :manager, current => put_pause(edit current, 3, 50))
  call_off(edit before, 1)
  expect is_allowed_from(before, :manager, current => put_pause(edit current, 3, 50))
}

test "one change can't announce two pauses, or skip a number" {
  expect not is_allowed(:manager, current => put_pause(edit current, 3, 50))
  expect not is_allowed(:manager, current => {
    put_pause(edit current, 2, 50)
    put_pause(edit current, 3, 99)
  })
}

test "a pause is called off only once, and stays called off" {
  var before = sample_state(99)
  call_off(edit before, 1)
  replacement = each(none, some(CallOff { made_by: "ann", at: sample_time(), reason: "No need." }))
  expect not is_allowed_from(before, :manager, current => {
    _ = current.pauses.update((week, 1), pause => { pause.call_off = replacement })
  })
}

test "an announcement records who really made it, and when" {
  (made_by, drift) = (each("ann", "bo", ""), each(0ms, -1ms, 1ms))
  decision = Decision { ..true_decision(sample_state(2), 50), made_by }
  pause = Pause { ..pause_for(50, decision), announced_at: sample_time() + drift }
  expect (rule_broken_by(pause) is none) == (made_by == "ann" and drift == 0ms)
}

test "a call-off records who really made it and when, and has a reason" {
  (made_by, drift) = (each("ann", "bo", ""), each(0ms, -1ms, 1ms))
  reason = each("Not ready.", "", " ")
  record = CallOff { made_by, at: sample_time() + drift, reason }
  is_honest = made_by == "ann" and drift == 0ms and reason == "Not ready."
  expect is_honest == is_allowed(:manager, pause_start: 99, current => {
    _ = current.pauses.update((week, 1), pause => { pause.call_off = record })
  })

  // One change could also announce a pause and call it off.
  pause = Pause { ..pause_for(50, true_decision(sample_state(2), 50)), call_off: record }
  expect is_honest == (rule_broken_by(pause) is none)
}
