// These tests break each rule in `State.rules` on purpose. The mutations never do, so nothing else
// would notice if a rule were weakened or removed.
import ../share/spreads { ratings_of }

const week = time.Date { year: 2027, month: 3, day: 8 }

// It's Tuesday at 09:30, so the last hour that has begun is number 33.
fn sample_time() -> Moment { weeks.moment_at(week, 33) + 30m }

// The agents have put all their points on Saturday at noon.
fn sample_state() -> State {
  var sample = State {}
  put_points(edit sample, :agents, 132)
  sample
}

fn put_points(edit current: State, team: Team, hour: Int) {
  spread = Spread.of(ratings_of([(hour, 1, 1_000, "Market day")])) else never
  sheet = Sheet { spread, saved_by: "ann", saved_at: sample_time() }
  current.sheets.put((week, team.name), Private(team.name, sheet))
}

// Returns whether the rules let Ann make this edit, if she has this role.
fn is_allowed(role: Role, make_edit: fn(edit State)) -> Bool {
  before = sample_state()
  var after = copy before, tx = saved_state.fake_tx("ann", sample_time(), role.rank)
  make_edit(edit after)
  saved_state.run_rules(before, after, edit tx)
  tx.broken_rule is none  // It's an Error, whose text() is the rule's message, or else its name.
}

test "only an admin can set someone else's name" {
  expect is_allowed(:colleague, current => current.names.put("ann", "Ann"))
  role = each(Role.all)
  expect is_allowed(role, current => current.names.put("bo", "Bo")) == (role == :admin)
}

test "only a team's own lead changes its points" {
  role = each(Role.all)
  expect is_allowed(role, current => put_points(edit current, :agents, 50))
    == (role == :agents_lead)
  expect is_allowed(role, current => put_points(edit current, :merchants, 50))
    == (role == :merchants_lead)
  expect is_allowed(role, current => put_points(edit current, :bills, 50)) == (role == :bills_lead)
  expect is_allowed(role, current => current.sheets.remove((week, "agents")))
    == (role == :agents_lead)
}

test "an hour that has begun keeps its points" {
  expect is_allowed(:agents_lead, current => put_points(edit current, :agents, 34))
  expect not is_allowed(:agents_lead, current => put_points(edit current, :agents, 33))
  expect not is_allowed(:bills_lead, current => put_points(edit current, :bills, 0))
}
