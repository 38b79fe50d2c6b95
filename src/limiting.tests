// These scenes call the server directly, as anyone could.
import tasks
import server/scenarios { TestClient, anonymous, kill, start, stored_rows }
import ../share/limits { night_crew }
import ./account { new_colleague, signed_in }
import ./main { play }
import ./people { invited }
import ./points { next_week, this_week }

with scenarios

pub fn saved_limits(manager: TestClient, week: Week = next_week) -> Limits? {
  manager.send(Server.points.of_week(week)).limits.terms?.limits
}

pub fn limits_revision(manager: TestClient, week: Week = next_week) -> Int {
  manager.send(Server.points.of_week(week)).limits.revision
}

// Saves these limits over whatever the week has.
pub fn set_limits(manager: TestClient, wanted: Limits?, week: Week = next_week) {
  _ = manager.send(Server.limiting.set(week, limits_revision(manager, week), wanted))
}

const stale = "Nothing was saved, because the limits changed after this form was loaded."

test "the managers share a week's limits, which last through a restart until they're cleared" {
  play(() => {
    ((ann, _), (bo, _)) = (invited("ann", :manager), invited("bo", :manager))
    set_limits(ann, night_crew())
    kill()
    start([])
    expect saved_limits(bo) == night_crew() and saved_limits(bo, this_week) is none

    set_limits(ann, night_crew(notice: 2), this_week)
    set_limits(bo, none)
    expect saved_limits(ann) is none and saved_limits(ann, this_week) == night_crew(notice: 2)
  })
}

test "nobody but a manager can save or clear the limits" {
  play(() => {
    (manager, _) = invited("ann", :manager)
    set_limits(manager, night_crew())
    call = Server.limiting.set(next_week, 1, each(none, some(night_crew(notice: 2))))
    for other in [invited("bo", :bills_lead).0, signed_in("admin"), new_colleague("mal")] {
      expect other.send(call) fails e
        and e.message == "Only an operations manager can change a week's limits."
    }

    expect anonymous().send(call) fails e and e.kind is :signed_out
    expect saved_limits(manager) == night_crew()
  })
}

test "limits are only for this week and the next" {
  play(() => {
    (manager, _) = invited("ann", :manager)
    for week in [weeks.week_before(this_week), weeks.week_after(next_week)] {
      expect manager.send(Server.limiting.set(week, 0, night_crew())) fails e
        and e.message == "Limits can only be changed for this week and next week."
    }
  })
}

test "a change is refused after another that was put back, but not after saving the same limits" {
  play(() => {
    ((ann, _), (bo, _)) = (invited("ann", :manager), invited("bo", :manager))
    for _ in 0..2 { set_limits(bo, night_crew()) }
    expect ann.send(Server.limiting.set(next_week, 1, night_crew())) == 1

    for wanted in [night_crew(deadline: 108), night_crew()] { set_limits(bo, wanted) }
    for wanted in [some(night_crew(notice: 2)), none] {
      expect ann.send(Server.limiting.set(next_week, 1, wanted)) fails e and e.message == stale
    }

    expect saved_limits(ann) == night_crew()
  })
}

// The types don't let a test build bad limits, so this sends their JSON.
fn status_for(manager: TestClient, fields: Str, reason: Str = "Vendor on site.") -> Int {
  body = `{"week":"2027-03-08","revision":0,"wanted":{` + fields + `,"reason":"` + reason + `"}}`
  manager.post("/_calls/limiting/set", body).status()
}

fn shifts_json(count: Int, shift: Str = `{"days":[0],"from":22,"until":5}`) -> Text {
  `"shifts":[` + List.filled(count, shift).join(",") + "]"
}

test "limits that lack something or go too far are refused, and the largest are saved" {
  play(() => {
    (manager, _) = invited("ann", :manager)
    for reason in ["", " ", "é".repeat(301)] {
      expect status_for(manager, shifts_json(1), reason: reason) == 400
    }

    for fields in [
      shifts_json(0),
      shifts_json(21),
      shifts_json(1, shift: `{"days":[],"from":22,"until":5}`),
      shifts_json(1, shift: `{"days":[7],"from":22,"until":5}`),
      shifts_json(1, shift: `{"days":[0],"from":24,"until":5}`),
      `"shifts":[],"notice":0`,
      `"shifts":[],"notice":337`,
      `"shifts":[],"deadline":169`,
    ] {
      expect status_for(manager, fields) == 400
    }

    expect stored_rows("limits").is_empty()
    largest = shifts_json(20) + `,"notice":336,"deadline":168`
    expect status_for(manager, largest, reason: "é".repeat(300)) == 200
  })
}

test "of three managers who save limits at once, one succeeds" {
  play(() => {
    managers = ["ann", "bo", "cy"].map(name => invited(name, :manager).0)
    replies = simulate(only: [], () => tasks.map_index(3, i => {
      managers[i].post_call(Server.limiting.set(next_week, 0, night_crew(notice: i + 1)))
    }))

    winner = replies.find_where(reply => reply.status() == 200) else panic("none was saved")
    expect replies.count(reply => reply.contains(stale)) == 2
    expect saved_limits(managers[0]) == night_crew(notice: winner + 1)
  })
}
