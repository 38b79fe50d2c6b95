import calls { Edit }
import server/access_test { Customer }
import server/scenarios { anonymous }
import server/two_worlds
import ../share/limits { night_crew }
import ../share/spreads
import ./account { new_colleague, signed_in }
import ./announcing { announce_at, announcement, call_off_pause, choose_window }
import ./limiting { set_limits }
import ./main { play }
import ./people { invited }
import ./points { first_save, market_from, next_week, rate, this_week }
import ./notices

// For tests that read a State of their own, with no server.
pub fn fake_insider() -> Insider { Insider {} }

// This fails if a colleague can see or change what's another's, or if a role can use an export that
// isn't listed for it below. It finds each export by itself.
test "each route keeps users apart" with scenarios {
  set_time_limit(5m)
  access_test.run(play, set_up_users, [
    :shared("/_calls/account/join"),
    :shared("/_calls/reset/*"),
    :shared_reply("/_calls/notices/list"),
  ])
}

// The test above lets a `:shared` route send anything. This one plays a scene twice, changing only
// a secret, and fails if any route then sends an outsider something different.
test "only an admin can tell what a member's email address is" with scenarios {
  set_time_limit(5m)
  two_worlds.run(play, worlds => {
    (admin, (bo, _)) = (signed_in("admin"), invited("bo"))
    _ = worlds.secretly_either(
      owner: admin,
      outsiders: [bo, anonymous()],
      () => admin.post_call(Server.people.invite("Ann", "ann@example.com", :colleague)),
      () => admin.post_call(Server.people.invite("Ann", "amy@example.com", :colleague)),
    )
  })
}

test "a colleague can't tell where a team has put its points" with scenarios {
  set_time_limit(5m)
  two_worlds.run(play, worlds => {
    ((ann, _), bo) = (invited("ann", :agents_lead), new_colleague("bo"))
    _ = worlds.secretly_either(
      owner: ann,
      outsiders: [bo, anonymous()],
      () => ann.post_call(first_save(market_from(8))),
      () => ann.post_call(first_save(market_from(128))),
    )

    (manager, _) = invited("cy", :manager)
    choice = choose_window(manager, 8)
    expect bo.send(announcement(choice)) fails e and e.kind is :forbidden
    expect anonymous().send(announcement(choice)) fails e and e.kind is :signed_out
    manager.send(announcement(choice))

    // A right guess at what's saved mustn't get a different refusal from a wrong one.
    guess = spreads.to_stretches(market_from(8))
    saving = Server.points.save(next_week, :agents, Edit.of(guess, guess))
    expect bo.send(saving) fails e and e.kind is :forbidden
    expect anonymous().send(saving) fails e and e.kind is :signed_out
  })
}

test "nobody but a manager can tell that a week has limits" with scenarios {
  set_time_limit(5m)
  two_worlds.run(play, worlds => {
    ((ann, _), (lead, _)) = (invited("ann", :manager), invited("bo", :agents_lead))
    outsiders = [lead, signed_in("admin"), new_colleague("mal"), anonymous()]
    _ = worlds.secretly(
      owner: ann,
      outsiders: outsiders,
      () => ann.post_call(Server.limiting.set(next_week, 0, night_crew())),
    )

    // A right guess at the revision mustn't get a different refusal from a wrong one.
    for outsider in outsiders {
      expect outsider.send(Server.limiting.set(next_week, 1, none)) fails e
        and e.kind is :forbidden | :signed_out
      _ = outsider.post_call(first_save(market_from(22)))
      _ = outsider.post_call(announcement(choose_window(lead, 69)))
    }
  })
}

// The proofs take the caller's role as given.
test "someone who loses their role loses its rights at once, in the same session" with scenarios {
  play(() => {
    ((lead, lead_id), (manager, manager_id)) =
      (invited("ann", :agents_lead), invited("bo", :manager))
    choice = choose_window(manager, 99, this_week)
    announce_at(manager, 99)
    for id in [lead_id, manager_id] {
      signed_in("admin").send(Server.people.set_role(id, :colleague))
    }

    expect lead.send(first_save(market_from(8))) fails e and e.kind is :forbidden
    expect manager.send(announcement(choice)) fails e and e.kind is :forbidden
    expect manager.send(Server.limiting.set(this_week, 0, night_crew())) fails e
      and e.kind is :forbidden
    for former in [lead, manager] {
      expect former.send(Server.points.of_week(none)) fails e and e.kind is :forbidden
      expect former.send(Server.notices.list())[0].grounds is none
    }
  })
}

test "a visitor can't read the announcements" with scenarios {
  play(() => {
    expect anonymous().send(Server.notices.list()) fails e and e.kind is :signed_out
  })
}

// This is called for each of two users, on one server.
fn set_up_users(name: Str) -> Customer {
  (user, signed_out, admin) = (new_colleague(name), new_colleague("old-{name}"), signed_in("admin"))
  expect signed_out.post("/_calls/sign_out", "").status() == 204
  (manager, _) = invited("manager-{name}", :manager)
  (lead, _) = invited("lead-{name}", :agents_lead)
  (leaver, leaver_id) = invited("left-{name}", :manager)

  // A week has room for one pause, so each set-up takes a different week.
  week = if name == access_test.names[0] { this_week } else { next_week }
  rate(lead, :agents, market_from(128), week)
  announce_at(manager, 99, week)
  call_off_pause(manager, week)
  set_limits(manager, night_crew(), week)
  Customer {
    people: [user],
    staff: [copy admin, copy manager, copy lead],
    staff_only: [
      "/_calls/people/*", "/_calls/points/*", "/_calls/announcing/*", "/_calls/limiting/*",
    ],
    refused: [
      (signed_out, "/_calls/account/me"),
      (manager, "/_calls/people/* /_calls/points/save"),
      (lead, "/_calls/people/* /_calls/announcing/* /_calls/limiting/*"),
      (copy admin, "/_calls/points/save /_calls/announcing/* /_calls/limiting/*"),
    ],
    leavers: [(leaver, admin.new_call(Server.people.set_disabled(leaver_id, true)))],
  }
}
