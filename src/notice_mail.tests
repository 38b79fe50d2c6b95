// What's mailed, and to whom. late_mail.tests has what held-up mail says, and mail_retries.tests
// has how long it's tried.
import test_tabs { css }
import server/rules
import server/saved_state
import server/scenarios { checkpoint, kill, set_peer, start, wait }
import ./account { signed_in }
import ./announcing { announce_at, call_off_pause, choose_window }
import ./mailboxes {
  Relay, announce_today, bodies_to, invite_manager_and_bo, leads, mails_to, response_of,
  saturday_is_on, subjects_to,
}
import ./main { play, play_with }
import ./people { invited, send_invitation }
import ./points { next_week, this_week }
import ./sample_week { crew_in_vendor_week, new_crew }
import ./state

with scenarios

// ## What's mailed

test "each lead who hasn't left is mailed an announcement and its calling off" {
  play(() => {
    (crew, (_, leaver_id)) = (new_crew(), invited("leaver", :agents_lead))
    signed_in("admin").send(Server.people.set_disabled(leaver_id, true))
    since = checkpoint()
    announce_at(crew.manager, 26)
    wait(20s)
    call_off_pause(crew.manager)
    wait(20s)

    expect mails_to("", since).size == 6
    for lead in ["achieng", "kamau", "halima"] {
      expect mails_to(lead, since) == [
        "Pause announced: Tue 9 Mar, 02:00–06:00, Nairobi time. Database upgrade.",
        "Pause called off: Tue 9 Mar, 02:00–06:00, Nairobi time. Not ready.",
      ]
    }
  })
}

test "a pause that's under way is still planned, and its call-off is mailed" with test_tabs {
  play(() => {
    manager = crew_in_vendor_week().manager
    announce_today(manager)
    wait(2h)
    (notices, ranking) =
      (manager.open_tab("/announcements"), manager.open_tab("/ranking?week={this_week}"))
    expect notices.texts(css(".stage")) == ["Under way"]
    expect ranking.texts(css(".planned")) == ["A pause is planned for Mon 1 Mar, 13:00–17:00."]
    expect not ranking.is_visible("Announce this window")

    since = checkpoint()
    notices.click("Call off")
    notices.type("Why?", "Done early.")
    notices.click("Call it off")
    wait(20s)
    expect ranking.is_visible("Announce this window") and ranking.count(css(".planned")) == 0
    for lead in leads {
      expect mails_to(lead, since)
        == ["Pause called off: Mon 1 Mar, 13:00–17:00, Nairobi time. Done early."]
    }
  })
}

test "a week's second announcement is mailed with its own window" {
  play(() => {
    manager = new_crew().manager
    announce_at(manager, 26)
    call_off_pause(manager)
    wait(20s)
    since = checkpoint()
    announce_at(manager, 50)
    wait(20s)
    expect mails_to("kamau", since)
      == ["Pause announced: Wed 10 Mar, 02:00–06:00, Nairobi time. Database upgrade."]
  })
}

test "nothing that a manager writes keeps their mail from coming" (words: state.Note) {
  play(() => {
    (manager, _) = invite_manager_and_bo()
    since = checkpoint()
    manager.send(
      Server.announcing.announce(choose_window(manager, 122), words, "The vendor's choice.")
    )
    wait(5s)
    expect subjects_to("bo", since) == [saturday_is_on]
  })
}

// ## Who gets it

test "a lead who accepts after an announcement is mailed only its calling off" {
  play(() => {
    (manager, _) = invite_manager_and_bo()
    since = checkpoint()
    di = send_invitation("di", :merchants_lead)
    announce_at(manager, 26)
    wait(20s)
    expect subjects_to("bo", since) == ["Pause announced: Tue 9 Mar, 02:00–06:00"]
    expect subjects_to("di", since) == ["You're invited"]

    di.accept()
    call_off_pause(manager)
    wait(10m)
    expect subjects_to("di", since)
      == ["You're invited", "Pause called off: Tue 9 Mar, 02:00–06:00"]
  })
}

test "a lead whose invitation has expired is mailed nothing about a pause" {
  play(() => {
    (manager, _) = invite_manager_and_bo()
    since = checkpoint()
    _ = send_invitation("ed", :bills_lead)
    wait(24h * 8)

    week = Week.of(next_week.plus_days(7) else never) else never
    announce_at(manager, 26, week)
    wait(20s)
    call_off_pause(manager, week)
    wait(10m)
    expect subjects_to("bo", since)
      == ["Pause announced: Tue 16 Mar, 02:00–06:00", "Pause called off: Tue 16 Mar, 02:00–06:00"]
    expect subjects_to("ed", since) == ["You're invited"]
  })
}

test "a lead is mailed just what happens after they accept, however late the mail is" {
  play(() => {
    ((manager, _), di) = (invited("ann", :manager), send_invitation("di", :merchants_lead))
    (since, relay) = (checkpoint(), each(Relay.all))
    set_peer("smtp", response_of(relay), optional: true)

    // Di accepts before this step, and never if there's no such step.
    accepts_at = each(0..=4)
    for step in 0..4 {
      if step == accepts_at { di.accept() }
      match step {
        0 => manager.send(
          Server.announcing.announce(choose_window(manager, 26), "First.", "Vendor.")
        )
        1 => call_off_pause(manager)
        2 => manager.send(
          Server.announcing.announce(choose_window(manager, 50), "Second.", "Vendor.")
        )
        else => set_peer("smtp", :ok, optional: true)
      }

      wait(20s)
    }

    wait(10m)
    heard = bodies_to("di", since).join("")
    expect heard.contains("First.") == (accepts_at == 0 and relay != :down)
    expect heard.contains("Not ready.") == (accepts_at <= 1)
    expect heard.contains("Second.") == (accepts_at <= 2)
  })
}

test "a lead who is disabled while their mail waits isn't sent it" {
  play(() => {
    (manager, leaver_id) = invite_manager_and_bo()
    since = checkpoint()
    set_peer("smtp", :down)
    announce_at(manager, 26)
    wait(20s)
    signed_in("admin").send(Server.people.set_disabled(leaver_id, true))
    manager.send(Server.announcing.call_off(next_week, 1, "Bo leaked the date."))
    set_peer("smtp", :ok)
    wait(10m)
    expect mails_to("bo", since) == []
  })
}

test "waiting mail goes to just those who still lead a team when it's sent" {
  play(() => {
    (manager, id) = invite_manager_and_bo()
    (admin, since) = (signed_in("admin"), checkpoint())
    set_peer("smtp", :down)
    announce_at(manager, 26)
    if each(false, true) { call_off_pause(manager) }

    wait(20s)

    (role, is_disabled) = (each(roles.Role.all), each(false, true))
    admin.send(Server.people.set_role(id, role))
    admin.send(Server.people.set_disabled(id, is_disabled))
    set_peer("smtp", :ok, optional: true)
    wait(10m)
    is_lead = role is :agents_lead | :merchants_lead | :bills_lead
    expect mails_to("bo", since).is_empty() == (is_disabled or not is_lead)
  })
}

// ## An earlier release's mail

// The same queue, holding the text that the first release saved.
data EarlierDeliveries {}

EarlierDeliveries is jobs.Queue { name = "notice_mail" }

// Leaves everyone a mail about next week's first pause.
fn queue_earlier_mail(_program: Str) -> u8 {
  with saved_state.Store = database.open(state.store_options) {
    database.change(rules.no_caller(), (_, tx) => {
      for member in tx.members.list().items {
        saved: Text = "\{\"member_id\":\"{member.id}\",\"week\":\"2027-03-08\",\"number\":1}"
        EarlierDeliveries {}.add(edit tx, member.id, saved)
      }
    })
  } catch _ {
    return 1
  }

  0
}

test "mail that an earlier release left waiting goes out, to leads who have accepted" {
  play_with(queue_earlier_mail, () => {
    (manager, _) = invited("ann", :manager)
    announce_at(manager, 26)
    is_called_off = each(false, true)
    if is_called_off { call_off_pause(manager) }

    _ = (invited("bo", :agents_lead), send_invitation("ed", :bills_lead))
    since = checkpoint()
    kill()
    expect scenarios.run_command("", program: "earlier").exit_code == 0
    start([])
    wait(10m)

    news = if is_called_off { "called off" } else { "announced" }
    expect subjects_to("bo", since) == ["Pause {news}: Tue 9 Mar, 02:00–06:00"]
    expect subjects_to("", since).size == 1
  })
}
