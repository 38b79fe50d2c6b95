import test_tabs { css }
import server/rules
import server/saved_state
import server/scenarios {
  Checkpoint, PeerResponse, TestClient, checkpoint, kill, set_peer, start, wait,
}
import ./account { signed_in }
import ./announcing { announce_at, call_off_pause, choose_window }
import ./fussy_relay { FussyRelay, Step, Trouble, Troubles, play_with_fussy_relay }
import ./main { play, play_with }
import ./people { invited, send_invitation }
import ./points { next_week, this_week }
import ./sample_week { crew_in_vendor_week, new_crew }
import ./state

// Returns a manager, and the id of Bo, who is the only lead.
fn invite_manager_and_bo() -> (TestClient, Text) {
  (invited("ann", :manager).0, invited("bo", :agents_lead).1)
}

fn mails_to(name: Str, since: Checkpoint) -> List<Text> {
  since.outgoing_calls("MAIL {name}").map(call => Text(call.body.lines()[0]))
}

fn subjects_to(name: Str, since: Checkpoint) -> List<Text> {
  since.outgoing_calls("MAIL {name}").map(call => call.header("subject"))
}

test "each lead who hasn't left is mailed an announcement and its calling off" with scenarios {
  play(() => {
    (crew, (_, leaver_id)) = (new_crew(), invited("leaver", :agents_lead))
    signed_in("admin").send(Server.people.set_disabled(leaver_id, true))
    since = checkpoint()
    announce_at(crew.manager, 26)
    wait(20s)
    call_off_pause(crew.manager)
    wait(20s)

    expect mails_to("", since).size == 6
    for lead in ["achieng", "kamau", "halima"] {
      expect mails_to(lead, since) == [
        "Pause announced: Tue 9 Mar, 02:00–06:00, Nairobi time. Database upgrade.",
        "Pause called off: Tue 9 Mar, 02:00–06:00, Nairobi time. Not ready.",
      ]
    }
  })
}

test "a pause that's under way is still planned, and its call-off is mailed"
    with scenarios, test_tabs {
  play(() => {
    manager = crew_in_vendor_week().manager
    announce_today(manager)
    wait(2h)
    (notices, ranking) =
      (manager.open_tab("/announcements"), manager.open_tab("/ranking?week={this_week}"))
    expect notices.texts(css(".stage")) == ["Under way"]
    expect ranking.texts(css(".planned")) == ["A pause is planned for Mon 1 Mar, 13:00–17:00."]
    expect not ranking.is_visible("Announce this window")

    since = checkpoint()
    notices.click("Call off")
    notices.type("Why?", "Done early.")
    notices.click("Call it off")
    wait(20s)
    expect ranking.is_visible("Announce this window") and ranking.count(css(".planned")) == 0
    for lead in leads {
      expect mails_to(lead, since)
        == ["Pause called off: Mon 1 Mar, 13:00–17:00, Nairobi time. Done early."]
    }
  })
}

test "a week's second announcement is mailed with its own window" with scenarios {
  play(() => {
    manager = new_crew().manager
    announce_at(manager, 26)
    call_off_pause(manager)
    wait(20s)
    since = checkpoint()
    announce_at(manager, 50)
    wait(20s)
    expect mails_to("kamau", since)
      == ["Pause announced: Wed 10 Mar, 02:00–06:00, Nairobi time. Database upgrade."]
  })
}

test "mail outlasts an outage and a crash, and never announces a pause that's been called off"
    with scenarios {
  play(() => {
    manager = new_crew().manager
    since = checkpoint()
    set_peer("smtp", :down)
    announce_at(manager, 26)
    wait(20s)
    is_called_off = each(false, true)
    if is_called_off { call_off_pause(manager) }

    kill()
    start([])
    set_peer("smtp", :ok)
    wait(10m)

    subject = if is_called_off { "Pause called off" } else { "Pause announced" }
    mails = mails_to("kamau", since)
    expect not mails.is_empty() and mails.all(line => line.starts_with(subject))
  })
}

test "a window that's called off and announced again during an outage is last heard of as announced"
    with scenarios {
  play(() => {
    (manager, _) = invite_manager_and_bo()
    since = checkpoint()
    set_peer("smtp", :down)
    announce_at(manager, 26)
    wait(20s)
    manager.send(Server.announcing.call_off(next_week, 1, "The message was wrong."))
    wait(20s)
    announce_at(manager, 26)
    set_peer("smtp", :ok)
    wait(10m)
    expect mails_to("bo", since).last()
      == "Pause announced: Tue 9 Mar, 02:00–06:00, Nairobi time. Database upgrade."
  })
}

type Relay = working | down | slow

// The manager announces a pause, or calls off the one that's planned, and then some time passes.
data Turn { relay: Relay, is_moved: Bool, seconds: u8, crashes: Bool }
type Turns = List<Turn> where 1 <= it.size <= 6

// Plays the turns until all their mail has gone. Returns the lead's, in the order that it came.
fn mail_after(turns: Turns) -> List<Text> {
  (manager, _) = invite_manager_and_bo()
  since = checkpoint()
  for i, turn in turns {
    set_peer("smtp", response_of(turn.relay), optional: true)
    number = i / 2 + 1
    if i % 2 == 0 {
      choice = choose_window(manager, 26 + Int(turn.is_moved))
      manager.send(Server.announcing.announce(choice, "Message {number}.", "The vendor's choice."))
    } else {
      manager.send(Server.announcing.call_off(next_week, number, "Reason {number}."))
    }

    wait(1s * Int(turn.seconds))
    if turn.crashes {
      kill()
      start([])
    }
  }

  set_peer("smtp", :ok, optional: true)
  wait(20m)
  since.outgoing_calls("MAIL bo").map(call => call.body)
}

table response_of(relay: Relay) -> PeerResponse {
  :working => :ok
  :down    => :down
  :slow    => :slow(5s)
}

test "however late the mail is, a lead who reads it in order ends up with the truth" (turns: Turns)
    with scenarios {
  set_time_limit(2m)
  play(() => {
    mails = mail_after(turns)
    latest = mails.last() else panic("the lead heard nothing")
    if turns.size % 2 == 1 {
      expect latest.starts_with("Pause announced")
        and latest.contains("Message {turns.size / 2 + 1}.")
    } else {
      expect latest.starts_with("Pause called off")
    }

    // They hear of each call-off, and nothing announces that pause afterwards.
    for number in 1..=turns.size / 2 {
      told = mails.find_where(it => it.contains("Reason {number}.")) else panic("it wasn't mailed")
      expect not mails[told..].any(it => it.contains("Message {number}."))
    }
  })
}

test "a call-off's mail waits until a slow relay has confirmed the announcement's" with scenarios {
  play(() => {
    (manager, _) = invite_manager_and_bo()
    since = checkpoint()
    set_peer("smtp", :slow(10s))
    announce_at(manager, 26)
    wait(1s)
    call_off_pause(manager)
    wait(5s)
    expect mails_to("bo", since).size == 1
    wait(20s)
    expect mails_to("bo", since).size == 2
  })
}

test "a lead who is disabled while their mail waits isn't sent it" with scenarios {
  play(() => {
    (manager, leaver_id) = invite_manager_and_bo()
    since = checkpoint()
    set_peer("smtp", :down)
    announce_at(manager, 26)
    wait(20s)
    signed_in("admin").send(Server.people.set_disabled(leaver_id, true))
    manager.send(Server.announcing.call_off(next_week, 1, "Bo leaked the date."))
    set_peer("smtp", :ok)
    wait(10m)
    expect mails_to("bo", since) == []
  })
}

test "waiting mail goes to just those who still lead a team when it's sent" with scenarios {
  play(() => {
    (manager, id) = invite_manager_and_bo()
    (admin, since) = (signed_in("admin"), checkpoint())
    set_peer("smtp", :down)
    announce_at(manager, 26)
    if each(false, true) { call_off_pause(manager) }

    wait(20s)

    (role, is_disabled) = (each(roles.Role.all), each(false, true))
    admin.send(Server.people.set_role(id, role))
    admin.send(Server.people.set_disabled(id, is_disabled))
    set_peer("smtp", :ok, optional: true)
    wait(10m)
    is_lead = role is :agents_lead | :merchants_lead | :bills_lead
    expect mails_to("bo", since).is_empty() == (is_disabled or not is_lead)
  })
}

test "a lead who accepts after an announcement is mailed only its calling off" with scenarios {
  play(() => {
    (manager, _) = invite_manager_and_bo()
    since = checkpoint()
    di = send_invitation("di", :merchants_lead)
    announce_at(manager, 26)
    wait(20s)
    expect subjects_to("bo", since) == ["Pause announced: Tue 9 Mar, 02:00–06:00"]
    expect subjects_to("di", since) == ["You're invited"]

    di.accept()
    call_off_pause(manager)
    wait(10m)
    expect subjects_to("di", since)
      == ["You're invited", "Pause called off: Tue 9 Mar, 02:00–06:00"]
  })
}

test "a lead whose invitation has expired is mailed nothing about a pause" with scenarios {
  play(() => {
    (manager, _) = invite_manager_and_bo()
    since = checkpoint()
    _ = send_invitation("ed", :bills_lead)
    wait(24h * 8)

    week = Week.of(next_week.plus_days(7) else never) else never
    announce_at(manager, 26, week)
    wait(20s)
    call_off_pause(manager, week)
    wait(10m)
    expect subjects_to("bo", since)
      == ["Pause announced: Tue 16 Mar, 02:00–06:00", "Pause called off: Tue 16 Mar, 02:00–06:00"]
    expect subjects_to("ed", since) == ["You're invited"]
  })
}

test "a lead is mailed just what happens after they accept, however late the mail is"
    with scenarios {
  play(() => {
    ((manager, _), di) = (invited("ann", :manager), send_invitation("di", :merchants_lead))
    (since, relay) = (checkpoint(), each(Relay.all))
    set_peer("smtp", response_of(relay), optional: true)

    // Di accepts before this step, and never if there's no such step.
    accepts_at = each(0..=4)
    for step in 0..4 {
      if step == accepts_at { di.accept() }
      match step {
        0 => manager.send(
          Server.announcing.announce(choose_window(manager, 26), "First.", "Vendor.")
        )
        1 => call_off_pause(manager)
        2 => manager.send(
          Server.announcing.announce(choose_window(manager, 50), "Second.", "Vendor.")
        )
        else => set_peer("smtp", :ok, optional: true)
      }

      wait(20s)
    }

    wait(10m)
    heard = since.outgoing_calls("MAIL di").map(call => call.body).join("")
    expect heard.contains("First.") == (accepts_at == 0 and relay != :down)
    expect heard.contains("Not ready.") == (accepts_at <= 1)
    expect heard.contains("Second.") == (accepts_at <= 2)
  })
}

// With the relay down, announces Tuesday's pause and calls it off. Returns the manager.
fn call_off_in_outage() -> TestClient {
  (manager, _) = invite_manager_and_bo()
  set_peer("smtp", :down)
  announce_at(manager, 26)
  wait(20s)
  call_off_pause(manager)
  manager
}

test "a pause that's announced and called off during an outage is mailed once" with scenarios {
  play(() => {
    (_, since) = (call_off_in_outage(), checkpoint())
    set_peer("smtp", :ok)
    wait(20m)
    expect mails_to("bo", since)
      == ["Pause called off: Tue 9 Mar, 02:00–06:00, Nairobi time. Not ready."]
  })
}

test "a pause that's replaced during an outage has its reason mailed once" with scenarios {
  play(() => {
    (manager, since) = (call_off_in_outage(), checkpoint())
    announce_at(manager, 50)
    set_peer("smtp", :ok)
    wait(20m)
    mails = since.outgoing_calls("MAIL bo")
    expect mails.size <= 2
    expect mails.count(call => call.body.contains("Not ready.")) == 1
    expect subjects_to("bo", since).last() == "Pause announced: Wed 10 Mar, 02:00–06:00"
  })
}

test "a call-off that's held up comes as a second mail about the pause that replaces it"
    with scenarios {
  play(() => {
    (manager, at_first) = (crew_in_vendor_week().manager, checkpoint())
    announce_saturday(manager)
    wait(20s)
    for lead in leads { expect subjects_to(lead, at_first) == [saturday_is_on] }

    since = checkpoint()
    set_peer("smtp", :down)
    call_off_pause(manager)
    announce_at(manager, 69)
    wait(20s)
    set_peer("smtp", :ok)
    wait(1h)
    wednesday_is_on = "Pause announced: Wed 10 Mar, 21:00 – Thu 01:00"
    replaces = "It replaces an earlier announcement for Sat 13 Mar, 02:00–06:00, which was called off: Not ready."
    for lead in leads {
      expect subjects_to(lead, since) == [wednesday_is_on, wednesday_is_on]
      expect since.outgoing_calls("MAIL {lead}").count(call => call.body.contains(replaces)) == 1
    }
  })
}

// The outage and its crashes come first, so nothing cuts short a mail that the relay has taken.
test "a lead is told of each call-off exactly once" (drawn: Turns) with scenarios {
  set_time_limit(2m)
  outage = drawn.filter(turn => turn.relay == :down)
  rest = drawn.filter(turn => turn.relay != :down).map(turn => Turn { ..turn, crashes: false })
  play(() => {
    mails = mail_after(outage + rest)
    for number in 1..=drawn.size / 2 {
      expect mails.count(it => it.contains("Reason {number}.")) == 1
    }

    for number in 1..=outage.size / 2 {
      expect not mails.any(it => it.contains("Message {number}."))
    }
  })
}

test "a mail is abandoned if it stops being wanted while the relay keeps it waiting"
    with scenarios {
  play(() => {
    (manager, id) = invite_manager_and_bo()

    // The fake relay is only slow after it has taken a mail, so this scene plays the relay itself.
    start(["SMTP=127.0.0.1:2525"])
    scenarios.listen_at("relay", 2525)
    announce_at(manager, 26)
    wait(5s)
    change = each("nothing", "called off", "disabled", "over")
    if change == "called off" {
      call_off_pause(manager)
    } else if change == "disabled" {
      signed_in("admin").send(Server.people.set_disabled(id, true))
    } else if change == "over" {
      scenarios.move_clock(24h * 7 + 18h)
    }

    var received = ""
    for status in [220, 250, 250, 250, 354] {
      for reply in scenarios.write("relay", "{status} relay\r\n", 1s) { received.add(reply.body) }
    }

    // A relay delivers a mail only if it's ended by a dot.
    expect received.contains("bo@example.com")
    expect received.contains("\r\n.\r\n") == (change == "nothing")
  })
}

test "a restart or a full disk doesn't repeat a call-off that the relay confirms" with scenarios {
  play(() => {
    (_, since) = (call_off_in_outage(), checkpoint())
    set_peer("smtp", :slow(10s))
    expect scenarios.becomes_true(5m, () => not mails_to("bo", since).is_empty())
    if each("restart", "full disk") == "restart" {
      start([])
    } else {
      scenarios.set_disk_fault(:full)
      wait(20m)
      scenarios.set_disk_fault(:ok)
    }

    wait(20m)
    expect mails_to("bo", since).size == 1
  })
}

// The same queue, holding the text that the first release saved.
data EarlierDeliveries {}

EarlierDeliveries is jobs.Queue { name = "notice_mail" }

// Leaves everyone a mail about next week's first pause.
fn queue_earlier_mail(_program: Str) -> u8 {
  with saved_state.Store = database.open(state.store_options) {
    database.change(rules.no_caller(), (_, tx) => {
      for member in tx.members.list().items {
        saved: Text = "\{\"member_id\":\"{member.id}\",\"week\":\"2027-03-08\",\"number\":1}"
        EarlierDeliveries {}.add(edit tx, member.id, saved)
      }
    })
  } catch _ {
    return 1
  }

  0
}

test "mail that an earlier release left waiting goes out, to leads who have accepted"
    with scenarios {
  play_with(queue_earlier_mail, () => {
    (manager, _) = invited("ann", :manager)
    announce_at(manager, 26)
    is_called_off = each(false, true)
    if is_called_off { call_off_pause(manager) }

    _ = (invited("bo", :agents_lead), send_invitation("ed", :bills_lead))
    since = checkpoint()
    kill()
    expect scenarios.run_command("", program: "earlier").exit_code == 0
    start([])
    wait(10m)

    news = if is_called_off { "called off" } else { "announced" }
    expect subjects_to("bo", since) == ["Pause {news}: Tue 9 Mar, 02:00–06:00"]
    expect subjects_to("", since).size == 1
  })
}

// Announces Saturday 13 March, from 02:00 to 06:00.
fn announce_saturday(manager: TestClient) { announce_at(manager, 122) }

const leads: [Str] = ["achieng", "kamau", "halima"]
const saturday_is_on = "Pause announced: Sat 13 Mar, 02:00–06:00"
const saturday_is_off = "Pause called off: Sat 13 Mar, 02:00–06:00"

test "mail that's refused for a few seconds still comes, and holds up nobody else's"
    with scenarios, FussyRelay = Troubles {} {
  play_with_fussy_relay(() => {
    manager = new_crew().manager
    announce_saturday(manager)
    wait(20s)
    since = checkpoint()
    over_limit = "550 Domain example.com has exceeded the max emails per hour"
    FussyRelay.set("achieng", :recipient, :refusal("552 5.2.2 Mailbox full"))
    FussyRelay.set("kamau", :recipient, :refusal(over_limit))
    call_off_pause(manager)
    wait(8s)
    expect leads.map(lead => subjects_to(lead, since)) == [[], [], [saturday_is_off]]

    FussyRelay.end()
    for _ in 0..2 {
      wait(1h)
      for lead in leads { expect subjects_to(lead, since) == [saturday_is_off] }
    }
  })
}

test "mail outlasts a restart and an outage of 100 hours" with scenarios {
  play(() => {
    (manager, is_called_off) = (new_crew().manager, each(true, false))
    if is_called_off { announce_saturday(manager) }
    wait(20s)
    since = checkpoint()
    set_peer("smtp", :down)
    if is_called_off { call_off_pause(manager) } else { announce_saturday(manager) }

    start([])
    wait(100h)
    set_peer("smtp", :ok)
    wait(1h)
    news = if is_called_off { saturday_is_off } else { saturday_is_on }
    for lead in leads { expect subjects_to(lead, since) == [news] }
  })
}

// Some of these blame the mail, some the address and some the relay, for now or for good.
const troubles: List<Trouble> = [
  :refusal("421 4.3.2 Shutting down"),
  :refusal("450 4.2.1 Try again later"),
  :refusal("452 4.2.2 Over quota"),
  :refusal("530 5.7.0 Authentication required"),
  :refusal("550 5.1.1 No such user"),
  :refusal("552 5.3.4 Message too big"),
  :refusal("553 5.1.3 Bad address"),
  :refusal("554 5.7.1 Looks like spam"),
  :refusal("Not a reply at all"),
  :hang_up,
  :silence,
]

test "however a lead's mail fails, it comes once the relay takes it, and the others' doesn't wait"
    with scenarios, FussyRelay = Troubles {} {
  set_time_limit(3m)
  play_with_fussy_relay(() => {
    (manager, since) = (new_crew().manager, checkpoint())
    (step, trouble) = (each(Step.all), each(troubles))
    for lead in leads[..2] { FussyRelay.set(lead, step, trouble) }
    announce_saturday(manager)
    wait(5s)
    expect subjects_to("halima", since) == [saturday_is_on]

    call_off_pause(manager)
    wait(5s)
    expect subjects_to("halima", since) == [saturday_is_on, saturday_is_off]

    // The trouble outlasts a crash, and goes on until Saturday at 04:45, in the window.
    wait(1h)
    kill()
    start([])
    scenarios.move_clock(24h * 11 + 15h)
    wait(45m)
    FussyRelay.end()
    wait(1h)
    for lead in leads[..2] { expect subjects_to(lead, since) == [saturday_is_off] }
  })
}

test "mail to an address with an accent waits for a relay that can take one"
    with scenarios, FussyRelay = Troubles {} {
  play_with_fussy_relay(() => {
    usual_relay: Text = "SMTP={scenarios.mail_relay_address("smtp")}"
    start([usual_relay])
    ((manager, _), _) = (invited("ann", :manager), invited("zoë", :agents_lead))
    since = checkpoint()
    start(["SMTP=127.0.0.1:2525"])
    announce_saturday(manager)
    wait(1h)
    expect subjects_to("", since) == []
    start([usual_relay])
    wait(1h)
    expect subjects_to("", since) == [saturday_is_on]
  })
}

test "nothing that a manager writes keeps their mail from coming" (words: state.Note)
    with scenarios {
  play(() => {
    (manager, _) = invite_manager_and_bo()
    since = checkpoint()
    manager.send(
      Server.announcing.announce(choose_window(manager, 122), words, "The vendor's choice.")
    )
    wait(5s)
    expect subjects_to("bo", since) == [saturday_is_on]
  })
}

// Announces today, Monday 1 March, from 13:00 to 17:00.
fn announce_today(manager: TestClient) { announce_at(manager, 13, this_week) }

test "a late announcement is mailed during its window, but not after it" with scenarios {
  play(() => {
    (manager, since) = (new_crew().manager, checkpoint())
    set_peer("smtp", :down)
    announce_today(manager)
    outage = each(2h, 7h)
    wait(outage)
    set_peer("smtp", :ok, optional: true)
    wait(1h)
    start([])
    wait(24h)
    due: List<Text> = if outage == 2h { ["Pause announced: Mon 1 Mar, 13:00–17:00"] } else { [] }
    for lead in leads { expect subjects_to(lead, since) == due }
  })
}

test "a call-off's mail doesn't announce a replacement that has ended" with scenarios {
  play(() => {
    manager = new_crew().manager
    announce_at(manager, 122, this_week)
    wait(20s)
    since = checkpoint()
    set_peer("smtp", :down)
    call_off_pause(manager, this_week)
    announce_today(manager)
    wait(7h)
    set_peer("smtp", :ok)
    wait(2h)
    for lead in leads {
      expect mails_to(lead, since)
        == ["Pause called off: Sat 6 Mar, 02:00–06:00, Nairobi time. Not ready."]
    }
  })
}

// One pause today ends at 17:00 and the other at 23:00. The second replaces the first.
test "whenever the relay comes back, a lead hears of just the pauses that haven't ended"
    with scenarios {
  set_time_limit(2m)
  play(() => {
    (manager, _) = invite_manager_and_bo()
    (first, second) = each((13, 19), (19, 13))
    (step_count, back_at) = (each(1..=4), each(16, 17, 22, 23))
    since = checkpoint()
    set_peer("smtp", :down)
    for step in 0..step_count {
      manager.send(match step {
        0 => Server.announcing.announce(
          choose_window(manager, first, this_week),
          "1st is on.",
          "Vendor.",
        )
        1 => Server.announcing.call_off(this_week, 1, "1st is off.")
        2 => Server.announcing.announce(
          choose_window(manager, second, this_week),
          "2nd is on.",
          "Vendor.",
        )
        else => Server.announcing.call_off(this_week, 2, "2nd is off.")
      })
    }

    wait(1h * (back_at - 12))
    set_peer("smtp", :ok, optional: true)
    wait(1h)
    heard = since.outgoing_calls("MAIL bo").map(call => call.body).join("")
    expect heard.contains("1st is on.") == (step_count == 1 and back_at < first + 4)
    expect heard.contains("1st is off.") == (step_count >= 2 and back_at < first + 4)
    expect heard.contains("2nd is on.") == (step_count == 3 and back_at < second + 4)
    expect heard.contains("2nd is off.") == (step_count == 4 and back_at < second + 4)
  })
}
