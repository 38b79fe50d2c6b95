// Mail that's held up says how things stand by the time that it goes.
import server/scenarios { TestClient, checkpoint, kill, set_peer, start, wait }
import ./account { signed_in }
import ./announcing { announce_at, call_off_pause, choose_window }
import ./mailboxes {
  Relay, announce_saturday, announce_today, bodies_to, invite_manager_and_bo, leads, mails_to,
  response_of, saturday_is_on, subjects_to,
}
import ./main { play }
import ./people
import ./points { next_week, this_week }
import ./sample_week { crew_in_vendor_week, new_crew }

with scenarios

// ## A pause is called off or replaced during an outage

// With the relay down, announces Tuesday's pause and calls it off. Returns the manager.
fn call_off_in_outage() -> TestClient {
  (manager, _) = invite_manager_and_bo()
  set_peer("smtp", :down)
  announce_at(manager, 26)
  wait(20s)
  call_off_pause(manager)
  manager
}

test "a pause that's announced and called off during an outage is mailed once" {
  play(() => {
    (_, since) = (call_off_in_outage(), checkpoint())
    set_peer("smtp", :ok)
    wait(20m)
    expect mails_to("bo", since)
      == ["Pause called off: Tue 9 Mar, 02:00–06:00, Nairobi time. Not ready."]
  })
}

test "a pause that's replaced during an outage has its reason mailed once" {
  play(() => {
    (manager, since) = (call_off_in_outage(), checkpoint())
    announce_at(manager, 50)
    set_peer("smtp", :ok)
    wait(20m)
    mails = bodies_to("bo", since)
    expect mails.size <= 2
    expect mails.count(body => body.contains("Not ready.")) == 1
    expect subjects_to("bo", since).last() == "Pause announced: Wed 10 Mar, 02:00–06:00"
  })
}

test "a call-off that's held up comes as a second mail about the pause that replaces it" {
  play(() => {
    (manager, at_first) = (crew_in_vendor_week().manager, checkpoint())
    announce_saturday(manager)
    wait(20s)
    for lead in leads { expect subjects_to(lead, at_first) == [saturday_is_on] }

    since = checkpoint()
    set_peer("smtp", :down)
    call_off_pause(manager)
    announce_at(manager, 69)
    wait(20s)
    set_peer("smtp", :ok)
    wait(1h)
    wednesday_is_on = "Pause announced: Wed 10 Mar, 21:00 – Thu 01:00"
    replaces = "It replaces an earlier announcement for Sat 13 Mar, 02:00–06:00, which was called off: Not ready."
    for lead in leads {
      expect subjects_to(lead, since) == [wednesday_is_on, wednesday_is_on]
      expect bodies_to(lead, since).count(body => body.contains(replaces)) == 1
    }
  })
}

test "a window that's called off and announced again during an outage is last heard of as announced" {
  play(() => {
    (manager, _) = invite_manager_and_bo()
    since = checkpoint()
    set_peer("smtp", :down)
    announce_at(manager, 26)
    wait(20s)
    manager.send(Server.announcing.call_off(next_week, 1, "The message was wrong."))
    wait(20s)
    announce_at(manager, 26)
    set_peer("smtp", :ok)
    wait(10m)
    expect mails_to("bo", since).last()
      == "Pause announced: Tue 9 Mar, 02:00–06:00, Nairobi time. Database upgrade."
  })
}

test "mail outlasts an outage and a crash, and never announces a pause that's been called off" {
  play(() => {
    manager = new_crew().manager
    since = checkpoint()
    set_peer("smtp", :down)
    announce_at(manager, 26)
    wait(20s)
    is_called_off = each(false, true)
    if is_called_off { call_off_pause(manager) }

    kill()
    start([])
    set_peer("smtp", :ok)
    wait(10m)

    subject = if is_called_off { "Pause called off" } else { "Pause announced" }
    mails = mails_to("kamau", since)
    expect not mails.is_empty() and mails.all(line => line.starts_with(subject))
  })
}

// ## The relay is slow

test "a call-off's mail waits until a slow relay has confirmed the announcement's" {
  play(() => {
    (manager, _) = invite_manager_and_bo()
    since = checkpoint()
    set_peer("smtp", :slow(10s))
    announce_at(manager, 26)
    wait(1s)
    call_off_pause(manager)
    wait(5s)
    expect mails_to("bo", since).size == 1
    wait(20s)
    expect mails_to("bo", since).size == 2
  })
}

test "a restart or a full disk doesn't repeat a call-off that the relay confirms" {
  play(() => {
    (_, since) = (call_off_in_outage(), checkpoint())
    set_peer("smtp", :slow(10s))
    expect scenarios.becomes_true(5m, () => not mails_to("bo", since).is_empty())
    if each("restart", "full disk") == "restart" {
      start([])
    } else {
      scenarios.set_disk_fault(:full)
      wait(20m)
      scenarios.set_disk_fault(:ok)
    }

    wait(20m)
    expect mails_to("bo", since).size == 1
  })
}

test "a mail is abandoned if it stops being wanted while the relay keeps it waiting" {
  play(() => {
    (manager, id) = invite_manager_and_bo()

    // The fake relay is only slow after it has taken a mail, so this scene plays the relay itself.
    start(["SMTP=127.0.0.1:2525"])
    scenarios.listen_at("relay", 2525)
    announce_at(manager, 26)
    wait(5s)
    change = each("nothing", "called off", "disabled", "over")
    if change == "called off" {
      call_off_pause(manager)
    } else if change == "disabled" {
      signed_in("admin").send(Server.people.set_disabled(id, true))
    } else if change == "over" {
      scenarios.move_clock(24h * 7 + 18h)
    }

    var received = ""
    for status in [220, 250, 250, 250, 354] {
      for reply in scenarios.write("relay", "{status} relay\r\n", 1s) { received.add(reply.body) }
    }

    // A relay delivers a mail only if it's ended by a dot.
    expect received.contains("bo@example.com")
    expect received.contains("\r\n.\r\n") == (change == "nothing")
  })
}

// ## A window ends during an outage

test "a late announcement is mailed during its window, but not after it" {
  play(() => {
    (manager, since) = (new_crew().manager, checkpoint())
    set_peer("smtp", :down)
    announce_today(manager)
    outage = each(2h, 7h)
    wait(outage)
    set_peer("smtp", :ok, optional: true)
    wait(1h)
    start([])
    wait(24h)
    due: List<Text> = if outage == 2h { ["Pause announced: Mon 1 Mar, 13:00–17:00"] } else { [] }
    for lead in leads { expect subjects_to(lead, since) == due }
  })
}

test "a call-off's mail doesn't announce a replacement that has ended" {
  play(() => {
    manager = new_crew().manager
    announce_at(manager, 122, this_week)
    wait(20s)
    since = checkpoint()
    set_peer("smtp", :down)
    call_off_pause(manager, this_week)
    announce_today(manager)
    wait(7h)
    set_peer("smtp", :ok)
    wait(2h)
    for lead in leads {
      expect mails_to(lead, since)
        == ["Pause called off: Sat 6 Mar, 02:00–06:00, Nairobi time. Not ready."]
    }
  })
}

// One pause today ends at 17:00 and the other at 23:00. The second replaces the first.
test "whenever the relay comes back, a lead hears of just the pauses that haven't ended" {
  set_time_limit(2m)
  play(() => {
    (manager, _) = invite_manager_and_bo()
    (first, second) = each((13, 19), (19, 13))
    (step_count, back_at) = (each(1..=4), each(16, 17, 22, 23))
    since = checkpoint()
    set_peer("smtp", :down)
    for step in 0..step_count {
      manager.send(match step {
        0 => Server.announcing.announce(
          choose_window(manager, first, this_week),
          "1st is on.",
          "Vendor.",
        )
        1 => Server.announcing.call_off(this_week, 1, "1st is off.")
        2 => Server.announcing.announce(
          choose_window(manager, second, this_week),
          "2nd is on.",
          "Vendor.",
        )
        else => Server.announcing.call_off(this_week, 2, "2nd is off.")
      })
    }

    wait(1h * (back_at - 12))
    set_peer("smtp", :ok, optional: true)
    wait(1h)
    heard = bodies_to("bo", since).join("")
    expect heard.contains("1st is on.") == (step_count == 1 and back_at < first + 4)
    expect heard.contains("1st is off.") == (step_count >= 2 and back_at < first + 4)
    expect heard.contains("2nd is on.") == (step_count == 3 and back_at < second + 4)
    expect heard.contains("2nd is off.") == (step_count == 4 and back_at < second + 4)
  })
}

// ## Any run of announcements, call-offs and troubles

// The manager announces a pause, or calls off the one that's planned, and then some time passes.
data Turn { relay: Relay, is_moved: Bool, seconds: u8, crashes: Bool }
type Turns = List<Turn> where 1 <= it.size <= 6

// Plays the turns until all their mail has gone. Returns the lead's, in the order that it came.
fn mail_after(turns: Turns) -> List<Text> {
  (manager, _) = invite_manager_and_bo()
  since = checkpoint()
  for i, turn in turns {
    set_peer("smtp", response_of(turn.relay), optional: true)
    number = i / 2 + 1
    if i % 2 == 0 {
      choice = choose_window(manager, 26 + Int(turn.is_moved))
      manager.send(Server.announcing.announce(choice, "Message {number}.", "The vendor's choice."))
    } else {
      manager.send(Server.announcing.call_off(next_week, number, "Reason {number}."))
    }

    wait(1s * Int(turn.seconds))
    if turn.crashes {
      kill()
      start([])
    }
  }

  set_peer("smtp", :ok, optional: true)
  wait(20m)
  bodies_to("bo", since)
}

test "however late the mail is, a lead who reads it in order ends up with the truth" (
  turns: Turns,
) {
  set_time_limit(2m)
  play(() => {
    mails = mail_after(turns)
    latest = mails.last() else panic("the lead heard nothing")
    if turns.size % 2 == 1 {
      expect latest.starts_with("Pause announced")
        and latest.contains("Message {turns.size / 2 + 1}.")
    } else {
      expect latest.starts_with("Pause called off")
    }

    // They hear of each call-off, and nothing announces that pause afterwards.
    for number in 1..=turns.size / 2 {
      told = mails.find_where(it => it.contains("Reason {number}.")) else panic("it wasn't mailed")
      expect not mails[told..].any(it => it.contains("Message {number}."))
    }
  })
}

// The outage and its crashes come first, so nothing cuts short a mail that the relay has taken.
test "a lead is told of each call-off exactly once" (drawn: Turns) {
  set_time_limit(2m)
  outage = drawn.filter(turn => turn.relay == :down)
  rest = drawn.filter(turn => turn.relay != :down).map(turn => Turn { ..turn, crashes: false })
  play(() => {
    mails = mail_after(outage + rest)
    for number in 1..=drawn.size / 2 {
      expect mails.count(it => it.contains("Reason {number}.")) == 1
    }

    for number in 1..=outage.size / 2 {
      expect not mails.any(it => it.contains("Message {number}."))
    }
  })
}
