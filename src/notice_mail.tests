import server/scenarios { Checkpoint, checkpoint, kill, set_peer, start, wait }
import ./account { signed_in }
import ./announcing { announcement, loaded }
import ./main { play }
import ./people { invited }
import ./points { next_week }
import ./sample_week { new_crew }

fn mails_to(name: Str, since: Checkpoint) -> List<Text> {
  since.outgoing_calls("MAIL {name}").map(call => Text(call.body.lines()[0]))
}

test "each lead who hasn't left is mailed an announcement and its calling off" with scenarios {
  play(() => {
    (crew, (_, leaver_id)) = (new_crew(), invited("leaver", :agents_lead))
    signed_in("admin").send(Server.people.set_disabled(leaver_id, true))
    since = checkpoint()
    crew.manager.send(announcement(loaded(crew.manager, 26)))
    wait(20s)
    crew.manager.send(Server.announcing.call_off(next_week, 1, "Not ready."))
    wait(20s)

    expect mails_to("", since).size == 6
    for lead in ["achieng", "kamau", "halima"] {
      expect mails_to(lead, since) == [
        "Pause announced: Tue 9 Mar, 02:00–06:00, Nairobi time. Database upgrade.",
        "Pause called off: Tue 9 Mar, 02:00–06:00, Nairobi time. Not ready.",
      ]
    }
  })
}

test "a week's second announcement is mailed with its own window" with scenarios {
  play(() => {
    manager = new_crew().manager
    manager.send(announcement(loaded(manager, 26)))
    manager.send(Server.announcing.call_off(next_week, 1, "Not ready."))
    wait(20s)
    since = checkpoint()
    manager.send(announcement(loaded(manager, 50)))
    wait(20s)
    expect mails_to("kamau", since)
      == ["Pause announced: Wed 10 Mar, 02:00–06:00, Nairobi time. Database upgrade."]
  })
}

test "mail outlasts an outage and a crash, and never announces a pause that's been called off"
    with scenarios {
  play(() => {
    manager = new_crew().manager
    since = checkpoint()
    set_peer("smtp", :down)
    manager.send(announcement(loaded(manager, 26)))
    wait(20s)
    is_called_off = each(false, true)
    if is_called_off {
      manager.send(Server.announcing.call_off(next_week, 1, "Not ready."))
    }

    kill()
    start([])
    set_peer("smtp", :ok)
    wait(10m)

    subject = if is_called_off { "Pause called off" } else { "Pause announced" }
    mails = mails_to("kamau", since)
    expect not mails.is_empty() and mails.all(line => line.starts_with(subject))
  })
}

test "a window that's called off and announced again during an outage is last heard of as announced"
    with scenarios {
  play(() => {
    ((manager, _), _) = (invited("ann", :manager), invited("bo", :agents_lead))
    since = checkpoint()
    set_peer("smtp", :down)
    manager.send(announcement(loaded(manager, 26)))
    wait(20s)
    manager.send(Server.announcing.call_off(next_week, 1, "The message was wrong."))
    wait(20s)
    manager.send(announcement(loaded(manager, 26)))
    set_peer("smtp", :ok)
    wait(10m)
    expect mails_to("bo", since).last()
      == "Pause announced: Tue 9 Mar, 02:00–06:00, Nairobi time. Database upgrade."
  })
}
