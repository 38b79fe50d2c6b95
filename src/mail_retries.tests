// Mail is tried until the relay takes it, and one lead's trouble doesn't hold up another's.
import server/scenarios { checkpoint, kill, set_peer, start, wait }
import ./announcing { call_off_pause }
import ./fussy_relay { FussyRelay, Step, Trouble, Troubles, play_with_fussy_relay }
import ./mailboxes { announce_saturday, leads, saturday_is_off, saturday_is_on, subjects_to }
import ./main { play }
import ./people { invited }
import ./sample_week { new_crew }

with scenarios

test "mail that's refused for a few seconds still comes, and holds up nobody else's"
    with FussyRelay = Troubles {} {
  play_with_fussy_relay(() => {
    manager = new_crew().manager
    announce_saturday(manager)
    wait(20s)
    since = checkpoint()
    over_limit = "550 Domain example.com has exceeded the max emails per hour"
    FussyRelay.set("achieng", :recipient, :refusal("552 5.2.2 Mailbox full"))
    FussyRelay.set("kamau", :recipient, :refusal(over_limit))
    call_off_pause(manager)
    wait(8s)
    expect leads.map(lead => subjects_to(lead, since)) == [[], [], [saturday_is_off]]

    FussyRelay.end()
    for _ in 0..2 {
      wait(1h)
      for lead in leads { expect subjects_to(lead, since) == [saturday_is_off] }
    }
  })
}

test "mail outlasts a restart and an outage of 100 hours" {
  play(() => {
    (manager, is_called_off) = (new_crew().manager, each(true, false))
    if is_called_off { announce_saturday(manager) }
    wait(20s)
    since = checkpoint()
    set_peer("smtp", :down)
    if is_called_off { call_off_pause(manager) } else { announce_saturday(manager) }

    start([])
    wait(100h)
    set_peer("smtp", :ok)
    wait(1h)
    news = if is_called_off { saturday_is_off } else { saturday_is_on }
    for lead in leads { expect subjects_to(lead, since) == [news] }
  })
}

// Some of these blame the mail, some the address and some the relay, for now or for good.
const troubles: List<Trouble> = [
  :refusal("421 4.3.2 Shutting down"),
  :refusal("450 4.2.1 Try again later"),
  :refusal("452 4.2.2 Over quota"),
  :refusal("530 5.7.0 Authentication required"),
  :refusal("550 5.1.1 No such user"),
  :refusal("552 5.3.4 Message too big"),
  :refusal("553 5.1.3 Bad address"),
  :refusal("554 5.7.1 Looks like spam"),
  :refusal("Not a reply at all"),
  :hang_up,
  :silence,
]

test "however a lead's mail fails, it comes once the relay takes it, and the others' doesn't wait"
    with FussyRelay = Troubles {} {
  set_time_limit(3m)
  play_with_fussy_relay(() => {
    (manager, since) = (new_crew().manager, checkpoint())
    (step, trouble) = (each(Step.all), each(troubles))
    for lead in leads[..2] { FussyRelay.set(lead, step, trouble) }
    announce_saturday(manager)
    wait(5s)
    expect subjects_to("halima", since) == [saturday_is_on]

    call_off_pause(manager)
    wait(5s)
    expect subjects_to("halima", since) == [saturday_is_on, saturday_is_off]

    // The trouble outlasts a crash, and goes on until Saturday at 04:45, in the window.
    wait(1h)
    kill()
    start([])
    scenarios.move_clock(24h * 11 + 15h)
    wait(45m)
    FussyRelay.end()
    wait(1h)
    for lead in leads[..2] { expect subjects_to(lead, since) == [saturday_is_off] }
  })
}

test "mail to an address with an accent waits for a relay that can take one"
    with FussyRelay = Troubles {} {
  play_with_fussy_relay(() => {
    usual_relay: Text = "SMTP={scenarios.mail_relay_address("smtp")}"
    start([usual_relay])
    ((manager, _), _) = (invited("ann", :manager), invited("zoë", :agents_lead))
    since = checkpoint()
    start(["SMTP=127.0.0.1:2525"])
    announce_saturday(manager)
    wait(1h)
    expect subjects_to("", since) == []
    start([usual_relay])
    wait(1h)
    expect subjects_to("", since) == [saturday_is_on]
  })
}
