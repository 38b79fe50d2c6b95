import server/scenarios { Checkpoint, checkpoint, wait }
import ./account { signed_in }
import ./announcing { announcement, loaded }
import ./main { play }
import ./people { invited }
import ./points { next_week }
import ./sample_week { new_crew }

fn mails_to(name: Str, since: Checkpoint) -> List<Text> {
  since.outgoing_calls("MAIL {name}").map(call => Text(call.body.lines()[0]))
}

test "each lead who hasn't left is mailed an announcement and its calling off" with scenarios {
  play(() => {
    (crew, (_, leaver_id)) = (new_crew(), invited("leaver", :agents_lead))
    signed_in("admin").send(Server.people.set_disabled(leaver_id, true))
    since = checkpoint()
    crew.manager.send(announcement(loaded(crew.manager, 26)))
    wait(20s)
    crew.manager.send(Server.announcing.call_off(next_week, 1, "Not ready."))
    wait(20s)

    expect mails_to("", since).size == 6
    for lead in ["achieng", "kamau", "halima"] {
      expect mails_to(lead, since) == [
        "Pause announced: Tue 9 Mar, 02:00–06:00, Nairobi time. Database upgrade.",
        "Pause called off: Tue 9 Mar, 02:00–06:00, Nairobi time. Not ready.",
      ]
    }
  })
}
