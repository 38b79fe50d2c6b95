// What the scenes about mail share.
import server/scenarios { Checkpoint, PeerResponse, TestClient }
import ./announcing { announce_at }
import ./people { invited }
import ./points { this_week }

// The leads of a `Crew`.
pub const leads: [Str] = ["achieng", "kamau", "halima"]

// Returns a manager, and the id of Bo, who is the only lead.
pub fn invite_manager_and_bo() -> (TestClient, Text) {
  (invited("ann", :manager).0, invited("bo", :agents_lead).1)
}

// The first line of each mail to an address that starts with `name`.
pub fn mails_to(name: Str, since: Checkpoint) -> List<Text> {
  since.outgoing_calls("MAIL {name}").map(call => Text(call.body.lines()[0]))
}

pub fn subjects_to(name: Str, since: Checkpoint) -> List<Text> {
  since.outgoing_calls("MAIL {name}").map(call => call.header("subject"))
}

pub fn bodies_to(name: Str, since: Checkpoint) -> List<Text> {
  since.outgoing_calls("MAIL {name}").map(call => call.body)
}

// Announces today, Monday 1 March, from 13:00 to 17:00.
pub fn announce_today(manager: TestClient) { announce_at(manager, 13, this_week) }

// Announces Saturday 13 March, from 02:00 to 06:00.
pub fn announce_saturday(manager: TestClient) { announce_at(manager, 122) }

pub const saturday_is_on = "Pause announced: Sat 13 Mar, 02:00–06:00"
pub const saturday_is_off = "Pause called off: Sat 13 Mar, 02:00–06:00"

pub type Relay = working | down | slow

pub table response_of(relay: Relay) -> PeerResponse {
  :working => :ok
  :down    => :down
  :slow    => :slow(5s)
}
