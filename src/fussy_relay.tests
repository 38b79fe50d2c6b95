// A relay that can turn away one person's mail, which the scenes' own relay can't. It hands all
// that it takes to that one, so `outgoing_calls` has it.
import net { Conn }
import streams { LineReader }
import tasks
import server/scenarios
import ./main { play }

// It's at the command that names the recipient, or at the dot that ends the mail.
pub type Step = recipient | end_of_mail
pub type Trouble = refusal(Text) | hang_up | silence

pub data Troubles { by_name: Map<Text, (Step, Trouble)> = Map() }

pub fn Troubles.set(edit self, name: Str, step: Step, trouble: Trouble) {
  @by_name[name] = (step, trouble)
}

pub fn Troubles.end(edit self) { @by_name.clear() }
pub fn Troubles.of(self, name: Str) -> (Step, Trouble)? { copy @by_name.get(name) }

pub shared port FussyRelay = Troubles { set, end, of }

pub fn play_with_fussy_relay(scene: fn()) {
  play(() => {
    listener = net.listen("127.0.0.1", 2525)
    scenarios.start(["SMTP=127.0.0.1:2525"])
    tasks.cancel_when(
      () => scene(),
      () => tasks.workers(() => listener.next_client(), client => pass_on(client) catch _ {}),
    )
  })
}

fn pass_on(client: Conn) {
  (_, some(port)) = scenarios.mail_relay_address("smtp").cut(':') else never
  relay = net.connect("127.0.0.1", net.Port.of(port.to_int() else never) else never)
  var commands = LineReader.new(1_000), replies = LineReader.new(1_000)
  var name = "", is_in_mail = false
  client.add(last_line_of_reply(relay, edit replies))
  while client.next_line(edit commands) {
    line = commands.line().utf8_lossy()
    var step: Step? = none
    if line == "." { step = :end_of_mail }
    if line.strip_prefix("RCPT TO:<") is some(address) {
      (name, step) = (address.cut('@').0, :recipient)
    }

    if FussyRelay.of(name) is some((at, trouble)) and at == step {
      match trouble {
        :refusal(reply) => client.add("{reply}\r\n")
        :hang_up => {}
        :silence => _ = Net.wait_for_close(client)
      }

      return
    }

    relay.add("{line}\r\n")
    if not is_in_mail or line == "." {
      client.add(last_line_of_reply(relay, edit replies))
      is_in_mail = line == "DATA"
    }
  }
}

// This drops the relay's list of extensions, so the server sends one command at a time.
fn last_line_of_reply(relay: Conn, edit replies: LineReader) -> Text {
  while relay.next_line(edit replies) and replies.line()[3] == '-' {}
  "{replies.line().utf8_lossy()}\r\n"
}
