// Mails the leads when a pause is announced or called off, so that they can warn their teams.
import error
import json { Json }
import smtp
import server/backend { Tx }
import server/jobs
import server/mail
import server/members
import ../share/labels
import ../share/teams { Team }
import ../share/weeks { Week }
import ./mail_settings
import ./roles
import ./state { Pause, database }

data Delivery { member_id: Text, week: Week, number: Int }

Delivery is Json { is_saved = true }

data Deliveries {}

Deliveries is jobs.Queue {
  name = "notice_mail"
  Value = Delivery
}

// A member is `invited` until they accept.
fn is_active_lead(member: members.Member) -> Bool {
  Team.all.any(team => roles.lead_of(team).rank == member.role)
    and not member.invited
    and not member.disabled
}

// The jobs are saved in the same change as the announcement, so a crash can't lose them.
pub fn tell_leads(edit tx: Tx, week: Week, number: Int) {
  for member in tx.members.list().items {
    if is_active_lead(member) {
      Deliveries {}.add(edit tx, member.id, Delivery { member_id: member.id, week, number })
    }
  }
}

// Runs until the server stops. A lead's mails go one at a time, so that the last to come is the
// newest.
pub fn send_all() {
  options = jobs.Options { max_concurrent_per_owner: 1 }
  Deliveries {}.run_calls(database, :one_peer, job => send(job.value), options: options)
}

// Jobs are retried in any order, so each try reads the record, and says how things stand by then.
fn send(delivery: Delivery) {
  member = database.members().get(delivery.member_id) else return
  if not is_active_lead(member) { return }
  pause = database.state().pauses.get((delivery.week, delivery.number)) else return
  (subject, detail) = wording(delivery.week, pause, replacement_for(delivery))
  mail_lead(member, subject, detail)
}

// By a claim in main.stet, all mail but the links to choose a password goes through here.
fn mail_lead(member: members.Member, subject: Str, detail: Str) {
  proved require roles.with_rank(member.role) is :agents_lead | :merchants_lead | :bills_lead
  proved require not member.invited and not member.disabled

  address =
    smtp.Address.parse_international(member.name) else fail jobs.give_up(error.other("bad address"))

  mailer = mail_settings.mailer()
  link: Href = "{mail_settings.site_url()}/announcements"
  message = smtp.Mail {
    sender: smtp.Mailbox { name: "", address: mailer.sender },
    to: [smtp.Mailbox { name: "", address }],
    subject,
    text: "{subject}, Nairobi time. {detail}\n\n{link}\n",
  }

  with mail.Transport = mailer.relay { jobs.require_sent(mail.try_send("", message)) }
}

// The newest of the week's later pauses that hasn't been called off.
fn replacement_for(delivery: Delivery) -> Pause? {
  Delivery { week, number, .. } = delivery
  later = database.state().pauses.all().under(week).after((week, number)).values()
  later.last_where(pause => pause.call_off is none)
}

fn wording(week: Week, pause: Pause, replacement: Pause?) -> (Text, Text) {
  window = labels.window(week, pause.start, pause.length)
  call_off = pause.call_off else return ("Pause announced: {window}", pause.message)
  planned = replacement else return ("Pause called off: {window}", call_off.reason)

  // A bare "called off" could come after the new pause's mail, and seem to cancel that too.
  (
    "Pause announced: {labels.window(week, planned.start, planned.length)}",
    "{planned.message}\n\nIt replaces an earlier announcement for {window}, which was called off: {call_off.reason}",
  )
}
