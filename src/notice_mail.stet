// Mails the leads when a pause is announced or called off, so that they can warn their teams.
import error
import json { Json }
import smtp
import server/backend { Tx }
import server/jobs
import server/mail
import server/members
import ../share/labels
import ../share/teams { Team }
import ../share/weeks { Week }
import ./mail_settings
import ./roles
import ./state { Pause, State, database }

pub type Event = announced | called_off

// An earlier release saved no `event`.
data Delivery { member_id: Text, week: Week, number: Int, event: Event? }

Delivery is Json { is_saved = true }

data Deliveries {}

Deliveries is jobs.Queue {
  name = "notice_mail"
  Value = Delivery
}

// A member is `invited` until they accept.
fn is_active_lead(member: members.Member) -> Bool {
  Team.all.any(team => roles.lead_of(team).rank == member.role)
    and not member.invited
    and not member.disabled
}

// The jobs are saved in the same change as the announcement, so a crash can't lose them.
pub fn tell_leads(edit tx: Tx, week: Week, number: Int, event: Event) {
  for member in tx.members.list().items {
    if is_active_lead(member) {
      Deliveries {}.add(edit tx, member.id, Delivery { member_id: member.id, week, number, event })
    }
  }
}

// Runs until the server stops. A lead's mails go one at a time, so that the last to come is the
// newest. A refusal that sounds final may only be a full mailbox, so a mail is tried until it's no
// longer wanted. Each lead counts as a peer, or trouble with one's mail would slow the others'.
pub fn send_all() {
  options = jobs.Options { give_up: :not_ever, max_concurrent_per_owner: 1 }
  Deliveries {}.run_calls(database, :peer_per_owner, job => send(job.value), options: options)
}

data Letter { to: members.Member, subject: Text, detail: Text }

// Jobs are retried in any order, so each try reads the record, and says how things stand by then.
// If that changes before the relay has taken the mail, the try fails and the next starts afresh.
fn send(delivery: Delivery) {
  letter = letter_for(delivery) else return
  mail_lead(letter, () => letter_for(delivery) == letter)
}

// Returns none if the mail is no longer wanted.
fn letter_for(delivery: Delivery) -> Letter? {
  member = try database.members().get(delivery.member_id)
  if not is_active_lead(member) { return none }
  (pause, replacement) = try news_for(database.state(), delivery, Clock.now())
  (subject, detail) = wording(delivery.week, pause, replacement)
  Letter { to: member, subject, detail }
}

// The pause that the mail is about, and any that has replaced it.
fn news_for(db: State, delivery: Delivery, now: Moment) -> (Pause, Pause?)? {
  // A mail is due until its pause's window ends, unless it announces one that's been called off.
  spec recorded = db.pauses.row((delivery.week, delivery.number))
  claim (result is not none)
    == (recorded is some(pause)
      and not weeks.has_come(delivery.week, pause.start + pause.length, now)
      and (pause.call_off is none or delivery.event != :announced))

  // It never has a lead prepare for a replacement that's off or over.
  claim if result is some((pause, replacement)) {
    identical(some(pause), recorded)
      and if replacement is some(planned) { planned.is_planned(delivery.week, now) }
  }

  pause = try db.pauses.get((delivery.week, delivery.number))
  if pause.has_ended(delivery.week, now) { return none }

  // The call-off has a mail of its own.
  if delivery.event == :announced and pause.call_off is not none { return none }

  (pause, replacement_for(db, delivery, now))
}

// By a claim in main.stet, all mail but the links to choose a password goes through here.
fn mail_lead(letter: Letter, is_still_right: fn() -> Bool) {
  proved require roles.with_rank(letter.to.role) is :agents_lead | :merchants_lead | :bills_lead
  proved require not letter.to.invited and not letter.to.disabled

  Letter { to, subject, detail } = letter
  address = smtp.Address.parse_international(to.name) else fail error.other("bad address")

  mailer = mail_settings.mailer()
  link: Href = "{mail_settings.site_url()}/announcements"
  message = smtp.Mail {
    sender: smtp.Mailbox { name: "", address: mailer.sender },
    to: [smtp.Mailbox { name: "", address }],
    subject,
    text: "{subject}, Nairobi time. {detail}\n\n{link}\n",
  }

  jobs.require_sent(mail.try_send_smtp_if(mailer.relay, "", message, () => is_still_right()))
}

// The newest of the week's later pauses that's planned.
fn replacement_for(db: State, delivery: Delivery, now: Moment) -> Pause? {
  Delivery { week, number, .. } = delivery
  later = db.pauses.all().under(week).after((week, number)).keys()
  (_, newest) = try later.last_where(key => db.is_planned(week, key.1, now))
  db.pauses.get((week, newest))
}

fn wording(week: Week, pause: Pause, replacement: Pause?) -> (Text, Text) {
  window = labels.window(week, pause.start, pause.length)
  call_off = pause.call_off else return ("Pause announced: {window}", pause.message)
  planned = replacement else return ("Pause called off: {window}", call_off.reason)

  // A bare "called off" could come after the new pause's mail, and seem to cancel that too.
  (
    "Pause announced: {labels.window(week, planned.start, planned.length)}",
    "{planned.message}\n\nIt replaces an earlier announcement for {window}, which was called off: {call_off.reason}",
  )
}
