// Mails the notices that notices.stet picks. Each has one sentence, and a link.
import error
import logging
import smtp
import server/backend
import server/jobs
import server/mail
import server/members
import server/saved_state { Tx }
import ../share/town { Valve }
import ./account { name_of }
import ./mail_settings
import ./roles
import ./state { database, FaultNotice, HandoverNotice, Letter, State, Viewer }

data Outbox {}

Outbox is jobs.Queue {
  name = "letters"
  Value = Letter
}

data FaultOutbox {}

FaultOutbox is jobs.Queue {
  name = "fault_notices"
  Value = FaultNotice
}

// If the queue gave up on a letter, its line would never move again. So `send` does that itself.
const outbox_options = jobs.Options { give_up: :not_ever }
const longest_trying = 72h

pub fn add_to(edit router: backend.Router) {
  router.background(() => jobs.when_due(database, db => db.looks_due(), queue_notices))
  router.background(() => Outbox {}.run(database, :one_peer, send, queue_next, outbox_options))
  router.background(() => FaultOutbox {}.run_calls(database, :one_peer, it => send_fault(it.value)))
}

pub fn post(edit db: State, edit tx: Tx, letter: Letter) {
  if db.join_line(letter) {
    Outbox {}.add(edit tx, letter.person_id, letter)
  } else {
    // The one ahead may be minutes from its next try, though the trouble is over.
    Outbox {}.retry_now_for(edit tx, letter.person_id)
  }
}

fn queue_next(edit db: State, edit tx: Tx, sent: Letter, _: ()) {
  if db.leave_line(sent) is some(next) { Outbox {}.add(edit tx, next.person_id, next) }
}

pub fn queue_notices(edit db: State, edit tx: Tx, number: Int) {
  for notice in db.take_notices(number, enabled_staff(tx), tx.now) {
    post(edit db, edit tx, notice.letter())
  }
}

pub fn queue_fault_notices(db: State, edit tx: Tx, reporter: Viewer, valve: Valve) {
  for notice in db.fault_notices(reporter, valve, enabled_staff(tx), tx.now) {
    FaultOutbox {}.add(edit tx, notice.person_id, notice)
  }
}

pub fn queue_handover_notices(
  edit db: State,
  edit tx: Tx,
  giver: Viewer,
  number: Int,
  from_id: Str,
  to_id: Str,
) {
  for member in enabled_staff(tx) {
    if member.id == giver.id or roles.with_rank(member.role) is :newcomer { continue }
    if member.id == from_id or member.id == to_id {
      notice = HandoverNotice { person_id: member.id, number, to: name_of(db, to_id) }
      post(edit db, edit tx, notice.letter())
    }
  }
}

fn enabled_staff(tx: Tx) -> List<members.Member> {
  tx.members.list().items.filter(member => not member.disabled)
}

fn send(queued: jobs.Job<Letter>) {
  send_unless_refused(queued.value) catch reason {
    if Clock.now() - queued.added_at < longest_trying { fail reason }
    logging.warn("gave up on a mail about job {queued.value.number}: {reason}")
  }
}

fn send_unless_refused(letter: Letter) {
  link: Href = "{mail_settings.site_url()}/jobs/{letter.number}"
  match try_to_send(letter.person_id, letter.news, link) {
    :give_up(reason, _) => logging.warn("a mail about job {letter.number} was refused: {reason}")
    verdict => jobs.require_sent(verdict)
  }
}

fn send_fault(notice: FaultNotice) {
  link: Href = "{mail_settings.site_url()}/"
  jobs.require_sent(
    try_to_send(notice.person_id, "{notice.valve.label()} has been reported faulty", link)
  )
}

fn try_to_send(person_id: Str, news: Str, link: Href) -> error.Verdict<Text> {
  member = database.members().get(person_id) else return :done("")
  address = smtp.Address.parse_international(member.name)
    else return :give_up(error.other("the address isn't valid"), none)
  mailer = mail_settings.mailer()
  message = smtp.Mail {
    sender: smtp.Mailbox { name: "", address: mailer.sender },
    to: [smtp.Mailbox { name: "", address }],
    subject: news,
    text: "{news}.\n\n{link}\n",
  }

  with mail.Transport = mailer.relay { mail.try_send("", message) }
}
