// Mails the notices that notices.stet picks. Each has one sentence, and a link.
import error
import smtp
import server/backend
import server/jobs
import server/mail
import server/members
import server/saved_state { Tx }
import ../share/town { Valve }
import ../share/wording { handover_news }
import ./account { name_of }
import ./mail_settings
import ./roles
import ./state { database, FaultNotice, HandoverNotice, Notice, State, Viewer }

data Outbox {}

Outbox is jobs.Queue {
  name = "notices"
  Value = Notice
}

data FaultOutbox {}

FaultOutbox is jobs.Queue {
  name = "fault_notices"
  Value = FaultNotice
}

data HandoverOutbox {}

HandoverOutbox is jobs.Queue {
  name = "handover_notices"
  Value = HandoverNotice
}

pub fn add_to(edit router: backend.Router) {
  router.background(() => jobs.when_due(database, db => db.looks_due(), queue_notices))
  router.background(() => Outbox {}.run_calls(database, :one_peer, queued => send(queued.value)))
  router.background(() => FaultOutbox {}.run_calls(database, :one_peer, it => send_fault(it.value)))
  router.background(
    () => HandoverOutbox {}.run_calls(database, :one_peer, it => send_handover(it.value))
  )
}

pub fn queue_notices(edit db: State, edit tx: Tx, number: Int) {
  for notice in db.take_notices(number, enabled_staff(tx), tx.now) {
    Outbox {}.add(edit tx, notice.person_id, notice)
  }
}

pub fn queue_fault_notices(db: State, edit tx: Tx, reporter: Viewer, valve: Valve) {
  for notice in db.fault_notices(reporter, valve, enabled_staff(tx), tx.now) {
    FaultOutbox {}.add(edit tx, notice.person_id, notice)
  }
}

pub fn queue_handover_notices(
  db: State,
  edit tx: Tx,
  giver: Viewer,
  number: Int,
  from_id: Str,
  to_id: Str,
) {
  for member in enabled_staff(tx) {
    if member.id == giver.id or roles.with_rank(member.role) is :newcomer { continue }
    if member.id == from_id or member.id == to_id {
      notice = HandoverNotice { person_id: member.id, number, to: name_of(db, to_id) }
      HandoverOutbox {}.add(edit tx, member.id, notice)
    }
  }
}

fn enabled_staff(tx: Tx) -> List<members.Member> {
  tx.members.list().items.filter(member => not member.disabled)
}

fn send(notice: Notice) {
  link: Href = "{mail_settings.site_url()}/jobs/{notice.number}"
  send_news(notice.person_id, "Job {notice.number} {notice.topic.news}", link)
}

fn send_fault(notice: FaultNotice) {
  link: Href = "{mail_settings.site_url()}/"
  send_news(notice.person_id, "{notice.valve.label()} has been reported faulty", link)
}

fn send_handover(notice: HandoverNotice) {
  link: Href = "{mail_settings.site_url()}/jobs/{notice.number}"
  send_news(notice.person_id, handover_news(notice.number, notice.to), link)
}

fn send_news(person_id: Str, news: Str, link: Href) {
  member = database.members().get(person_id) else return
  address = smtp.Address.parse_international(member.name)
    else fail jobs.give_up(error.other("the address isn't valid"))
  mailer = mail_settings.mailer()
  message = smtp.Mail {
    sender: smtp.Mailbox { name: "", address: mailer.sender },
    to: [smtp.Mailbox { name: "", address }],
    subject: news,
    text: "{news}.\n\n{link}\n",
  }

  with mail.Transport = mailer.relay { jobs.require_sent(mail.try_send("", message)) }
}
