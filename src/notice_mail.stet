// Mails the notices that notices.stet picks. Each has only a job's number and a link.
import error
import smtp
import server/backend
import server/jobs
import server/mail
import server/saved_state { Tx }
import ./mail_settings
import ./state { database, Notice, State }

data Outbox {}

Outbox is jobs.Queue {
  name = "notices"
  Value = Notice
}

pub fn add_to(edit router: backend.Router) {
  router.background(() => jobs.when_due(database, db => db.looks_due(), queue_notices))
  router.background(() => Outbox {}.run_calls(database, :one_peer, queued => send(queued.value)))
}

fn queue_notices(edit db: State, edit tx: Tx, number: Int) {
  staff = tx.members.list().items.filter(member => not member.disabled)
  for notice in db.take_notices(number, staff, tx.now) {
    Outbox {}.add(edit tx, notice.person_id, notice)
  }
}

fn send(notice: Notice) {
  member = database.members().get(notice.person_id) else return
  address = smtp.Address.parse_international(member.name)
    else fail jobs.give_up(error.other("the address isn't valid"))
  mailer = mail_settings.mailer()
  link: Href = "{mail_settings.site_url()}/jobs/{notice.number}"
  message = smtp.Mail {
    sender: smtp.Mailbox { name: "", address: mailer.sender },
    to: [smtp.Mailbox { name: "", address }],
    subject: "Job {notice.number} {notice.topic.news}",
    text: "Job {notice.number} {notice.topic.news}.\n\n{link}\n",
  }

  with mail.Transport = mailer.relay { jobs.require_sent(mail.try_send("", message)) }
}
