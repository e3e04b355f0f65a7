// How mail about jobs and faults is sent. Each has one sentence, and a link. notices.stet picks who
// gets it.
import error
import logging
import smtp
import server/backend
import server/jobs
import server/mail
import server/saved_state { Tx }
import ./mail_settings
import ./state { database, FaultNotice, Letter, Line, State }

data Outbox {}

Outbox is jobs.Queue {
  name = "letters"
  Value = Letter
}

data FaultOutbox {}

FaultOutbox is jobs.Queue {
  name = "fault_notices"
  Value = FaultNotice
}

// If the outbox gave up on a letter, its line would never move again. So only `send_or_drop` does.
const outbox_options = jobs.Options { give_up: :not_ever }
const longest_trying = 72h

pub fn add_to(edit router: backend.Router) {
  router.background(() => jobs.when_due(database, db => db.looks_due(), post_news))
  router.background(
    () => Outbox {}.run(database, :one_peer, send_or_drop, move_line_on, outbox_options)
  )
  router.background(
    () => FaultOutbox {}.run_calls(database, :one_peer, it => send_fault_notice(it.value))
  )
}

// ## Posting

pub fn post_news(edit db: State, edit tx: Tx, number: Int) {
  post(edit db, edit tx, db.look_at(tx, number))
}

// A queue tries its jobs in any order. So only one letter to a person about a job is ever in the
// outbox, and later ones wait in line behind it.
pub fn post(edit db: State, edit tx: Tx, letters: [Letter]) {
  for letter in letters {
    key = (letter.person_id, letter.number)
    if db.lines.update(key, line => line.waiting.push(letter.news)) {
      // The one ahead may be minutes from its next try, though the trouble is over.
      Outbox {}.retry_now_for(edit tx, letter.person_id)
    } else {
      db.lines.put(key, Line {})
      Outbox {}.add(edit tx, letter.person_id, letter)
    }
  }
}

fn move_line_on(edit db: State, edit tx: Tx, gone: Letter, _: ()) {
  key = (gone.person_id, gone.number)
  waiting = db.lines.get(key)?.waiting else panic("a letter in the outbox has a line")
  if waiting.is_empty() {
    db.lines.remove(key)
  } else {
    db.lines.put(key, Line { waiting: waiting[1..] })
    Outbox {}.add(edit tx, gone.person_id, Letter { ..gone, news: waiting[0] })
  }
}

// These are about a valve, so they wait in no job's line.
pub fn post_fault_notices(edit tx: Tx, notices: [FaultNotice]) {
  for notice in notices { FaultOutbox {}.add(edit tx, notice.person_id, notice) }
}

// ## Sending

// A letter is dropped if the relay refuses it, or if it has been failing for too long. Any other
// trouble makes this fail, so that the outbox tries again.
fn send_or_drop(queued: jobs.Job<Letter>) {
  Letter { person_id, number, news } = queued.value
  {
    match offer_to_relay(person_id, news, "{mail_settings.site_url()}/jobs/{number}") {
      :give_up(reason, _) => logging.warn("a mail about job {number} was refused: {reason}")
      verdict => jobs.require_sent(verdict)
    }
  } catch reason {
    if Clock.now() - queued.added_at < longest_trying { fail reason }
    logging.warn("gave up on a mail about job {number}: {reason}")
  }
}

// Nothing waits behind this, so its queue decides when to try again and when to give up.
fn send_fault_notice(notice: FaultNotice) {
  news = "{notice.valve.label()} has been reported faulty"
  jobs.require_sent(offer_to_relay(notice.person_id, news, "{mail_settings.site_url()}/"))
}

// Makes one try, and returns what came of it.
fn offer_to_relay(person_id: Str, news: Str, link: Href) -> error.Verdict<Text> {
  member = database.members().get(person_id) else return :done("")
  address = smtp.Address.parse_international(member.name)
    else return :give_up(error.other("the address isn't valid"), none)
  mailer = mail_settings.mailer()
  message = smtp.Mail {
    sender: smtp.Mailbox { name: "", address: mailer.sender },
    to: [smtp.Mailbox { name: "", address }],
    subject: news,
    text: "{news}.\n\n{link}\n",
  }

  with mail.Transport = mailer.relay { mail.try_send("", message) }
}
