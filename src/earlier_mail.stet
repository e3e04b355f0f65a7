// Earlier releases kept their mail about jobs in two queues, in no order. Whatever they left there
// joins the lines at a start, so that it goes out before any newer news. Nothing adds to these
// queues any more.
import json { Json }
import server/jobs
import server/rules
import server/saved_state { Tx }
import ../share/wording { handover_news }
import ./notice_mail { post }
import ./state { database, Letter, Notice, State }

pub data Notices {}

pub Notices is jobs.Queue {
  name = "notices"
  Value = Notice
}

pub data HandoverNotice { person_id: Text, number: Int, to: Text }
pub HandoverNotice is Json { is_saved = true }

fn HandoverNotice.letter(self) -> Letter {
  Letter { person_id: @person_id, number: @number, news: handover_news(@number, @to) }
}

pub data HandoverNotices {}

pub HandoverNotices is jobs.Queue {
  name = "handover_notices"
  Value = HandoverNotice
}

pub fn take_over() {
  if database.jobs().count(Notices {}) + database.jobs().count(HandoverNotices {}) == 0 { return }
  database.change(rules.no_caller(), (db, tx) => {
    for member in tx.members.list().items { take_over_for(edit db, edit tx, member.id) }
  })
}

fn take_over_for(edit db: State, edit tx: Tx, person_id: Str) {
  var left = List<(Moment, Letter)>()
  loop {
    queued = Notices {}.first_for(tx, person_id) else break
    left.push((queued.added_at, queued.value.letter()))
    Notices {}.cancel(edit tx, queued)
  }

  loop {
    queued = HandoverNotices {}.first_for(tx, person_id) else break
    left.push((queued.added_at, queued.value.letter()))
    HandoverNotices {}.cancel(edit tx, queued)
  }

  post(edit db, edit tx, left.sorted_by(it => it.0).map(it => it.1))
}
