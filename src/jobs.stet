// Jobs as the page shows them.
import server/backend { Now, User }
import ../share/event { Event }
import ../share/footprint { Desk, desks_for }
import ../share/status { Status }
import ./account { name_of }
import ./job { Job }
import ./requests { Request }
import ./state { admit, State, Viewer }

pub data Summary { request: Request, technician: Text, status: Status, may_sign: Bool }

pub data Stamp { name: Text, at: Moment }
pub data Approval { key desk: Desk, signed: Stamp? }
pub data Happening { stamp: Stamp, event: Event }

pub data Detail {
  summary: Summary,
  approvals: List<Approval>,
  objection: Text?,
  history: List<Happening>,
  may_send_back: Bool,
}

export query detail(user: User, now: Now, db: State, number: Int) -> Detail {
  viewer = admit(user)
  job = db.job(viewer, number)
  Detail {
    summary: summarize(db, viewer, number, job, now),
    approvals: desks_for(job.plan.valves).map(desk => approval(db, job, desk)),
    objection: job.objection.map(
      it => "{name_of(db, it.person_id)} ({it.desk.title}): {it.reason}"
    ),
    history: db.history_of(viewer, number).map(entry => Happening {
      stamp: Stamp { name: name_of(db, entry.person_id), at: entry.at },
      event: entry.event,
    }),
    may_send_back: db.desk_of(viewer, job) is not none and job.is_in_review(now),
  }
}

fn summarize(db: State, viewer: Viewer, number: Int, job: Job, now: Moment) -> Summary {
  Summary {
    request: Request(number, job),
    technician: name_of(db, job.technician_id),
    status: status_of(job, now),
    may_sign: db.desk_of(viewer, job) is some(desk)
      and job.signing_refusal(desk, viewer.id, now) is none,
  }
}

fn status_of(job: Job, now: Moment) -> Status {
  if job.objection is not none { return :sent_back }
  if job.plan.period.end <= now { return :lapsed }
  if job.permit is none { :in_review } else { :approved }
}

fn approval(db: State, job: Job, desk: Desk) -> Approval {
  signature = job.signatures.first_where(it => it.desk == desk)
  Approval {
    desk,
    signed: signature.map(it => Stamp { name: name_of(db, it.person_id), at: it.at }),
  }
}
