// Jobs as the page shows them.
import server/backend { Now, User }
import ../share/clashes { Clash, Hold }
import ../share/event { Event }
import ../share/footprint { Desk, desks_for }
import ../share/status { Status }
import ./account { name_of }
import ./job { Job }
import ./requests { Request }
import ./state { admit, State, Viewer }

pub data Summary {
  request: Request,
  technician: Text,
  status: Status,
  hold: Hold?,
  is_in_review: Bool,
  clash: Clash?,  // why its request can't be approved as things stand
  may_sign: Bool,
}

pub data Stamp { name: Text, at: Moment }
pub data Approval { key desk: Desk, signed: Stamp? }
pub data Happening { stamp: Stamp, event: Event }

pub data Detail {
  summary: Summary,
  approvals: List<Approval>,
  objection: Text?,
  history: List<Happening>,
  may_send_back: Bool,
  may_change: Bool,
  may_withdraw: Bool,
  may_work: Bool,
}

// The jobs that haven't ended, in the order that they start.
export query open(user: User, now: Now, db: State) -> List<Summary> {
  viewer = admit(user)
  db.open_jobs(viewer)
    .map(((number, job)) => summarize(db, viewer, number, job, now))
    .sorted_by(summary => summary.request.plan.period.start)
}

export query detail(user: User, now: Now, db: State, number: Int) -> Detail {
  viewer = admit(user)
  job = db.job(viewer, number)
  Detail {
    summary: summarize(db, viewer, number, job, now),
    approvals: desks_for(job.plan.valves).map(desk => approval(db, job, desk)),
    objection: job.objection.map(
      it => "{name_of(db, it.person_id)} ({it.desk.title}): {it.reason}"
    ),
    history: db.history_of(viewer, number).map(entry => Happening {
      stamp: Stamp { name: name_of(db, entry.person_id), at: entry.at },
      event: entry.event,
    }),
    may_send_back: db.desk_of(viewer, job) is not none and job.is_in_review(now),
    may_change: viewer.may(:advance, job) and not job.has_begun(),
    may_withdraw: viewer.may(:wind_up, job) and not job.has_begun(),
    may_work: may_work(viewer, job, now),
  }
}

fn summarize(db: State, viewer: Viewer, number: Int, job: Job, now: Moment) -> Summary {
  clash = if job.is_in_review(now) { db.clash(viewer, number, job.plan, now) } else { none }
  Summary {
    request: Request(number, job),
    technician: name_of(db, job.technician_id),
    status: status_of(job, now, is_clashing: clash is not none),
    hold: job.hold(number, now),
    is_in_review: job.is_in_review(now),
    clash,
    may_sign: clash is none
      and db.desk_of(viewer, job) is some(desk)
      and job.signing_refusal(desk, viewer.id, now) is none,
  }
}

// Whether the screen for the street has anything for the viewer to do.
fn may_work(viewer: Viewer, job: Job, now: Moment) -> Bool {
  if job.has_begun() { return viewer.may(:wind_up, job) }
  viewer.may(:advance, job) and job.permit is some(permit) and now < permit.period.end
}

fn status_of(job: Job, now: Moment, is_clashing: Bool) -> Status {
  match job.stage {
    :withdrawn => :withdrawn
    :finished(_) => :finished
    :reopening => if job.shut.is_empty() { :restored } else { :reopening }
    :turning | :closing => if job.next_step() is some(:listen) { :isolated } else { :closing }
    :planning if job.objection is not none => :sent_back
    :planning if job.plan.period.end <= now => :lapsed
    :planning if job.permit is not none => :approved
    :planning => if is_clashing { :refused } else { :in_review }
  }
}

fn approval(db: State, job: Job, desk: Desk) -> Approval {
  signature = job.signatures.first_where(it => it.desk == desk)
  Approval {
    desk,
    signed: signature.map(it => Stamp { name: name_of(db, it.person_id), at: it.at }),
  }
}
