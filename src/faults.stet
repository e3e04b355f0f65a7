// Valves that won't shut. A fault changes no job but its reporter's. Which others it stops is
// worked out whenever they're looked at, so after the repair they go on as they were.
import calls
import server/backend { Now, Tx, User }
import ../share/town { Valve }
import ./account { name_of }
import ./fault { Deed, Fault }
import ./job { Job, out_of_step }
import ./jobs { Stamp }
import ./notice_mail { post_fault_notices }
import ./roles
import ./state { admit, State, Viewer }
import ./valves { opens_just }

pub data Report {
  key number: Int,
  valve: Valve,
  job_number: Int,
  reported: Stamp,
  repaired: Stamp?,
  may_repair: Bool,
}

fn Report.new(db: State, viewer: Viewer, number: Int, fault: Fault) -> Report {
  Report {
    number,
    valve: fault.valve,
    job_number: fault.job_number,
    reported: stamp(db, fault.report),
    repaired: fault.repair.map(repair => stamp(db, repair)),
    may_repair: viewer.may_repair() and fault.repair is none,
  }
}

fn stamp(db: State, deed: Deed) -> Stamp {
  Stamp { name: name_of(db, deed.person_id), at: deed.at }
}

export query unrepaired(user: User, db: State) -> List<Report> {
  viewer = admit(user)
  db.unrepaired_faults(viewer).map(((number, fault)) => Report(db, viewer, number, fault))
}

export query all(user: User, db: State) -> List<Report> {
  viewer = admit(user)
  db.all_faults(viewer).map(((number, fault)) => Report(db, viewer, number, fault))
}

// She sends this once she has wound the valve fully open again. Until then, it counts as shut.
export mutation report(
  user: User,
  now: Now,
  edit db: State,
  edit tx: Tx,
  number: Int,
  valve: Valve,
) {
  // She can always report the valve that she's closing, however late it is.
  claim succeeds
    == ((old db).saved_job(number) is some(was)
      and was.technician_id == user.id
      and roles.with_rank(user.role) is not :newcomer
      and was.stage is :turning
      and was.permit is not none
      and was.shut.last() == valve)

  // Her other valves stay shut, and her reopening hasn't begun.
  claim if succeeds {
    db.is_faulty(valve)
      and opens_just(valve, (old db).saved_job(number), db.saved_job(number))
      and db.saved_job(number)?.stage is some(:closing)
  }

  viewer = admit(user)
  job = db.job(viewer, number)
  viewer.check_may_report(job)
  if job.next_step() != some(:close(valve)) { fail calls.invalid(out_of_step) }

  reported = Job { ..job, stage: :closing, shut: job.shut.filter(other => other != valve) }
  db.save_job(viewer, now, number, reported, :reported_faulty(valve))
  db.mark_faulty(viewer, now, number, valve)
  post_fault_notices(edit tx, db.fault_notices(tx, viewer, valve))
}

// This takes the fault's number, so that a stale screen can't clear a later report of that valve.
export mutation mark_repaired(user: User, now: Now, edit db: State, number: Int) {
  db.mark_repaired(admit(user), now, number)
}
