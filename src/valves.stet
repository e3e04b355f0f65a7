// The work in the street: closing a job's valves one at a time, reopening them, and finishing.
//
// Each closure takes two calls. The checks are all made by the first, before the valve is touched,
// and it's recorded shut from then on. So if the time runs out or the phone dies while it's being
// turned, it isn't left shut in the ground and open in the record. After that, it takes the crew or
// a witness to record it open.
import calls
import server/backend { Now, User }
import ../share/step { Finding, time_is_over, Witness }
import ../share/town { Valve }
import ../share/wording { fault_hold_up }
import ./job { has_ended, Job, out_of_step }
import ./roles
import ./state { admit, State, Viewer }

export mutation begin_closing(user: User, now: Now, edit db: State, number: Int, valve: Valve) {
  // She turns the key once this succeeds, so by then the valve has to be on record.
  claim if succeeds {
    db.saved_job(number) is some(saved) and saved.shut.has(valve)
  }

  viewer = admit(user)
  var job = db.job_to(viewer, :advance, number)
  if closing_refusal(db, viewer, number, job, now) is some(reason) { fail calls.invalid(reason) }
  if job.next_step() != some(:go_to(valve)) { fail calls.invalid(out_of_step) }

  job.shut.push(valve)
  job.stage = :turning
  db.save_job(viewer, now, number, job, :began_closing(valve))
}

// Returns why the job's next valve has to stay open for now, or none if it may be closed.
pub fn closing_refusal(db: State, viewer: Viewer, number: Int, job: Job, now: Moment) -> Text? {
  if job.is_ended() { return has_ended }
  permit = job.permit else return "This job hasn't been approved."
  if now >= permit.period.end { return time_is_over }
  faulty = db.faulty_valves(viewer)
  if permit.valves.any(valve => faulty.has(valve)) {
    return fault_hold_up(permit.valves.filter(valve => faulty.has(valve)))
  }

  if now < permit.period.start { return "The approved time hasn't begun." }
  if not viewer.may(:advance, job) { return "Only this job's technician can close its valves." }
  if job.awaits_widening(now) { return "Close nothing while your widening is waiting." }

  clash = try db.clash_on_the_ground(viewer, number, permit, now)
  "Another crew still has valves shut. {clash.explanation()}"
}

export mutation confirm_closed(user: User, now: Now, edit db: State, number: Int, valve: Valve) {
  viewer = admit(user)
  job = db.job_to(viewer, :advance, number)
  if job.next_step() != some(:close(valve)) { fail calls.invalid(out_of_step) }
  db.save_job(viewer, now, number, Job { ..job, stage: :closing }, :closed(valve))
}

// ## Reopening
// Each of these claims exactly when it succeeds, and neither the time nor an approval comes into
// it.

pub spec fn may_reopen(user: User, job: Job) -> Bool {
  role = roles.with_rank(user.role)
  role is :control or (user.id == job.technician_id and role is not :newcomer)
}

// The job, if it hasn't ended and the user may reopen its valves.
spec fn job_to_reopen(db: State, user: User, number: Int) -> Job? {
  job = try db.saved_job(number)
  if may_reopen(user, job) and job.stage is not :finished(_) | :withdrawn { job } else { none }
}

// No more valves can be closed after this, so it's also how the control room calls a crew off.
export mutation begin_reopening(user: User, now: Now, edit db: State, number: Int) {
  claim succeeds
    == (job_to_reopen(old db, user, number) is some(was)
      and (not was.shut.is_empty() or was.stage is :closing | :reopening))
  claim if succeeds { db.saved_job(number)?.stage is some(:reopening) }

  viewer = admit(user)
  job = db.job_to(viewer, :wind_up, number)
  if job.stage is :reopening { return }
  if not job.is_under_way() { fail calls.invalid("This job has no valve shut.") }
  db.save_job(viewer, now, number, Job { ..job, stage: :reopening }, :began_reopening)
}

// Valves may be reopened in any order, so that one that has seized doesn't hold up the rest.
export mutation confirm_open(user: User, now: Now, edit db: State, number: Int, valve: Valve) {
  claim succeeds
    == (job_to_reopen(old db, user, number) is some(was)
      and was.shut.has(valve)
      and user.id == was.technician_id)
  claim if succeeds {
    opens_just(valve, (old db).saved_job(number), db.saved_job(number))
  }

  claim if (old db).is_valid() { db.is_valid() }  // This keeps the proof of `State.rules` short.

  viewer = admit(user)
  var job = db.job_to(viewer, :wind_up, number)
  if viewer.needs_a_witness(job) {
    fail calls.forbidden("Only this job's technician can record a valve open without a witness.")
  }

  job.record_open(valve)
  db.save_job(viewer, now, number, job, :reopened(valve))
}

// This is for the control room, which can't see the valve, or call off a phone that has no signal.
export mutation confirm_seen_open(
  user: User,
  now: Now,
  edit db: State,
  number: Int,
  valve: Valve,
  was_told_to_stop: Bool,
  witness: Witness,
) {
  claim succeeds
    == (job_to_reopen(old db, user, number) is some(was)
      and was.shut.has(valve)
      and was_told_to_stop)
  claim if succeeds {
    opens_just(valve, (old db).saved_job(number), db.saved_job(number))
  }

  claim if (old db).is_valid() { db.is_valid() }  // This keeps the proof of `State.rules` short.

  viewer = admit(user)
  var job = db.job_to(viewer, :wind_up, number)
  if not was_told_to_stop {
    fail calls.invalid(
      "Confirm that the technician has been told to stop.",
      field: "was_told_to_stop",
    )
  }

  job.record_open(valve)
  db.save_job(viewer, now, number, job, :seen_open(valve, witness))
}

pub spec fn opens_just(valve: Valve, before: Job?, after: Job?) -> Bool {
  before is some(was) and after is some(saved) and every other: Valve {
    saved.shut.has(other) == (was.shut.has(other) and other != valve)
  }
}

export mutation finish(user: User, now: Now, edit db: State, number: Int, finding: Finding) {
  claim succeeds
    == (job_to_reopen(old db, user, number) is some(was)
      and was.shut.is_empty()
      and was.stage is not :planning)
  claim if succeeds { db.saved_job(number)?.stage == some(:finished(finding)) }

  viewer = admit(user)
  job = db.job_to(viewer, :wind_up, number)
  job.check_all_open()
  if not job.has_begun() {
    fail calls.invalid("The work hasn't begun. Withdraw the job instead.")
  }

  db.save_job(viewer, now, number, Job { ..job, stage: :finished(finding) }, :finished(finding))
}
