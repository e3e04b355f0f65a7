// The work in the street: closing a job's valves one at a time, reopening them, and finishing.
//
// Each closure takes two calls. The checks are all made by the first, before the valve is touched,
// and it's recorded shut from then on. So if the time runs out or the phone dies while it's being
// turned, it isn't left shut in the ground and open in the record. After that, it takes the crew or
// a witness to record it open.
import calls
import server/backend { Now, User }
import ../share/outages { dry_because_of, Outage }
import ../share/plan { Plan }
import ../share/step { Finding, Step, time_is_over, Witness }
import ../share/town { Street, Valve }
import ../share/wording { fault_hold_up }
import ./account { name_of }
import ./job { has_ended, Job, out_of_step }
import ./job_rules
import ./overruns { later_ends, widening_ends }
import ./requests { obstacle }
import ./roles
import ./state { admit, State, Viewer }

const not_hers_to_widen = "Only its technician can widen a job, and only while it's under way."

// What the screen in the street shows.
pub data Fieldwork {
  step: Step?,
  hold_up: Text?,  // why no valve may be closed just now
  permit: Plan?,
  shut: List<Valve>,
  faulty: List<Valve>,          // in the whole town
  as_of: Moment,                // by the server's clock
  without_water: List<Street>,  // because of `shut`
  still_dry: List<Outage>,      // though its own valves are open
  is_at_work: Bool,
  may_close: Bool,
  technician: Text,
  is_handed_over: Bool,  // The viewer used to have this job, and is only told who has it now.
  needs_a_witness: Bool,
  in_doubt: List<Valve>,  // recorded open by someone else, though the viewer may have shut them
  to_stop: Map<Valve, List<Text>>,  // for each shut valve, who else may be turning it
  later_ends: List<Moment>,
  extension: Extension?,
  why_not_widen: Text?,
  widening_ends: List<Moment>,
  widening: Widening?,
}

// What has come of asking for more time.
pub type Extension = waiting(until: Moment) | declined(reason: Text)

// What has come of asking to widen it.
pub type Widening = waiting(Plan) | refused(reason: Text) | sent_back(reason: Text)

export query fieldwork(user: User, now: Now, db: State, number: Int) -> Fieldwork {
  // The screen only sends a job's own technician to close a valve, if it's approved, and in the
  // approved time. None of the job's valves is faulty then, and no widening is waiting.
  claim if succeeds
      and db.is_valid()
      and result.hold_up is none
      and result.step is some(:go_to(valve) | :close(valve)) {
    db.saved_job(number) is some(saved)
      and saved.technician_id == user.id
      and roles.with_rank(user.role) is :technician
      and saved.permit is some(permit)
      and permit.valves.has(valve)
      and permit.period.start <= now
      and now < permit.period.end
      and not job_rules.wants_other_valves(saved)
      and every approved in permit.valves { not db.is_faulty(approved) }
  }

  // At the last step, it names something that's still dry unless all of the footprint has water.
  claim if succeeds and db.is_valid() and result.step is some(:finish) {
    db.saved_job(number) is some(saved) and result.still_dry.is_empty() == db.has_water_for(saved)
  }

  // Whoever may reopen a job's valves always gets its screen, with all that's shut.
  claim if db.saved_job(number) is some(saved) and may_reopen(user, saved) {
    succeeds
      and not result.is_handed_over
      and result.shut == saved.shut
      and if saved.stage is :reopening and not saved.shut.is_empty() and db.is_valid() {
        result.step is some(:reopen)
      }
  }

  // Anyone else gets it only if they used to have the job, and then with no step.
  claim if not (db.saved_job(number) is some(saved) and may_reopen(user, saved)) {
    succeeds
        == (db.saved_job(number) is not none
          and roles.with_rank(user.role) is not :newcomer
          and db.was_handed_from(user.id, number))
      and if succeeds { result.is_handed_over and result.step is none }
  }

  viewer = admit(user)
  job = db.job(viewer, number)
  is_handed_over = not viewer.is_shown_steps(job) and db.used_to_have(viewer, number)
  if not is_handed_over { viewer.check_may(:wind_up, job) }
  closures = db.closures(viewer)
  Fieldwork {
    step: if is_handed_over { none } else { job.next_step() },
    hold_up: closing_refusal(db, viewer, number, job, now),
    permit: job.permit,
    shut: job.shut,
    faulty: db.faulty_valves(viewer),
    as_of: now,
    without_water: dry_because_of(job.shut, closures),
    still_dry: job.still_dry(closures, now),
    is_at_work: job.is_at_work(),
    may_close: viewer.may(:advance, job),
    technician: name_of(db, job.technician_id),
    is_handed_over,
    needs_a_witness: viewer.needs_a_witness(job),
    in_doubt: valves_in_doubt(db, viewer, number, job),
    to_stop: names_to_stop(db, viewer, number, job),
    later_ends: if viewer.may(:advance, job) { later_ends(job, now) } else { [] },
    extension: extension_of(db, viewer, number, job, now),
    why_not_widen: if viewer.may(:advance, job) { job.why_not_widen() } else { not_hers_to_widen },
    widening_ends: widening_ends(job, now),
    widening: widening_of(db, viewer, number, job, now),
  }
}

pub data Doubt { number: Int, valve: Valve }

const doubt_stays_on_today = 24h

// The warnings from the caller's street screens that Today repeats, since she may have left those.
export query doubts(user: User, now: Now, db: State) -> List<Doubt> {
  viewer = admit(user)
  var opened = Map<Int, List<Valve>>()
  for (number, valve) in db.opened_since(viewer, now - doubt_stays_on_today) {
    opened.get_or_insert(number, []).push(valve)
  }

  opened.keys().flat_map(number => {
    valves_in_doubt(db, viewer, number, db.job(viewer, number))
      .filter(valve => opened[number].has(valve))
      .map(valve => Doubt { number, valve })
  })
}

// The valves that the viewer was told to close and never confirmed shut, if someone else has
// recorded them open.
fn valves_in_doubt(db: State, viewer: Viewer, number: Int, job: Job) -> List<Valve> {
  unconfirmed = unconfirmed_closures(db, viewer, number)
  Valve.all.filter(
    valve => unconfirmed.has(Errand { person_id: viewer.id, valve }) and not job.shut.has(valve)
  )
}

// For each shut valve, those who'd be warned if the viewer recorded it open, and its technician.
fn names_to_stop(db: State, viewer: Viewer, number: Int, job: Job) -> Map<Valve, List<Text>> {
  unconfirmed = unconfirmed_closures(db, viewer, number)
  Map.of(job.shut, valve => {
    var ids = unconfirmed.filter(it => it.valve == valve).map(it => it.person_id)
    if not ids.has(job.technician_id) { ids.push(job.technician_id) }
    (valve, ids.filter(id => id != viewer.id).map(id => name_of(db, id)))
  })
}

data Errand { person_id: Text, valve: Valve }

// Who was told to close which valve, and hasn't said since whether it's shut or open. With no
// signal, her phone goes on telling her to close it, even after a handover, which passes that step
// to the new technician too.
fn unconfirmed_closures(db: State, viewer: Viewer, number: Int) -> List<Errand> {
  var turning: Valve? = none, unconfirmed = List<Errand>()
  for entry in db.history_of(viewer, number) {
    errand = match entry.event {
      :began_closing(valve) => {
        turning = valve
        Errand { person_id: entry.person_id, valve }
      }
      :handed_over(_, to) if turning is some(valve) => Errand { person_id: to, valve }
      :closed(valve) | :reported_faulty(valve) | :reopened(valve) | :seen_open(valve, _) => {
        turning = none
        unconfirmed.retain(it => it != Errand { person_id: entry.person_id, valve })
        continue
      }
      :began_reopening => {
        turning = none
        continue
      }
      else => continue
    }

    if not unconfirmed.has(errand) { unconfirmed.push(errand) }
  }

  unconfirmed
}

fn extension_of(db: State, viewer: Viewer, number: Int, job: Job, now: Moment) -> Extension? {
  if not job.is_at_work() or job.asked_to_widen() { return none }
  if job.objection is some(objection) { return :declined(objection.reason) }
  if not job.is_in_review(now) { return none }
  if db.clash(viewer, number, job, now) is some(clash) { return :declined(clash.explanation()) }

  :waiting(job.last_asked.period.end)
}

fn widening_of(db: State, viewer: Viewer, number: Int, job: Job, now: Moment) -> Widening? {
  if not job.asked_to_widen() or job.stage is not :turning | :closing { return none }
  if job.objection is some(objection) { return :sent_back(objection.reason) }
  if not job.awaits_widening(now) { return none }
  if obstacle(db, viewer, number, job, now) is some(reason) { return :refused(reason) }

  :waiting(job.last_asked)
}

export mutation begin_closing(user: User, now: Now, edit db: State, number: Int, valve: Valve) {
  // She turns the key once this succeeds, so by then the valve has to be on record.
  claim if succeeds {
    db.saved_job(number) is some(saved) and saved.shut.has(valve)
  }

  viewer = admit(user)
  var job = db.job_to(viewer, :advance, number)
  if closing_refusal(db, viewer, number, job, now) is some(reason) { fail calls.invalid(reason) }
  if job.next_step() != some(:go_to(valve)) { fail calls.invalid(out_of_step) }

  job.shut.push(valve)
  job.stage = :turning
  db.save_job(viewer, now, number, job, :began_closing(valve))
}

// Returns why the job's next valve has to stay open for now, or none if it may be closed.
fn closing_refusal(db: State, viewer: Viewer, number: Int, job: Job, now: Moment) -> Text? {
  if job.is_ended() { return has_ended }
  permit = job.permit else return "This job hasn't been approved."
  if now >= permit.period.end { return time_is_over }
  faulty = db.faulty_valves(viewer)
  if permit.valves.any(valve => faulty.has(valve)) {
    return fault_hold_up(permit.valves.filter(valve => faulty.has(valve)))
  }

  if now < permit.period.start { return "The approved time hasn't begun." }
  if not viewer.may(:advance, job) { return "Only this job's technician can close its valves." }
  if job.awaits_widening(now) { return "Close nothing while your widening is waiting." }

  clash = try db.clash_on_the_ground(viewer, number, permit, now)
  "Another crew still has valves shut. {clash.explanation()}"
}

export mutation confirm_closed(user: User, now: Now, edit db: State, number: Int, valve: Valve) {
  viewer = admit(user)
  job = db.job_to(viewer, :advance, number)
  if job.next_step() != some(:close(valve)) { fail calls.invalid(out_of_step) }
  db.save_job(viewer, now, number, Job { ..job, stage: :closing }, :closed(valve))
}

// ## Reopening
// Each of these claims exactly when it succeeds, and neither the time nor an approval comes into
// it.

spec fn may_reopen(user: User, job: Job) -> Bool {
  role = roles.with_rank(user.role)
  role is :control or (user.id == job.technician_id and role is not :newcomer)
}

// The job, if it hasn't ended and the user may reopen its valves.
spec fn job_to_reopen(db: State, user: User, number: Int) -> Job? {
  job = try db.saved_job(number)
  if may_reopen(user, job) and job.stage is not :finished(_) | :withdrawn { job } else { none }
}

// No more valves can be closed after this, so it's also how the control room calls a crew off.
export mutation begin_reopening(user: User, now: Now, edit db: State, number: Int) {
  claim succeeds
    == (job_to_reopen(old db, user, number) is some(was)
      and (not was.shut.is_empty() or was.stage is :closing | :reopening))
  claim if succeeds { db.saved_job(number)?.stage is some(:reopening) }

  viewer = admit(user)
  job = db.job_to(viewer, :wind_up, number)
  if job.stage is :reopening { return }
  if not job.is_at_work() { fail calls.invalid("This job has no valve shut.") }
  db.save_job(viewer, now, number, Job { ..job, stage: :reopening }, :began_reopening)
}

// Valves may be reopened in any order, so that one that has seized doesn't hold up the rest.
export mutation confirm_open(user: User, now: Now, edit db: State, number: Int, valve: Valve) {
  claim succeeds
    == (job_to_reopen(old db, user, number) is some(was)
      and was.shut.has(valve)
      and user.id == was.technician_id)
  claim if succeeds {
    opens_just(valve, (old db).saved_job(number), db.saved_job(number))
  }

  claim if (old db).is_valid() { db.is_valid() }  // This keeps the proof of `State.rules` short.

  viewer = admit(user)
  var job = db.job_to(viewer, :wind_up, number)
  if viewer.needs_a_witness(job) {
    fail calls.forbidden("Only this job's technician can record a valve open without a witness.")
  }

  job.record_open(valve)
  db.save_job(viewer, now, number, job, :reopened(valve))
}

// This is for the control room, which can't see the valve, or call off a phone that has no signal.
export mutation confirm_seen_open(
  user: User,
  now: Now,
  edit db: State,
  number: Int,
  valve: Valve,
  was_told_to_stop: Bool,
  witness: Witness,
) {
  claim succeeds
    == (job_to_reopen(old db, user, number) is some(was)
      and was.shut.has(valve)
      and was_told_to_stop)
  claim if succeeds {
    opens_just(valve, (old db).saved_job(number), db.saved_job(number))
  }

  claim if (old db).is_valid() { db.is_valid() }  // This keeps the proof of `State.rules` short.

  viewer = admit(user)
  var job = db.job_to(viewer, :wind_up, number)
  if not was_told_to_stop {
    fail calls.invalid(
      "Confirm that the technician has been told to stop.",
      field: "was_told_to_stop",
    )
  }

  job.record_open(valve)
  db.save_job(viewer, now, number, job, :seen_open(valve, witness))
}

pub spec fn opens_just(valve: Valve, before: Job?, after: Job?) -> Bool {
  before is some(was) and after is some(saved) and every other: Valve {
    saved.shut.has(other) == (was.shut.has(other) and other != valve)
  }
}

export mutation finish(user: User, now: Now, edit db: State, number: Int, finding: Finding) {
  claim succeeds
    == (job_to_reopen(old db, user, number) is some(was)
      and was.shut.is_empty()
      and was.stage is not :planning)
  claim if succeeds { db.saved_job(number)?.stage == some(:finished(finding)) }

  viewer = admit(user)
  job = db.job_to(viewer, :wind_up, number)
  job.check_all_open()
  if not job.has_begun() {
    fail calls.invalid("The work hasn't begun. Withdraw the job instead.")
  }

  db.save_job(viewer, now, number, Job { ..job, stage: :finished(finding) }, :finished(finding))
}
