// A job as its street screen shows it. valves.stet has the steps that the screen offers.
import server/backend { Now, User }
import ../share/outages { dry_because_of, Outage }
import ../share/plan { Plan }
import ../share/step { Step }
import ../share/town { Street, Valve }
import ./account { name_of }
import ./job { Job }
import ./job_rules
import ./overruns { later_ends, widening_ends }
import ./requests { obstacle }
import ./roles
import ./state { admit, State, Viewer }
import ./turners { other_turners, turners_of, valves_to_warn_of }
import ./valves { closing_refusal, may_reopen }

const not_hers_to_widen = "Only its technician can widen a job, and only while it's under way."

pub data Fieldwork {
  step: Step?,
  hold_up: Text?,  // why no valve may be closed just now
  permit: Plan?,
  shut: List<Valve>,
  faulty: List<Valve>,          // in the whole town
  as_of: Moment,                // by the server's clock, which also tells one reply from the next
  without_water: List<Street>,  // because of `shut`
  still_dry: List<Outage>,      // though its own valves are open
  is_under_way: Bool,
  may_close: Bool,
  technician: Text,
  is_handed_over: Bool,  // The viewer used to have this job, and is only told who has it now.
  needs_a_witness: Bool,
  turner_warnings: List<Valve>,           // recorded open, though the viewer may be turning them
  other_turners: Map<Valve, List<Text>>,  // for each shut valve, who else may be turning it
  later_ends: List<Moment>,
  extension: Extension?,
  why_not_widen: Text?,
  widening_ends: List<Moment>,
  widening: Widening?,
}

// What has come of asking for more time.
pub type Extension = waiting(until: Moment) | declined(reason: Text)

// What has come of asking to widen it.
pub type Widening = waiting(Plan) | refused(reason: Text) | sent_back(reason: Text)

export query for_job(user: User, now: Now, db: State, number: Int) -> Fieldwork {
  // The screen only sends a job's own technician to close a valve, if it's approved, and in the
  // approved time. None of the job's valves is faulty then, and no widening is waiting.
  claim if succeeds
      and db.is_valid()
      and result.hold_up is none
      and result.step is some(:go_to(valve) | :close(valve)) {
    db.saved_job(number) is some(saved)
      and saved.technician_id == user.id
      and roles.with_rank(user.role) is :technician
      and saved.permit is some(permit)
      and permit.valves.has(valve)
      and permit.period.start <= now
      and now < permit.period.end
      and not job_rules.wants_other_valves(saved)
      and every approved in permit.valves { not db.is_faulty(approved) }
  }

  // At the last step, it names something that's still dry unless all of the footprint has water.
  claim if succeeds and db.is_valid() and result.step is some(:finish) {
    db.saved_job(number) is some(saved) and result.still_dry.is_empty() == db.has_water_for(saved)
  }

  // Whoever may reopen a job's valves always gets its screen, with all that's shut.
  claim if db.saved_job(number) is some(saved) and may_reopen(user, saved) {
    succeeds
      and not result.is_handed_over
      and result.shut == saved.shut
      and if saved.stage is :reopening and not saved.shut.is_empty() and db.is_valid() {
        result.step is some(:reopen)
      }
  }

  // Anyone else gets it only if they used to have the job, and then with no step.
  claim if not (db.saved_job(number) is some(saved) and may_reopen(user, saved)) {
    succeeds
        == (db.saved_job(number) is not none
          and roles.with_rank(user.role) is not :newcomer
          and db.was_handed_from(user.id, number))
      and if succeeds { result.is_handed_over and result.step is none }
  }

  viewer = admit(user)
  job = db.job(viewer, number)
  is_handed_over = not viewer.is_shown_steps(job) and db.used_to_have(viewer, number)
  if not is_handed_over { viewer.check_may(:wind_up, job) }
  (closures, all_turners) = (db.closures(viewer), turners_of(db, viewer, number))
  Fieldwork {
    step: if is_handed_over { none } else { job.next_step() },
    hold_up: closing_refusal(db, viewer, number, job, now),
    permit: job.permit,
    shut: job.shut,
    faulty: db.faulty_valves(viewer),
    as_of: now,
    without_water: dry_because_of(job.shut, closures),
    still_dry: job.still_dry(closures, now),
    is_under_way: job.is_under_way(),
    may_close: viewer.may(:advance, job),
    technician: name_of(db, job.technician_id),
    is_handed_over,
    needs_a_witness: viewer.needs_a_witness(job),
    turner_warnings: valves_to_warn_of(viewer, job, all_turners),
    other_turners: other_turners(db, viewer, job, all_turners),
    later_ends: if viewer.may(:advance, job) { later_ends(job, now) } else { [] },
    extension: extension_of(db, viewer, number, job, now),
    why_not_widen: if viewer.may(:advance, job) { job.why_not_widen() } else { not_hers_to_widen },
    widening_ends: widening_ends(job, now),
    widening: widening_of(db, viewer, number, job, now),
  }
}

fn extension_of(db: State, viewer: Viewer, number: Int, job: Job, now: Moment) -> Extension? {
  if not job.is_under_way() or job.asked_to_widen() { return none }
  if job.objection is some(objection) { return :declined(objection.reason) }
  if not job.is_in_review(now) { return none }
  if db.clash(viewer, number, job, now) is some(clash) { return :declined(clash.explanation()) }

  :waiting(job.last_asked.period.end)
}

fn widening_of(db: State, viewer: Viewer, number: Int, job: Job, now: Moment) -> Widening? {
  if not job.asked_to_widen() or job.stage is not :turning | :closing { return none }
  if job.objection is some(objection) { return :sent_back(objection.reason) }
  if not job.awaits_widening(now) { return none }
  if obstacle(db, viewer, number, job, now) is some(reason) { return :refused(reason) }

  :waiting(job.last_asked)
}
