// Asking for other valves once the work has begun, as when one of them won't shut.
//
// Like more time, a widening only changes `last_asked`, and the old permit stands until the control
// room has signed. So it reserves nothing, and there's nothing to undo if it's dropped.
import calls
import server/backend { Now, User }
import ../share/plan { Plan, Valves }
import ../share/widening { widening_refusal }
import ./job_rules
import ./overruns { period_until }
import ./requests { obstacle, refuse_if }
import ./state { admit, State }

export mutation ask(
  user: User,
  now: Now,
  edit db: State,
  number: Int,
  valves: Valves,
  until: Moment,
) {
  // It's for just what she asked, and changes neither what's approved nor what's shut.
  claim if succeeds {
    (old db).saved_job(number) is some(was)
      and db.saved_job(number) is some(saved)
      and saved.last_asked.valves == valves
      and saved.last_asked.period.end == until
      and saved.permit == was.permit
      and saved.shut == was.shut
  }

  claim if (old db).is_valid() { db.is_valid() }  // This keeps the proof of `State.rules` short.

  viewer = admit(user)
  job = db.job_to(viewer, :advance, number)
  db.check_may_request(viewer)
  if job.why_not_widen() is some(reason) { fail calls.invalid(reason) }
  permit = job.permit else fail calls.invalid("This job hasn't been approved.")
  refuse_if(widening_refusal(permit.valves, job.shut, valves))
  prove job_rules.cuts_off_as_much(valves, permit.valves)
  if until < permit.period.end {
    fail calls.invalid("A widening can't end before the approved end.")
  }

  if until <= now {
    fail calls.invalid("That time has already passed. Choose a later one.")
  }

  plan = Plan { valves, period: period_until(permit, until) }
  asking = job.asking_for(plan)
  refuse_if(obstacle(db, viewer, number, asking, now))
  if plan == job.last_asked and job.awaits_widening(now) { return }
  db.save_job(viewer, now, number, asking, :asked_to_widen(plan))
}

export mutation take_back(user: User, now: Now, edit db: State, number: Int) {
  viewer = admit(user)
  var job = db.job_to(viewer, :advance, number)
  if not job.awaits_widening(now) { fail calls.invalid("This job has no widening waiting.") }

  job.signatures.clear()
  job.is_taken_back = true
  db.save_job(viewer, now, number, job, :took_back_widening)
}
