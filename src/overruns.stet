// When the work takes longer than was approved.
//
// Nothing reopens by itself. The job keeps its shut valves until someone confirms each one open,
// and work that would clash with it waits (`Job.hold`). Its technician can also ask for more time.
import calls
import server/backend { Now, User }
import ../share/plan { longest_shutoff, Period, Plan }
import ./job { Job }
import ./requests { refuse_if }
import ./state { admit, State }

// More time is a change of time, so everyone signs again. The old permit stands meanwhile. If a
// widening is waiting, this moves its end. A faulty valve never stops it.
export mutation ask_for_time(user: User, now: Now, edit db: State, number: Int, until: Moment) {
  viewer = admit(user)
  job = db.job_to(viewer, :advance, number)
  plan = extended(job, until, now)
  if plan == job.last_asked and job.objection is none { return }

  db.check_may_request(viewer)
  asking = job.asking_for(plan)
  refuse_if(db.clash(viewer, number, asking, now).map(clash => clash.explanation()))
  db.save_job(viewer, now, number, asking, :asked_for_time(until))
}

fn extended(job: Job, until: Moment, now: Moment) -> Plan {
  permit = job.permit else fail calls.invalid("This job hasn't been approved.")
  if not job.is_under_way() {
    fail calls.invalid("More time is only for a job that has valves shut.")
  }

  if until <= max(now, permit.period.end) {
    fail calls.invalid("That would give you no more time.")
  }

  valves = if job.awaits_widening(now) { job.last_asked.valves } else { permit.valves }
  Plan { valves, period: period_until(permit, until) }
}

pub fn period_until(permit: Plan, until: Moment) -> Period {
  require permit.period.end <= until

  if until - permit.period.start > longest_shutoff {
    fail calls.invalid("A shutoff can't last more than 24 hours.")
  }

  Period { start: permit.period.start, end: until }
}

// The ends that the screen in the street offers. They go in steps of half an hour from the approved
// end, or a waiting widening's, so that they seldom change under a finger.
pub fn later_ends(job: Job, now: Moment) -> List<Moment> {
  period = period_to_extend(job, now) else return []
  base = period.end + 30m * max(0, (now - period.end).ms().ceil_div(30m.ms()))
  [base + 30m, base + 1h, base + 2h].filter(end => end - period.start <= longest_shutoff)
}

// A widening may also keep the end that it has.
pub fn widening_ends(job: Job, now: Moment) -> List<Moment> {
  period = period_to_extend(job, now) else return []
  [period.end].filter(end => now < end) + later_ends(job, now)
}

fn period_to_extend(job: Job, now: Moment) -> Period? {
  if not job.is_under_way() { return none }
  if job.awaits_widening(now) { job.last_asked.period } else { job.permit?.period }
}
