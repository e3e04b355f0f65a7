// Asking for a shutoff.
import calls { Seen }
import server/backend { Now, User }
import ../share/plan { Note, Period, Plan }
import ../share/wording { fault_refusal }
import ./job { Job }
import ./state { admit, State, Viewer }

// A technician who chose "Now" may take a while to send the request.
const grace_for_a_past_start = 30m
const most_days_ahead = 90

// A request as someone saw it when they decided. Their screen may be out of date, so the page sends
// this in place of a number, and the mutation refuses if any of it has changed.
pub data Request { number: Int, last_asked: Plan, note: Note }

pub fn Request.new(number: Int, job: Job) -> Request {
  Request { number, last_asked: job.last_asked, note: job.note }
}

// Says why the caller can't request a shutoff, before they've gone to the trouble of planning one.
export query why_not(user: User, db: State) -> Text? { db.request_refusal(admit(user)) }

// Returns the new job's number.
export mutation submit(user: User, now: Now, edit db: State, plan: Plan, note: Note) -> Int {
  // It's a new job, for just what was asked.
  claim if succeeds {
    (old db).saved_job(result) is none and db.saved_job(result)?.last_asked == plan
  }

  viewer = admit(user)
  number = db.number_for_new_job(viewer)
  check_timely(plan.period, now)
  job = Job { technician_id: viewer.id, last_asked: plan, note }
  refuse_if(obstacle(db, viewer, number, job, now))
  db.save_job(viewer, now, number, job, :requested(plan, note))
  number
}

// This is also how a request that was sent back is sent again.
export mutation change(
  user: User,
  now: Now,
  edit db: State,
  seen: Seen<Request>,
  plan: Plan,
  note: Note,
) {
  claim if succeeds { db.saved_job(seen.value.number)?.last_asked == plan }

  (viewer, number) = (admit(user), seen.value.number)
  job = db.job_to(viewer, :advance, number)
  seen.check_unchanged(Request(number, job))
  if job.has_begun() {
    fail calls.invalid("The work has begun, so its request can't be changed.")
  }

  if plan == job.last_asked and job.objection is none and now < plan.period.end {
    if note != job.note {
      db.save_job(viewer, now, number, Job { ..job, note }, :noted(note))
    }

    return
  }

  db.check_may_request(viewer)
  check_timely(plan.period, now, kept_start: job.last_asked.period.start)
  afresh = Job { technician_id: job.technician_id, last_asked: plan, note }
  refuse_if(obstacle(db, viewer, number, afresh, now))
  db.save_job(viewer, now, number, afresh, :changed(plan, note))
}

export mutation withdraw(user: User, now: Now, edit db: State, seen: Seen<Request>, note: Note) {
  (viewer, number) = (admit(user), seen.value.number)
  job = db.job_to(viewer, :wind_up, number)
  seen.check_unchanged(Request(number, job))
  job.check_all_open()
  if job.has_begun() {
    fail calls.invalid("The work has been done. Finish the job instead.")
  }

  db.save_job(viewer, now, number, Job { ..job, stage: :withdrawn }, :withdrawn(note))
}

// Returns why the job's plan can't be approved as things stand, or none if it can.
pub fn obstacle(db: State, viewer: Viewer, number: Int, job: Job, now: Moment) -> Text? {
  faulty = job.refused_for(db.faulty_valves(viewer))
  if not faulty.is_empty() { return fault_refusal(faulty) }
  clash = try db.clash(viewer, number, job, now)
  clash.explanation()
}

pub fn refuse_if(found: Text?) {
  if found is some(reason) { fail calls.invalid("Refused. {reason}") }
}

// A request that's being changed may keep its start, even if that has passed during its review.
fn check_timely(period: Period, now: Moment, kept_start: Moment? = none) {
  is_backdated = period.start < now - grace_for_a_past_start and period.start != kept_start
  if period.end <= now or is_backdated {
    fail calls.invalid("That time has already passed. Choose a later one.")
  }

  if period.start > now + 24h * most_days_ahead {
    fail calls.invalid("A shutoff can be asked for up to {most_days_ahead} days ahead.")
  }
}
