// What it means for the saved jobs that a plan has passed the clash check, as every permit has to
// (`clash_rules`). These are stated without holds, so a slip in making those can't loosen them.
part of state

// Take any moment that's left of the plan's time. Let other jobs that didn't sign for a street have
// any of their valves shut, as far as they may by then. If closing some of the plan's valves then
// cuts the street off, it's in the plan's own footprint.
pub proof fn approval_cuts_off_only_its_footprint(
  db: State,
  number: Int,
  plan: Plan,
  now: Moment,
  moment: Moment,
  before: [Valve],
  after: [Valve],
  street: Street,
) {
  require db.is_valid() and clash_for(plan, db.holds_besides(number, now), now) is none
  require now <= moment and plan.period.start <= moment and moment < plan.period.end
  require every valve in before {
    any other: Int {
      other != number
        and may_have_shut(db.jobs, other, valve, moment, now)
        and is_unaware(db.jobs, other, street)
    }
  }

  require every valve in after { before.has(valve) or plan.valves.has(valve) }
  require not is_dry(street, before) and is_dry(street, after)
  claim is_dry(street, plan.valves)

  holds = db.holds_besides(number, now)
  unaware = holds.filter(hold => hold.covers(moment) and not is_dry(street, hold.valves))
  prove every other: Int {
    if other != number and db.jobs.row(other) is some(job) and not is_in_footprint(street, job) {
      if job.hold(other, now) is some(hold) and hold.covers(moment) { unaware.has(hold) }
    }
  } by {
    if db.jobs.row(other) is some(job) { hold_keeps_to_footprint(job, other, now, street) }
  }

  nobody_unsigned_is_cut_off(plan, holds, now, moment, unaware, before, after, street)
}

pub proof fn approval_shares_no_valve(
  db: State,
  number: Int,
  plan: Plan,
  now: Moment,
  moment: Moment,
  other: Int,
  valve: Valve,
) {
  require clash_for(plan, db.holds_besides(number, now), now) is none
  require now <= moment and plan.period.start <= moment and moment < plan.period.end
  require other != number and may_have_shut(db.jobs, other, valve, moment, now)
  claim not plan.valves.has(valve)

  if db.jobs.row(other)?.hold(other, now) is some(hold) {
    no_valve_is_shared(plan, db.holds_besides(number, now), now, moment, hold)
  }
}

spec fn may_have_shut(jobs: Jobs, number: Int, valve: Valve, moment: Moment, now: Moment) -> Bool {
  jobs.row(number) is some(job) and job.may_have_shut(valve, moment, now)
}

proof fn hold_keeps_to_footprint(job: Job, number: Int, now: Moment, street: Street) {
  require is_sound(job) and not is_in_footprint(street, job)
  claim if job.hold(number, now) is some(hold) { not is_dry(street, hold.valves) }

  if job.hold(number, now) is some(hold) and job.permit is some(permit) {
    closing_more_never_helps(hold.valves, permit.valves)
  }
}
