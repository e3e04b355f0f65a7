// What it means for the saved jobs that a plan has passed the clash check, as every permit has to
// (`clash_rules`). These are stated without holds, so a slip in making those can't loosen them.
part of state

// Take any moment that's left of the plan's time. Let other jobs that don't account for a street
// have any of their valves shut, as far as they may by then. If closing some of the valves that the
// plan still needs then cuts the street off, it's in the plan's own footprint.
pub proof fn approval_cuts_off_only_its_footprint(
  db: State,
  number: Int,
  plan: Plan,
  valves: [Valve],
  now: Moment,
  moment: Moment,
  before: [Valve],
  after: [Valve],
  street: Street,
) {
  require every valve in valves { plan.valves.has(valve) }
  require clash_for(plan, valves, db.holds_besides(number, now), now) is none
  require now <= moment and plan.period.start <= moment and moment < plan.period.end
  require every valve in before {
    any other: Int {
      other != number
        and may_have_shut(db.jobs, other, valve, moment, now)
        and db.jobs.row(other) is some(job)
        and not job.accounts_for(street, now)
    }
  }

  require every valve in after { before.has(valve) or valves.has(valve) }
  require not is_dry(street, before) and is_dry(street, after)
  claim is_dry(street, plan.valves)

  holds = db.holds_besides(number, now)
  unaware = holds.filter(hold => hold.covers(moment) and not hold.signed_for.has(street))
  prove every other: Int {
    if other != number and db.jobs.row(other) is some(job) and not job.accounts_for(street, now) {
      if job.hold(other, now) is some(hold) and hold.covers(moment) { unaware.has(hold) }
    }
  }

  nobody_unsigned_is_cut_off(plan, valves, holds, now, moment, unaware, before, after, street)
}

pub proof fn approval_shares_no_valve(
  db: State,
  number: Int,
  plan: Plan,
  valves: [Valve],
  now: Moment,
  moment: Moment,
  other: Int,
  valve: Valve,
) {
  require clash_for(plan, valves, db.holds_besides(number, now), now) is none
  require now <= moment and plan.period.start <= moment and moment < plan.period.end
  require other != number and may_have_shut(db.jobs, other, valve, moment, now)
  claim not valves.has(valve)

  if db.jobs.row(other)?.hold(other, now) is some(hold) {
    no_valve_is_shared(plan, valves, db.holds_besides(number, now), now, moment, hold)
  }
}

spec fn may_have_shut(jobs: Jobs, number: Int, valve: Valve, moment: Moment, now: Moment) -> Bool {
  jobs.row(number) is some(job) and job.may_have_shut(valve, moment, now)
}
