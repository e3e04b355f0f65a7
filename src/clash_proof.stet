// The proof that `clash_for` finds every way for a plan to cut off someone that nobody signed for.
import ../share/clashes {
  clash_for, Hold, holds_at, is_extra, is_stranded, moments_to_test, worst_case,
}
import ../share/plan { Plan }
import ../share/supply { is_dry, supplied }
import ../share/town { Street, Valve }

// Take some of a plan's valves that have no clash, and any moment that's left of its time. Let any
// of the other jobs be at work then, with any of their valves shut. If closing some of those valves
// then cuts a street off, it's in the plan's footprint, or a job that's at work signed for it.
pub proof fn nobody_unsigned_is_cut_off(
  plan: Plan,
  valves: [Valve],
  holds: [Hold],
  now: Moment,
  moment: Moment,
  at_work: [Hold],
  before: [Valve],
  after: [Valve],
  street: Street,
) {
  require every valve in valves { plan.valves.has(valve) }
  require clash_for(plan, valves, holds, now) is none and now <= moment and plan.period.has(moment)
  require every job in at_work { holds.has(job) and job.covers(moment) }
  require every valve in before {
    any job in at_work { job.valves.has(valve) }
  }

  require every valve in after { before.has(valve) or valves.has(valve) }
  require not is_dry(street, before) and is_dry(street, after)
  claim is_dry(street, plan.valves) or any job in at_work { job.signed_for.has(street) }

  if is_dry(street, plan.valves) { return }
  tested = last_start(max(plan.period.start, now), moment, holds)
  prove moments_to_test(plan.period, holds, now).has(tested)
  others = holds_at(tested, holds)

  // Whoever is at work now was already at work at the last moment that was tested.
  prove every job in at_work { others.has(job) }
  prove not is_stranded(street, valves, others)

  if every job in at_work { not job.signed_for.has(street) } {
    worst = worst_case(street, valves, others)
    prove every valve in before { worst.has(valve) }
    is_in_the_footprint(street, valves, others, before, after)
    closing_more_never_helps(valves, plan.valves)
  }
}

// Nor does such a plan need a valve at a moment when another job holds it.
pub proof fn no_valve_is_shared(
  plan: Plan,
  valves: [Valve],
  holds: [Hold],
  now: Moment,
  moment: Moment,
  job: Hold,
) {
  require clash_for(plan, valves, holds, now) is none and now <= moment and plan.period.has(moment)
  require holds.has(job) and job.covers(moment)
  claim every valve in valves { not job.valves.has(valve) }

  tested = last_start(max(plan.period.start, now), moment, holds)
  prove moments_to_test(plan.period, holds, now).has(tested)
  prove holds_at(tested, holds).has(job)
}

pub proof fn is_in_the_footprint(
  street: Street,
  valves: [Valve],
  others: [Hold],
  before: [Valve],
  after: [Valve],
) {
  require not is_stranded(street, valves, others)
  require every valve in before { worst_case(street, valves, others).has(valve) }
  require every valve in after { before.has(valve) or valves.has(valve) }
  require not is_dry(street, before) and is_dry(street, after)
  claim is_dry(street, valves)

  worst = worst_case(street, valves, others)
  closing_more_never_helps(after, worst)
  if is_dry(street, valves) { return }
  stays_wet(valves, before, after, worst, supplied(before).size)
}

// The latest time from `first` to `moment` at which a hold starts, or else `first`.
spec fn last_start(first: Moment, moment: Moment, holds: [Hold]) -> Moment {
  require first <= moment
  claim first <= result <= moment
    and (result == first or any hold in holds { hold.start == result })
  claim every hold in holds {
    if hold.start <= moment { hold.start <= result }
  }

  hold = holds.first() else return first
  latest = last_start(first, moment, holds[1..])
  if latest < hold.start and hold.start <= moment { hold.start } else { latest }
}

// So while a job's valves are being closed or reopened, it cuts off nobody outside its footprint.
pub proof fn closing_more_never_helps(fewer: [Valve], more: [Valve]) {
  require every valve in fewer { more.has(valve) }
  claim every street: Street {
    if is_dry(street, fewer) { is_dry(street, more) }
  }

  still_reaches(fewer, more, supplied(more).size)
}

// This and the next go by induction, along the streets in the order that the water reaches them.
proof fn still_reaches(fewer: [Valve], more: [Valve], count: Size) {
  require count <= supplied(more).size and every valve in fewer { more.has(valve) }
  claim every i in 0..count { not is_dry(supplied(more)[i], fewer) }

  if count > 0 { still_reaches(fewer, more, count - 1) }
}

// If none of a plan's valves borders a street that goes dry in the worst case, closing them takes
// water only from the plan's own footprint.
proof fn stays_wet(valves: [Valve], before: [Valve], after: [Valve], worst: [Valve], count: Size) {
  require count <= supplied(before).size
  require every valve in after { before.has(valve) or valves.has(valve) }
  require every street: Street {
    if is_dry(street, after) { is_dry(street, worst) }
  }

  require every valve in valves {
    not is_extra(valve.one_side, valves, worst) and not is_extra(valve.other_side, valves, worst)
  }

  claim every i in 0..count { not is_extra(supplied(before)[i], valves, after) }

  if count > 0 { stays_wet(valves, before, after, worst, count - 1) }
}
