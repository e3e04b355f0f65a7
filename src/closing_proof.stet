// The proof that the check before each closure keeps the saved jobs safe together.
part of state

// Whether a job could have all of these valves shut, beside those that are shut already.
spec fn is_safe_to_close(jobs: Jobs, number: Int, valves: [Valve]) -> Bool {
  opaque
  (every street: Street {
    if is_dry(street, either(valves, shut_unaware_of(jobs, street))) { is_dry(street, valves) }
  })
    and every valve in valves {
      every other: Int {
        if has_shut(jobs, other, valve) { other == number }
      }
    }
}

spec fn either(some_valves: [Valve], other_valves: [Valve]) -> [Valve] {
  opaque

  claim result.size <= Valve.all.size
  claim every valve: Valve {
    result.has(valve) == (some_valves.has(valve) or other_valves.has(valve))
  }

  Valve.all.filter(valve => some_valves.has(valve) or other_valves.has(valve))
}

// A job keeps all of its footprint while it has valves shut, and only closes another if that's
// safe.
spec fn is_safe_to_save(jobs: Jobs, number: Int, job: Job) -> Bool {
  if job.shut.is_empty() { return true }
  was = jobs.row(number) else return false
  permit = was.permit else return false
  job.permit is some(kept)
    and if every valve in job.shut { was.shut.has(valve) } {
      kept.valves == permit.valves or job_rules.cuts_off_as_much(kept.valves, permit.valves)
    } else {
      kept.valves == permit.valves and is_safe_to_close(jobs, number, permit.valves)
    }
}

proof fn saving_is_safe(before: Jobs, after: Jobs, number: Int, job: Job) {
  require are_sound(before) and are_safe_together(before)
  require is_sound(job) and is_safe_to_save(before, number, job)
  require is_saved(before, after, number, job)
  claim are_sound(after) and are_safe_together(after)

  saving_shares_no_valve(before, after, number, job)
  prove every street: Street { not is_dry(street, shut_unaware_of(after, street)) } by {
    saving_leaves_water(before, after, number, job, street)
  }
}

spec fn is_saved(before: Jobs, after: Jobs, number: Int, job: Job) -> Bool {
  identical(after.row(number), some(job)) and every other: Int {
    other == number or identical(after.row(other), before.row(other))
  }
}

proof fn saving_shares_no_valve(before: Jobs, after: Jobs, number: Int, job: Job) {
  require share_no_valve(before) and is_saved(before, after, number, job)
  require job_rules.keeps_to_its_permit(job) and is_safe_to_save(before, number, job)
  claim share_no_valve(after)

  prove every valve in job.shut {
    every other: Int {
      if has_shut(before, other, valve) { other == number }
    }
  }
}

proof fn saving_leaves_water(before: Jobs, after: Jobs, number: Int, job: Job, street: Street) {
  require not is_dry(street, shut_unaware_of(before, street))
    and is_saved(before, after, number, job)
  require job_rules.keeps_to_its_permit(job) and is_safe_to_save(before, number, job)
  claim not is_dry(street, shut_unaware_of(after, street))

  (was_shut, shut) = (shut_unaware_of(before, street), shut_unaware_of(after, street))
  prove every valve: Valve {
    if shut.has(valve) {
      was_shut.has(valve) or (job.shut.has(valve) and not is_in_footprint(street, job))
    }
  }

  if shut.first_where(valve => not was_shut.has(valve)) is some(added)
      and job.permit is some(permit) {
    prove job.shut.has(added) and not is_dry(street, permit.valves)
    prove is_unaware(before, number, street) and not has_shut(before, number, added)
    prove is_safe_to_close(before, number, permit.valves)
    closing_more_never_helps(shut, either(permit.valves, was_shut))
  } else {
    closing_more_never_helps(shut, was_shut)
  }
}

// Each valve that another job has shut is in a hold that keeps to that job's footprint.
spec fn covers_the_ground(holds: [Hold], jobs: Jobs, number: Int) -> Bool {
  every other: Int {
    if other != number and jobs.row(other) is some(job) and not job.shut.is_empty() {
      any hold in holds { stands_for(hold, job) }
    }
  }
}

spec fn stands_for(hold: Hold, job: Job) -> Bool {
  opaque
  (every valve in job.shut { hold.valves.has(valve) })
    and every street in hold.signed_for { is_in_footprint(street, job) }
}

proof fn hold_stands_for(job: Job, number: Int, now: Moment) {
  require is_sound(job) and not job.shut.is_empty()
  claim job.hold(number, now) is some(hold) and stands_for(hold, job)

  if job.permit is some(permit) { closing_more_never_helps(job.shut, permit.valves) }
}

proof fn no_clash_is_safe(jobs: Jobs, number: Int, valves: [Valve], holds: [Hold]) {
  require are_safe_together(jobs) and covers_the_ground(holds, jobs, number)
  require jobs.row(number) is some(job)
    and is_sound(job)
    and job.permit is some(permit)
    and permit.valves == valves
  require every street: Street { not is_stranded(street, valves, holds) }
  require every hold in holds { not shares_a_valve(hold, valves) }
  claim is_safe_to_close(jobs, number, valves)

  prove every street: Street {
    if is_dry(street, either(valves, shut_unaware_of(jobs, street))) { is_dry(street, valves) }
  } by {
    shut = shut_unaware_of(jobs, street)
    is_within_worst_case(jobs, number, valves, holds, street)
    is_in_the_footprint(street, valves, holds, shut, either(valves, shut))
  }
}

proof fn is_within_worst_case(
  jobs: Jobs,
  number: Int,
  valves: [Valve],
  holds: [Hold],
  street: Street,
) {
  require covers_the_ground(holds, jobs, number)
  claim every other: Int {
    if other != number and jobs.row(other) is some(job) and not is_in_footprint(street, job) {
      every valve in job.shut { worst_case(street, valves, holds).has(valve) }
    }
  }
}
