// What's true of the saved jobs at all times. A new server starts out that way, every change is
// proved to keep it so, and a release won't start on rows that aren't.
part of state

type Jobs = store.Table<Int, Job, store.InMemory, JobIndexes>

pub spec fn State.is_valid(self) -> Bool { are_valid(@jobs) }

pub proof fn new_state_is_valid() {
  claim State {}.is_valid()

  prove every street: Street { shut_unaware_of(State {}.jobs, street).is_empty() }
}

// With every valve that's recorded shut, by whichever job, each dry street is in the footprint of a
// job that's at work, and every desk that the footprint needs has signed for that job.
pub proof fn every_dry_street_is_signed_for(db: State, shut: [Valve], street: Street) {
  require db.is_valid() and is_dry(street, shut)
  require every valve in shut {
    any number: Int { has_shut(db.jobs, number, valve) }
  }

  claim any number: Int {
    db.jobs.row(number) is some(job)
      and not job.shut.is_empty()
      and is_in_footprint(street, job)
      and job_rules.is_properly_signed(job)
  }

  unaware = shut_unaware_of(db.jobs, street)
  if every valve in shut { unaware.has(valve) } { closing_more_never_helps(shut, unaware) }
}

// Whether every street in the job's footprint has water, with every valve that's recorded shut.
pub spec fn State.has_water_for(self, job: Job) -> Bool {
  every street: Street {
    if is_in_footprint(street, job) { not is_dry(street, recorded_shut(@jobs)) }
  }
}

pub spec fn State.are_as_recorded(self, closures: [Closure]) -> Bool {
  every street: Street {
    is_dry(street, valves_of(closures)) == is_dry(street, recorded_shut(@jobs))
  }
}

spec fn recorded_shut(jobs: Jobs) -> [Valve] {
  opaque

  claim result.size <= Valve.all.size
  claim every valve: Valve {
    result.has(valve) == any number: Int { has_shut(jobs, number, valve) }
  }

  Valve.all.filter(valve => any number: Int { has_shut(jobs, number, valve) })
}

spec fn are_valid(jobs: Jobs) -> Bool {
  opaque
  are_sound(jobs) and are_safe_together(jobs)
}

spec fn are_sound(jobs: Jobs) -> Bool {
  opaque
  every number: Int {
    if jobs.row(number) is some(job) { is_sound(job) }
  }
}

spec fn is_sound(job: Job) -> Bool {
  opaque
  job_rules.keeps_to_its_permit(job) and job_rules.is_properly_signed(job)
}

// Each street would have water if just the jobs that signed for it reopened, and no valve is shut
// for two jobs.
spec fn are_safe_together(jobs: Jobs) -> Bool {
  opaque
  (every street: Street { not is_dry(street, shut_unaware_of(jobs, street)) })
    and share_no_valve(jobs)
}

spec fn share_no_valve(jobs: Jobs) -> Bool {
  opaque
  every valve: Valve {
    every one: Int {
      every other: Int {
        if has_shut(jobs, one, valve) and has_shut(jobs, other, valve) { one == other }
      }
    }
  }
}

// The valves that are shut for jobs that didn't sign for the street.
spec fn shut_unaware_of(jobs: Jobs, street: Street) -> [Valve] {
  opaque

  claim result.size <= Valve.all.size
  claim every valve: Valve {
    result.has(valve) == any number: Int {
      has_shut(jobs, number, valve) and is_unaware(jobs, number, street)
    }
  }

  Valve.all.filter(valve => any number: Int {
    has_shut(jobs, number, valve) and is_unaware(jobs, number, street)
  })
}

spec fn has_shut(jobs: Jobs, number: Int, valve: Valve) -> Bool {
  jobs.row(number) is some(job) and job.shut.has(valve)
}

spec fn is_unaware(jobs: Jobs, number: Int, street: Street) -> Bool {
  jobs.row(number) is some(job) and not is_in_footprint(street, job)
}

fn is_in_footprint(street: Street, job: Job) -> Bool {
  job.permit is some(permit) and is_dry(street, permit.valves)
}
