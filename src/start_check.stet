// Works out `State.is_valid` for the rows that a release starts on, which no proof has seen.
part of state

fn State.has_valid_jobs(self) -> Bool {
  claim result == @is_valid()

  at_work = @jobs.all().keys().filter(number => @jobs.get(number)?.shut.is_empty() == false)
  @has_sound_jobs()
    and @has_one_job_per_valve(at_work)
    and Street.all.all(street => @would_have_water(street, at_work))
}

spec fn has_all_at_work(numbers: [Int], jobs: Jobs) -> Bool {
  every number: Int {
    if jobs.row(number) is some(job) and not job.shut.is_empty() { numbers.has(number) }
  }
}

fn State.has_sound_jobs(self) -> Bool {
  claim result == are_sound(@jobs)

  jobs = @jobs.all().values()
  jobs.all(job => job_rules.keeps_to_its_permit(job) and job_rules.is_properly_signed(job))
}

fn State.has_one_job_per_valve(self, at_work: [Int]) -> Bool {
  proved require has_all_at_work(at_work, @jobs)
  claim result == share_no_valve(@jobs)

  Valve.all.all(valve => {
    numbers = @jobs_with_shut(valve, at_work)
    numbers.all(one => numbers.all(other => one == other))
  })
}

fn State.would_have_water(self, street: Street, at_work: [Int]) -> Bool {
  proved require has_all_at_work(at_work, @jobs)
  claim result == (not is_dry(street, shut_unaware_of(@jobs, street)))

  shut = @valves_unaware_of(street, at_work)
  proof closing_more_never_helps(shut, shut_unaware_of(@jobs, street))
  proof closing_more_never_helps(shut_unaware_of(@jobs, street), shut)
  not is_dry(street, shut)
}

fn State.valves_unaware_of(self, street: Street, at_work: [Int]) -> List<Valve> {
  proved require has_all_at_work(at_work, @jobs)
  claim every valve: Valve {
    result.has(valve) == shut_unaware_of(@jobs, street).has(valve)
  }

  var shut = List<Valve>()
  for done, number in at_work {
    invariant every valve: Valve {
      shut.has(valve) == any i in 0..done {
        has_shut(@jobs, at_work[i], valve) and is_unaware(@jobs, at_work[i], street)
      }
    }

    job = @jobs.get(number) else continue
    if not is_in_footprint(street, job) { shut.extend(job.shut) }
  }

  shut
}

fn State.jobs_with_shut(self, valve: Valve, at_work: [Int]) -> List<Int> {
  proved require has_all_at_work(at_work, @jobs)
  claim every number: Int { result.has(number) == has_shut(@jobs, number, valve) }

  at_work.filter(number => @jobs.get(number)?.shut.has(valve) == true)
}
