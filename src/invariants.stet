// What's true of the saved jobs at all times. A new server starts out that way, every change is
// proved to keep it so, and a release won't start on rows that aren't.
part of state

pub spec fn State.is_valid(self) -> Bool {
  every number: Int {
    if @jobs.row(number) is some(job) { is_sound(job) }
  }
}

spec fn is_sound(job: Job) -> Bool {
  opaque
  job_rules.keeps_to_its_permit(job) and job_rules.is_properly_signed(job)
}

pub proof fn new_state_is_valid() { claim State {}.is_valid() }

// ## What a start checks

fn State.has_valid_jobs(self) -> Bool {
  claim result == @is_valid()

  @jobs.all().values().all(job => {
    job_rules.keeps_to_its_permit(job) and job_rules.is_properly_signed(job)
  })
}
