// Who may see and do what. The tables of jobs are private, so queries and mutations get their rows
// from these functions, and don't test the caller themselves.
part of state

// A caller who has been given a role. Only this module can make one, so no export can skip that.
pub check Viewer { pub readonly id: Text, pub readonly role: Role }

pub fn admit(user: User) -> Viewer {
  claim succeeds == (roles.with_rank(user.role) is not :newcomer)

  role = roles.with_rank(user.role)
  if role is :newcomer {
    fail calls.forbidden("You've joined. Now ask your admin to give you a role.")
  }

  Viewer { id: user.id, role }
}

// Returns why the viewer can't request a shutoff, or none if they can.
pub fn State.request_refusal(self, viewer: Viewer) -> Text? {
  if viewer.role is not :technician { return "Only a leak technician can request a shutoff." }
  if not @supervisors.has(viewer.id) {
    return "You have no supervisor to sign for you. Ask your admin to name one."
  }

  none
}

// A change, more time and a widening are requests too.
pub fn State.check_may_request(self, viewer: Viewer) {
  if @request_refusal(viewer) is some(reason) { fail calls.forbidden(reason) }
}

// ## Reading
// Colleagues all see every job, since each has to plan around the others.

// This is for claims, and can't be called by code that runs.
pub spec fn State.saved_job(self, number: Int) -> Job? { @jobs.row(number) }

pub fn State.job(self, _viewer: Viewer, number: Int) -> Job {
  claim if succeeds and @is_valid() { is_sound(result) }

  @jobs.get(number) else fail calls.not_found("There's no job with that number.")
}

pub fn State.open_numbers(self, _viewer: Viewer) -> List<Int> {
  claim every number: Int {
    if @saved_job(number) is some(job) and not job.is_ended() { result.has(number) }
  }

  @jobs.all_by(it => it.open).keys()
}

// The viewer's own jobs that have been withdrawn, and whose planned end is still to come.
pub fn State.withdrawn_numbers(self, viewer: Viewer, now: Moment) -> List<Int> {
  @jobs.all_by(it => it.withdrawn).under(viewer.id).after((viewer.id, now)).keys()
}

pub fn State.latest_numbers(self, _viewer: Viewer, count: Size) -> List<Int> {
  @jobs.all().reversed().limit(count).keys()
}

// What every job holds. A list of jobs asks for this once, where `clash` would gather it for each.
pub fn State.holds(self, _viewer: Viewer, now: Moment) -> List<Hold> {
  @holds_besides(0, now)  // Jobs are numbered from 1.
}

// The valves that are recorded shut, job by job.
pub fn State.closures(self, _viewer: Viewer) -> List<Closure> {
  claim if succeeds and @is_valid() { @are_as_recorded(result) } by {
    prove every number: Int {
      if @jobs.row(number) is some(job) and not job.shut.is_empty() {
        not job.is_ended() and result.has(Closure { number, valves: job.shut })
      }
    }

    closing_more_never_helps(valves_of(result), recorded_shut(@jobs))
    closing_more_never_helps(recorded_shut(@jobs), valves_of(result))
  }

  at_work = @jobs.all_by(it => it.open).keys().filter(it => @jobs.get(it)?.shut.is_empty() == false)
  at_work.map(number => Closure { number, valves: @jobs.get(number)?.shut else never })
}

// What would go wrong if the job's plan were approved.
pub fn State.clash(self, _viewer: Viewer, number: Int, job: Job, now: Moment) -> Clash? {
  clash_for(job.last_asked, job.needed_valves(job.last_asked), @holds_besides(number, now), now)
}

// What would go wrong if all of a plan's valves were closed beside the jobs that have valves shut.
pub fn State.clash_on_the_ground(
  self,
  _viewer: Viewer,
  number: Int,
  plan: Plan,
  now: Moment,
) -> Clash? {
  spec is_its_permit = @is_valid() and @jobs.row(number)?.permit == some(plan)
  claim if is_its_permit and result is none { is_safe_to_close(@jobs, number, plan.valves) }

  others = @at_work_besides(number, now)
  clash = clash_among(plan.valves, others)
  proof if is_its_permit and clash is none { no_clash_is_safe(@jobs, number, plan.valves, others) }
  clash
}

pub fn State.history_of(self, _viewer: Viewer, number: Int) -> List<Entry> {
  @history.all().under(number).values()
}

pub spec fn State.was_handed_from(self, person_id: Str, number: Int) -> Bool {
  any key: (Int, Int) {
    key.0 == number
      and @history.row(key)?.event is some(:handed_over(from, _))
      and from == person_id
  }
}

pub fn State.used_to_have(self, viewer: Viewer, number: Int) -> Bool {
  claim result == @was_handed_from(viewer.id, number)

  @history.all().under(number).keys().any(key => {
    @history.get(key)?.event is some(:handed_over(from, _)) and from == viewer.id
  })
}

// The valves that have been recorded open since then, with their jobs' numbers.
pub fn State.opened_since(self, _viewer: Viewer, since: Moment) -> List<(Int, Valve)> {
  @history.all_by(it => it.opened).after(since).map(row => {
    :reopened(valve) | :seen_open(valve, _) | :reported_faulty(valve) =
      row.value().event else panic("the index has no other event")
    (row.key().0, valve)
  })
}

// For a job that has ended, this says who ended it, and how.
pub fn State.last_entry(self, _viewer: Viewer, number: Int) -> Entry {
  last = @history.all().under(number).reversed().limit(1).values()
  last.first() else panic("a job's history begins with its request")
}

pub fn State.faulty_valves(self, _viewer: Viewer) -> List<Valve> { @unrepaired_valves() }

// Each comes with its number, oldest first.
pub fn State.unrepaired_faults(self, _viewer: Viewer) -> List<(Int, Fault)> {
  @faults.all_by(it => it.unrepaired).to_list()
}

pub fn State.all_faults(self, _viewer: Viewer) -> List<(Int, Fault)> { @faults.all().to_list() }

// ## Acting on a job

// To advance a job takes water away, or asks to. To wind it up only ever gives water back, or ends
// the job.
pub type Action = advance | wind_up | hand_over

table refusal(action: Action, role: Role, is_own: Bool) -> Str? {
  :advance               | :technician | true => none
  :advance               | _           | _    => "Only this job's technician can do that."
  :wind_up or :hand_over | _           | true => none
  :wind_up or :hand_over | :control    | _    => none
  :wind_up or :hand_over | _           | _    => "Only this job's technician or the control room can do that."
}

pub fn Viewer.may(self, action: Action, job: Job) -> Bool {
  not job.is_ended() and refusal(action, @role, job.technician_id == @id) is none
}

// A technician who's given another role still has to see through the work that she has begun.
pub fn Viewer.is_crew_of(self, job: Job) -> Bool {
  job.technician_id == @id and @may(if job.has_begun() { :wind_up } else { :advance }, job)
}

// Whoever may wind a job up keeps its street screen after it has ended.
pub fn Viewer.is_shown_steps(self, job: Job) -> Bool {
  refusal(:wind_up, @role, job.technician_id == @id) is none
}

pub fn Viewer.check_may(self, action: Action, job: Job) {
  if refusal(action, @role, job.technician_id == @id) is some(reason) {
    fail calls.forbidden(reason)
  }
}

// Only its technician is taken at her word that a valve is open.
pub fn Viewer.needs_a_witness(self, job: Job) -> Bool { job.technician_id != @id }

// A report only gives water back, so she can make it whatever role she has been given since.
pub fn Viewer.check_may_report(self, job: Job) {
  if job.technician_id != @id {
    fail calls.forbidden("Only this job's technician can report its valves.")
  }
}

pub fn Viewer.may_repair(self) -> Bool { @role is :control }

// Returns the job if the viewer may do that to it.
pub fn State.job_to(self, viewer: Viewer, action: Action, number: Int) -> Job {
  job = @job(viewer, number)
  viewer.check_may(action, job)
  if job.is_ended() { fail calls.invalid(has_ended) }
  job
}

// ## Reviewing

// The desk that the viewer speaks for on this job, if it needs them.
pub fn State.desk_of(self, viewer: Viewer, job: Job) -> Desk? {
  if viewer.id == job.technician_id { return none }
  desk: Desk = match viewer.role {
    :supervisor if @supervisors.get(job.technician_id) == viewer.id => :supervisor
    :liaison => :liaison
    :fire => :fire
    :control => :control
    else => return none
  }

  if desks_for(job.last_asked.valves).has(desk) { desk } else { none }
}

pub fn State.desk_to_review(self, viewer: Viewer, job: Job) -> Desk {
  @desk_of(viewer, job) else fail calls.forbidden("This request isn't yours to review.")
}

// ## Saving

pub fn State.number_for_new_job(self, viewer: Viewer) -> Int {
  @check_may_request(viewer)
  number = @jobs.size() + 1
  if @jobs.has(number) { panic("jobs are numbered from 1, and never removed") }
  number
}

pub fn State.save_job(edit self, viewer: Viewer, now: Moment, number: Int, job: Job, event: Event) {
  proved require if @is_valid() { is_sound(job) and is_safe_to_save(@jobs, number, job) }
  claim if (old self).is_valid() { @is_valid() } by {
    saving_is_safe(old @jobs, @jobs, number, job)
  }

  @jobs.put(number, job)
  @look_soon(number, job.last_asked, now)
  @history.insert((number, @history.count_under(number)), Entry {
    at: now,
    person_id: viewer.id,
    event,
  })
}

pub fn State.mark_faulty(edit self, viewer: Viewer, now: Moment, job_number: Int, valve: Valve) {
  report = Deed { person_id: viewer.id, at: now }
  @faults.insert(@faults.size() + 1, Fault { valve, job_number, report })
}

pub fn State.mark_repaired(edit self, viewer: Viewer, now: Moment, number: Int) {
  if not viewer.may_repair() {
    fail calls.forbidden("Only the control room can mark a valve repaired.")
  }

  fault = @faults.get(number) else fail calls.not_found("There's no fault with that number.")
  if fault.repair is not none { fail calls.invalid("That fault has already been repaired.") }
  @faults.put(number, Fault { ..fault, repair: Deed { person_id: viewer.id, at: now } })
}
