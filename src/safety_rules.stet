// The rules about approvals, clashes, valves, handovers and history, which `State.rules` runs on
// every change.
part of state

fn approval_rules(before: State, after: State, edit tx: saved_state.Tx) {
  actor = actor_of(tx)
  are_genuine = every_change(before, after, (was, job) => {
    job_rules.signatures_are_genuine(was, job, actor, before.supervisors.get(job.technician_id))
  })

  kept_genuine = tx.keeps_rule("a reviewer signs only for their own desk, and once", are_genuine)
  proved require kept_genuine

  is_own_plan = every_change(
    before,
    after,
    (was, job) => job.last_asked == was.last_asked or was.technician_id == actor.id,
  )
  kept_own_plan = tx.keeps_rule("only its technician changes a job's valves or time", is_own_plan)
  proved require kept_own_plan

  is_sent_back = every_change(before, after, job_rules.change_needs_new_signatures)
  kept_sent_back = tx.keeps_rule("changing a request's valves or time sends it back", is_sent_back)
  proved require kept_sent_back

  is_signed = every_change(before, after, job_rules.permit_is_signed_for)
  kept_signed = tx.keeps_rule("approval takes every desk, with the control room last", is_signed)
  proved require kept_signed

  is_credited = every_change(before, after, job_rules.permit_keeps_its_signatures)
  kept_credited = tx.keeps_rule("a permit names just those who signed for it", is_credited)
  proved require kept_credited
}

fn clash_rules(before: State, after: State, edit tx: saved_state.Tx) {
  is_one_job = after.jobs.all_changes(before.jobs, (number, _, _) => {
    after.jobs.all_changes(before.jobs, (other, _, _) => other == number)
  })

  kept_one_job = tx.keeps_rule("nothing that's done to one job changes another", is_one_job)
  proved require kept_one_job

  is_clear = after.jobs.all_changes(before.jobs, (number, was, changed) => {
    job = changed else return true
    permit = job.permit else return true
    if was?.permit == permit { return true }
    holds = before.holds_besides(number, tx.now)

    // It can never close more than it has shut by then (`reopening_is_final`).
    if job.stage is :reopening { return clash_for(permit, job.shut, holds, tx.now) is none }
    clash_for(permit, permit.valves, holds, tx.now) is none
  })

  kept_clear = tx.keeps_rule("no job is approved if it clashes with other work", is_clear)
  proved require kept_clear

  is_safe = after.jobs.all_changes(before.jobs, (number, was, changed) => {
    job = changed else return true
    permit = job.permit else return true
    job.shut.all(valve => was is some(earlier) and earlier.shut.has(valve))
      or clash_among(permit.valves, before.at_work_besides(number, tx.now)) is none
  })

  kept_safe = tx.keeps_rule("no valve is closed if it clashes with what's already shut", is_safe)
  proved require kept_safe
}

fn valve_rules(before: State, after: State, edit tx: saved_state.Tx) {
  actor = actor_of(tx)
  is_approved =
    every_change(before, after, (was, job) => job_rules.closes_only_as_approved(was, job, actor))
  kept_approved =
    tx.keeps_rule("only approved valves are closed, in the approved time", is_approved)
  proved require kept_approved

  is_confirmed =
    every_change(before, after, (was, job) => job_rules.reopens_one_at_a_time(was, job, actor))
  kept_confirmed =
    tx.keeps_rule("the crew or the control room confirms each reopening", is_confirmed)
  proved require kept_confirmed

  is_final = every_change(before, after, job_rules.reopening_is_final)
  kept_final = tx.keeps_rule("once reopening has begun, a job closes no more valves", is_final)
  proved require kept_final

  all_open = every_change(before, after, job_rules.ends_with_all_open)
  kept_all_open = tx.keeps_rule("no job ends with a valve recorded shut", all_open)
  proved require kept_all_open

  // Other jobs keep clear of a shut valve because of the permit that it's on.
  is_held = every_change(
    before,
    after,
    (_, job) => job.shut.all(valve => job.permit?.valves.has(valve) == true),
  )
  tx.guard_rule("a valve stays on its job's permit while it's shut", is_held)
  if not tx.skips_proof {
    proved require if before.is_valid() { is_held }
  }

  is_waiting = every_change(before, after, job_rules.closes_nothing_while_widening)
  tx.guard_rule("a job closes nothing while its widening waits", is_waiting)
  if not tx.skips_proof {
    proved require if before.is_valid() { is_waiting }
  }
}

fn handover_rules(before: State, after: State, edit tx: saved_state.Tx) {
  actor = actor_of(tx)
  is_by_right =
    every_change(before, after, (was, job) => job_rules.changes_hands_by_right(was, job, actor))
  kept_by_right =
    tx.keeps_rule("only its technician or the control room hands a job over", is_by_right)
  proved require kept_by_right

  is_supervised = every_change(before, after, (was, job) => {
    job_rules.goes_to_his_own_supervisor(was, job, actor, before.supervisors.get(job.technician_id))
  })

  kept_supervised =
    tx.keeps_rule("after a handover, it's his own supervisor who signs", is_supervised)
  proved require kept_supervised

  is_intact = every_change(before, after, (was, job) => {
    job_rules.changes_hands_as_it_stands(was, job, actor, before.supervisors.get(job.technician_id))
  })

  kept_intact = tx.keeps_rule("a handover changes nothing else about its job", is_intact)
  proved require kept_intact
}

fn entry_rules(before: State, after: State, edit tx: saved_state.Tx) {
  actor = actor_of(tx)
  is_stamped = after.history.all_changes(before.history, ((number, position), _, added) => {
    entry = added else return false
    entry.person_id == actor.id
      and entry.at == actor.now
      and position == before.history.count_under(number)
  })

  kept_stamped =
    tx.keeps_rule("a new line of history comes next, and says who and when", is_stamped)
  proved require kept_stamped

  is_true = after.history.all_changes(before.history, ((number, _), _, added) => {
    entry = added else return false
    job = after.jobs.get(number) else return false
    history_rules.tells_the_change(entry.event, before.jobs.get(number), job, actor)
  })

  kept_true = tx.keeps_rule("a new line of history says just what happened to its job", is_true)
  proved require kept_true

  is_allowed = after.history.all_changes(before.history, ((number, _), _, added) => {
    entry = added else return false
    job = after.jobs.get(number) else return false
    supervisor_id = before.supervisors.get(job.technician_id)
    history_rules.is_theirs_to_do(entry.event, job, actor, supervisor_id)
  })

  kept_allowed = tx.keeps_rule("people do to a job only what their role allows", is_allowed)
  proved require kept_allowed

  is_seen = after.history.all_changes(before.history, ((number, _), _, added) => {
    entry = added else return false
    job = after.jobs.get(number) else return false
    was = before.jobs.get(number) else return true
    history_rules.opens_only_what_was_seen(entry.event, was, job, actor)
  })

  kept_seen = tx.keeps_rule("only its technician records a valve open without a witness", is_seen)
  proved require kept_seen
}

fn actor_of(tx: saved_state.Tx) -> Actor {
  Actor { id: tx.user_id, role: roles.with_rank(tx.role), now: tx.now }
}

// The holds of the other jobs that have a valve shut.
fn State.at_work_besides(self, number: Int, now: Moment) -> List<Hold> {
  claim every other: Int {
    if other != number and @jobs.row(other) is some(job) and not job.shut.is_empty() {
      if job.hold(other, now) is some(hold) { result.has(hold) }
    }
  }

  claim every hold in result {
    hold.number != number
      and @jobs.row(hold.number) is some(job)
      and not job.shut.is_empty()
      and job.hold(hold.number, now) == hold
  }

  claim if are_sound(@jobs) { covers_the_ground(result, @jobs, number) } by {
    prove every other: Int {
      if @jobs.row(other) is some(job) and not job.shut.is_empty() {
        job.hold(other, now) is some(hold) and stands_for(hold, job)
      }
    } by {
      if @jobs.row(other) is some(job) { hold_stands_for(job, other, now) }
    }
  }

  @holds_besides(number, now).filter(hold => @jobs.get(hold.number)?.shut.is_empty() == false)
}

// The mutations and the rules above both use these two, so their claims tie them to the saved rows.
fn State.holds_besides(self, number: Int, now: Moment) -> List<Hold> {
  // No saved job is left out, and nothing is added.
  claim every other: Int {
    if other != number and @jobs.row(other)?.hold(other, now) is some(hold) { result.has(hold) }
  }

  claim every hold in result {
    hold.number != number and @jobs.row(hold.number)?.hold(hold.number, now) == hold
  }

  others = @jobs.all_by(it => it.open).keys().filter(other => other != number)
  others.filter_map(other => @jobs.get(other)?.hold(other, now))
}

// Tests a rule on each job that has changed. A new one is compared with a bare request, and none
// may be removed.
fn every_change(before: State, after: State, rule: fn(Job, Job) -> Bool) -> Bool {
  after.jobs.all_changes(before.jobs, (_, was, changed) => {
    job = changed else return false
    rule(
      was else Job { technician_id: job.technician_id, last_asked: job.last_asked, note: job.note },
      job,
    )
  })
}
