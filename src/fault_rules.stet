// The rules about faulty valves, which `State.rules` runs on every change.
part of state

pub spec fn State.is_faulty(self, valve: Valve) -> Bool {
  any number: Int {
    @faults.row(number) is some(fault) and fault.valve == valve and fault.repair is none
  }
}

// The mutations and the rules below both use this, so its claim ties it to the saved rows.
fn State.unrepaired_valves(self) -> List<Valve> {
  claim every valve: Valve { result.has(valve) == @is_faulty(valve) }

  @faults.all_by(it => it.unrepaired).values().map(fault => fault.valve)
}

fn fault_rules(before: State, after: State, edit tx: saved_state.Tx) {
  actor = actor_of(tx)
  deed = Deed { person_id: actor.id, at: actor.now }
  is_reported = after.faults.all_changes(before.faults, (_, was, changed) => {
    if was is not none { return true }
    fault = changed else return true
    job = before.jobs.get(fault.job_number) else return false
    fault.report == deed
      and fault.repair is none
      and job.technician_id == actor.id
      and job.stage is :turning
      and job.shut.last() == fault.valve
      and after.jobs.get(fault.job_number)?.shut.has(fault.valve) == false
  })

  kept_reported =
    tx.keeps_rule("only the technician who is closing a valve reports it", is_reported)
  proved require kept_reported

  is_repaired = after.faults.all_changes(before.faults, (_, earlier, changed) => {
    was = earlier else return true
    actor.role is :control and was.repair is none and changed == Fault { ..was, repair: deed }
  })

  kept_repaired =
    tx.keeps_rule("a fault only changes when the control room repairs it", is_repaired)
  proved require kept_repaired

  is_marked = after.history.all_changes(before.history, (_, _, added) => {
    some(:reported_faulty(valve)) = added?.event else return true
    after.unrepaired_valves().has(valve)
  })

  kept_marked = tx.keeps_rule("a valve that's reported is marked faulty", is_marked)
  proved require kept_marked

  faulty = before.unrepaired_valves()
  is_held_up =
    every_change(before, after, (was, job) => job_rules.is_held_up_by_faults(was, job, faulty))
  kept_held_up = tx.keeps_rule("a job that includes a faulty valve closes none", is_held_up)
  proved require kept_held_up

  is_refused = after.history.all_changes(before.history, (_, _, added) => {
    entry = added else return true
    history_rules.asks_for_no_faulty_valve(entry.event, faulty)
  })

  kept_refused = tx.keeps_rule("nobody asks for a faulty valve", is_refused)
  proved require kept_refused

  is_unsigned =
    every_change(before, after, (was, job) => job_rules.signs_for_no_faulty_valve(was, job, faulty))
  kept_unsigned = tx.keeps_rule("nobody signs for a faulty valve, but for more time", is_unsigned)
  proved require kept_unsigned
}
