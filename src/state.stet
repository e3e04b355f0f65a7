// What the server saves, and the rules that it follows. Rows are held in memory, and each change is
// synced to a log on disk before the reply is sent.
part access
part approval_proof
part closing_proof
part fault_rules
part invariants
part notices
part safety_rules
part start_check

import calls
import json { Json }
import server/backend { User }
import server/members
import server/saved_state
import server/store
import ../share/clashes {
  Clash, clash_among, clash_for, Hold, is_stranded, shares_a_valve, worst_case,
}
import ../share/event { Event }
import ../share/footprint { Desk, desks_for }
import ../share/outages { Closure, valves_of }
import ../share/plan { Plan }
import ../share/role { Role }
import ../share/supply { is_dry }
import ../share/town { Street, Valve }
import ../share/wording { handover_news }
import ./account { name_of }
import ./clash_proof {
  closing_more_never_helps, is_in_the_footprint, no_valve_is_shared, nobody_unsigned_is_cut_off,
}
import ./fault { Deed, Fault }
import ./history_rules
import ./job { has_ended, Job }
import ./job_rules { Actor }
import ./roles

// A form shows the message that follows each `where`.
pub type UserName = Text
  where not it.is_blank() and it.char_count() <= 100, "Enter a name of up to 100 characters."

// One line of a job's history.
pub data Entry { at: Moment, person_id: Text, event: Event }

pub data EntryIndexes { opened: store.Index<Moment> }

pub EntryIndexes is store.Indexes<(Int, Int), Entry> {
  fn add_keys(edit self, _key: (Int, Int), entry: Entry) {
    if entry.event is :reopened(_) | :seen_open(_, _) | :reported_faulty(_) {
      @opened.add(entry.at)
    }
  }
}

pub data JobIndexes {
  open: store.Index<Int>,
  withdrawn: store.Index<(Text, Moment)>,  // by technician, and then by planned end
}

pub JobIndexes is store.Indexes<Int, Job> {
  fn add_keys(edit self, number: Int, job: Job) {
    if not job.is_ended() { @open.add(number) }
    if job.stage is :withdrawn {
      @withdrawn.add((job.technician_id, job.last_asked.period.end))
    }
  }
}

pub data FaultIndexes { unrepaired: store.Index<Int> }

pub FaultIndexes is store.Indexes<Int, Fault> {
  fn add_keys(edit self, number: Int, fault: Fault) {
    if fault.repair is none { @unrepaired.add(number) }
  }
}

// The news that's waiting behind a letter in the outbox. It lasts for as long as one is in there.
pub data Line { waiting: List<Text> = [] }

pub type State {
  // By user id. Show these to others, and not email addresses.
  pub names: store.Table<Text, UserName> = store.Table(),
  pub supervisors: store.Table<Text, Text> = store.Table(),  // by their technician's id
  jobs: store.Table<Int, Job, store.InMemory, JobIndexes> = store.Table(),  // by number, from 1
  // By job, and then in order.
  history: store.Table<(Int, Int), Entry, store.InMemory, EntryIndexes> = store.Table(),
  watches: store.Table<Int, Watch, store.InMemory, WatchIndexes> = store.Table(),  // by job
  faults: store.Table<Int, Fault, store.InMemory, FaultIndexes> = store.Table(),   // by number
  // By person, and then by job. Only notice_mail.stet uses this.
  pub lines: store.Table<(Text, Int), Line> = store.Table(),
}

pub State is store.Tables

pub const database = saved_state.Database<State>.new()

// Users sign in with an email address that they've shown is theirs. Their session is in a cookie.
pub const store_options: saved_state.Options = saved_state.Options {
  members: members.Options {
    token_transport: :cookie,
    names: :confirmed_emails,
    // So that an admin who leaves can be removed by another.
    top_role: roles.rank(:admin),
  },
}

pub State is saved_state.Stored {
  keeps_members = true
  keeps_jobs = true
  staff_role = roles.rank(:admin)  // The lowest rank for an export that takes `Staff`.

  // This runs after every change, whichever mutation, job or sign-up made it. If a rule is broken,
  // nothing is saved. Each is also proved for every mutation.
  fn rules(before: State, after: State, edit tx: saved_state.Tx) {
    // A new table won't compile until it's listed here. Give it a rule, or write `name: _`.
    State { names, supervisors, jobs, history, watches: _, faults: _, lines: _ } = after

    // Only the tests that break a rule on purpose can skip the proof (package.stet).
    if not tx.skips_proof {
      proved require if before.is_valid() { after.is_valid() }
    }

    is_admin = tx.role >= roles.rank(:admin)
    only_own_name = names.all_changes(before.names, (member_id, _, _) => member_id == tx.user_id)
    kept_names = tx.keeps_rule("only an admin sets someone else's name", is_admin or only_own_name)
    proved require kept_names

    same_supervisors = supervisors.all_changes(before.supervisors, (_, _, _) => false)
    kept_supervisors =
      tx.keeps_rule("only an admin names a supervisor", is_admin or same_supervisors)
    proved require kept_supervisors

    is_own = jobs.all_changes(before.jobs, (_, was, job) => {
      was is not none or job?.technician_id == tx.user_id
    })

    kept_own = tx.keeps_rule("nobody requests a job in someone else's name", is_own)
    proved require kept_own

    is_recorded = jobs.all_changes(before.jobs, (number, _, _) => {
      history.count_under(number) > before.history.count_under(number)
    })

    kept_recorded = tx.keeps_rule("every change to a job is in its history", is_recorded)
    proved require kept_recorded

    is_fixed = history.all_old_rows(before.history, _ => false)
    kept_fixed = tx.keeps_rule("the history is never edited", is_fixed)
    proved require kept_fixed

    is_final = jobs.all_old_rows(before.jobs, job => job.stage is not :finished(_) | :withdrawn)
    kept_final = tx.keeps_rule("a job that has ended never changes", is_final)
    proved require kept_final

    approval_rules(before, after, edit tx)
    clash_rules(before, after, edit tx)
    valve_rules(before, after, edit tx)
    handover_rules(before, after, edit tx)
    entry_rules(before, after, edit tx)
    fault_rules(before, after, edit tx)
  }

  // `before` is empty at a start. Later changes are covered by the proof above, and skip the walk.
  fn invariants(before: State, after: State, edit checks: saved_state.Checks) {
    are_valid = before.jobs.size() > 0 or after.has_valid_jobs()
    checks.guard_rule("the saved jobs are valid, as invariants.stet has it", are_valid)
  }
}
