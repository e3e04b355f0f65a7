// What the server saves, and the rules that it follows. Rows are held in memory, and each change is
// synced to a log on disk before the reply is sent.
part access

import calls
import server/backend { User }
import server/members
import server/saved_state
import server/store
import ../share/plan { Note, Plan }
import ../share/role { Role }
import ./job { Job }
import ./roles

// A form shows the message that follows each `where`.
pub type UserName = Text
  where not it.is_blank() and it.char_count() <= 100, "Enter a name of up to 100 characters."

pub type State {
  // By user id. Show these to others, and not email addresses.
  pub names: store.Table<Text, UserName> = store.Table(),
  pub supervisors: store.Table<Text, Text> = store.Table(),  // by their technician's id
  jobs: store.Table<Int, Job> = store.Table(),               // by number, from 1
}

pub State is store.Tables

pub const database = saved_state.Database<State>.new()

// Users sign in with an email address that they've shown is theirs. Their session is in a cookie.
pub const store_options: saved_state.Options = saved_state.Options {
  members: members.Options {
    token_transport: :cookie,
    names: :confirmed_emails,
    // So that an admin who leaves can be removed by another.
    top_role: roles.rank(:admin),
  },
}

pub State is saved_state.Stored {
  keeps_members = true
  keeps_jobs = true
  staff_role = roles.rank(:admin)  // The lowest rank for an export that takes `Staff`.

  // This runs after every change, whichever mutation, job or sign-up made it. If a rule is broken,
  // nothing is saved. To add a rule, copy one of these, and test it in state.tests.
  fn rules(before: State, after: State, edit tx: saved_state.Tx) {
    // A new table won't compile until it's listed here. Give it a rule, or write `name: _`.
    State { names, supervisors, jobs } = after

    is_admin = tx.role >= roles.rank(:admin)
    only_own_name = names.all_changes(before.names, (member_id, _, _) => member_id == tx.user_id)
    tx.guard_rule("only an admin sets someone else's name", is_admin or only_own_name)

    same_supervisors = supervisors.all_changes(before.supervisors, (_, _, _) => false)
    tx.guard_rule("only an admin names a supervisor", is_admin or same_supervisors)

    is_own = jobs.all_new_values(before.jobs, job => job.technician_id, id => id == tx.user_id)
    tx.guard_rule("nobody requests a job in someone else's name", is_own)
  }
}
