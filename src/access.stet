// Who may see and do what. The table of jobs is private, so queries and mutations get their rows
// from these functions, and don't test the caller themselves.
part of state

// A caller who has been given a role. Only this module can make one, so no export can skip that.
pub check Viewer { pub readonly id: Text, pub readonly role: Role }

pub fn admit(user: User) -> Viewer {
  role = roles.with_rank(user.role)
  if role is :newcomer {
    fail calls.forbidden("You've joined. Now ask your admin to give you a role.")
  }

  Viewer { id: user.id, role }
}

// Returns why the viewer can't request a shutoff, or none if they can.
pub fn State.request_refusal(self, viewer: Viewer) -> Text? {
  if viewer.role is not :technician { return "Only a leak technician can request a shutoff." }
  if not @supervisors.has(viewer.id) {
    return "You have no supervisor to sign for you. Ask your admin to name one."
  }

  none
}

// Returns the new job's number.
pub fn State.add_job(edit self, viewer: Viewer, plan: Plan, note: Note) -> Int {
  if @request_refusal(viewer) is some(reason) { fail calls.forbidden(reason) }
  number = @jobs.size() + 1
  @jobs.insert(number, Job { technician_id: viewer.id, plan, note })
  number
}
