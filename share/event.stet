// What can happen to a job. Its history is a list of these.
import ./footprint { Desk }
import ./plan { Note, Plan }

pub type Event =
  | requested(plan: Plan, note: Note)
  | changed(plan: Plan, note: Note)
  | noted(Note)
  | signed(Desk)
  | sent_back(desk: Desk, reason: Text)
  | withdrawn(Note)
