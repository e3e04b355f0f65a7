// What can happen to a job. Its history is a list of these.
import ./footprint { Desk }
import ./plan { Note, Plan }
import ./step { Finding, Witness }
import ./town { Valve }

pub type Event =
  | requested(plan: Plan, note: Note)
  | changed(plan: Plan, note: Note)
  | noted(Note)
  | signed(Desk)
  | sent_back(desk: Desk, reason: Text)
  | withdrawn(Note)
  | began_closing(Valve)
  | closed(Valve)
  | asked_for_time(until: Moment)
  | began_reopening
  | reopened(Valve)
  | seen_open(valve: Valve, witness: Witness)
  | finished(Finding)
  | reported_faulty(Valve)
  | asked_to_widen(Plan)
  | took_back_widening
  | handed_over(from_id: Text, to_id: Text)
