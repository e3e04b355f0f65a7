// A job is one shutoff, from its request until its last valve is open again.
import ../share/plan { Note, Plan }

pub data Job { technician_id: Text, plan: Plan, note: Note }
