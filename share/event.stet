// What can happen to a job. Its history is a list of these.
import ./footprint { Desk }
import ./plan { Plan }

pub type Event = requested(Plan) | signed(Desk) | sent_back(desk: Desk, reason: Text)
