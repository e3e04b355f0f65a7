// A fault is one report of a valve that won't shut, and its repair once there has been one.
import ../share/town { Valve }

pub data Deed { person_id: Text, at: Moment }
pub data Fault { valve: Valve, job_number: Int, report: Deed, repair: Deed? = none }
