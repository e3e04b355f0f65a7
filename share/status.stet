// Where a job stands. It's worked out from the job and the time, and never saved.
pub table Status | label: Str          | tone: Literal {
  in_review      | "Awaiting approval" | "primary"
  sent_back      | "Sent back"         | "warning"
  refused        | "Refused"           | "danger"
  lapsed         | "Lapsed"            | "warning"
  approved       | "Approved"          | "success"
  held_up        | "Held up"           | "warning"
  closing        | "Closing valves"    | "at-work"
  isolated       | "Valves shut"       | "at-work"
  reopening      | "Reopening"         | "at-work"
  overrun        | "Overrunning"       | "danger"
  valves_open    | "Valves open"       | "at-work"
  restored       | "Water back on"     | "success"
  finished       | "Finished"          | "ended"
  withdrawn      | "Withdrawn"         | "ended"
}
