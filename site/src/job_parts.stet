// Small views of a job that several screens use.
import ../../share/status { Status }

pub view StatusBadge(status: Status) {
  <span class="badge job-status {status.tone}">{status.label}</span>
}
