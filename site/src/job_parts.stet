// What several screens need to show a job.
import ../../share/status { Status }
import ../../src/jobs { Summary }

pub fn may_be_approved(job: Summary) -> Bool {
  job.is_in_review and job.clash is none and job.refused_for.is_empty()
}

pub view StatusBadge(status: Status) {
  <span class="badge job-status {status.tone}">{status.label}</span>
}
