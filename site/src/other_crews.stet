// What other crews have planned for the same time as a job, and what they'd do together.
import ../../share/clashes { clash_for, Hold }
import ../../share/plan { Period, Plan }
import ../../share/town { Valve }
import ../../share/wording { job_title, valve_names }
import ../../src/jobs { Summary }
import ./job_parts { may_be_approved, StatusBadge }
import ./town_clock { period_text }

// Another job, with the valves that it holds, or that it would if it were approved.
pub data Neighbor { job: Summary, hold: Hold }

pub fn neighbors_of(number: Int?, period: Period, open_jobs: [Summary]) -> List<Neighbor> {
  open_jobs.filter(job => job.number != number).filter_map(job => {
    hold = try overlapping_hold(job, period)
    Neighbor { job, hold }
  })
}

fn overlapping_hold(job: Summary, period: Period) -> Hold? {
  if job.hold is some(held) and held.overlaps(period) { return held }
  wanted = try wanted_hold(job)
  if wanted.overlaps(period) { wanted } else { none }
}

fn wanted_hold(job: Summary) -> Hold? {
  if may_be_approved(job) { Hold.of(job.number, job.for_review, job.needed) } else { none }
}

pub fn holds_to_show(neighbors: [Neighbor], hidden: [Int]) -> List<Hold> {
  neighbors.filter(it => not hidden.has(it.hold.number)).map(it => it.hold)
}

// `needed` has the plan's valves that count in a clash, and `hidden` has the numbers of the jobs
// that are left off the diagram.
pub view OtherCrews(
  plan: Plan?,
  needed: [Valve],
  neighbors: List<Neighbor>,
  edit hidden: List<Int>,
) {
  fn show(number: Int, is_shown: Bool) {
    if is_shown { @hidden.retain(other => other != number) } else { @hidden.push(number) }
  }

  <section class="card stack">
    <h2>"Other crews at that time"</h2>
    if neighbors.is_empty() {
      <p class="muted">"Nobody else has work planned."</p>
    } else {
      <ul class="list neighbors">
        for neighbor in neighbors key neighbor.hold.number {
          number = neighbor.hold.number
          <li>
            <input
              type="checkbox"
              aria-label="Show job {number} on the diagram"
              checked={not @hidden.has(number)}
              on.change={show(number, checked)}
            />
            <NeighborText plan={plan} needed={needed} neighbor={neighbor}/>
          </li>
        }
      </ul>
      <small class="muted">"The diagram shows the ticked jobs all shut at once."</small>
    }
  </section>
}

view NeighborText(plan: Plan?, needed: [Valve], neighbor: Neighbor) {
  Neighbor { job, hold } = neighbor
  is_approved = job.hold == hold
  shown = if is_approved { job.standing } else { job.for_review }
  wanted = if is_approved and job.purpose is not :widening { none } else { wanted_hold(job) }

  <div>
    <div class="row">
      <a href="/jobs/{hold.number}">
        "Job {hold.number}: {job_title(shown.valves, job.standing_together)}"
      </a>
      <StatusBadge status={job.status}/>
    </div>
    <small>"{job.technician} · {valve_names(hold.valves)} · {period_text(shown.period)}"</small>
    if is_approved and wanted is some(wider) {
      <small>
        "Asks to widen to {valve_names(wider.valves)} · {period_text(job.for_review.period)}"
      </small>
    }
    if wanted is some(rival)
        and plan is some(own)
        and clash_for(own, needed, [rival], own.period.start) is some(clash) {
      <p class="alert warning">"Only one of the two can be approved. {clash.explanation()}"</p>
    }
  </div>
}
