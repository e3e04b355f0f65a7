// One job: who it cuts off, who has signed, and what has happened so far.
import ../../share/outages { Outage }
import ../../share/supply { dry_streets }
import ../../share/town { Valve }
import ../../share/wording { job_title, valve_names }
import ../../src/faults
import ../../src/jobs
import ./approvals { Approvals }
import ./footprint_summary { FootprintSummary }
import ./history { History }
import ./job_buttons { JobButtons }
import ./job_notices { Notices }
import ./job_parts { StatusBadge }
import ./layout { Shell }
import ./network_map { NetworkMap }
import ./other_crews { holds_to_show, neighbors_of, OtherCrews }
import ./town_clock { period_text }

view JobScreen(number: Int) at "/jobs/{number}" in Shell {
  live job = await Server.jobs.detail(number)
  live open_jobs = await Server.jobs.open()
  live reports = await Server.faults.unrepaired()
  live for_review = @job.summary.for_review
  live is_ended = @job.summary.status is :finished | :withdrawn
  live neighbors = if @is_ended { [] } else { neighbors_of(number, @for_review.period, @open_jobs) }
  var hidden: List<Int> = []

  <title>"Job {number}"</title>
  <main class="flow">
    <header>
      <hgroup>
        <h1>"Job {number}: {job_title(@for_review.valves, @job.for_review_together)}"</h1>
        <p>"{period_text(@for_review.period)} · {@job.summary.technician}"</p>
      </hgroup>
      <StatusBadge status={@job.summary.status}/>
    </header>
    <Notices job={@job}/>
    <div class="beside-map map-last">
      <div class="stack">
        if @job.may_work {
          <a class="button primary big" href="/jobs/{number}/valves">"Go to the valves"</a>
        }
        <Footprint
          valves={@for_review.valves}
          together={@job.for_review_together}
          note={@job.request.note}
        />
        if not @is_ended {
          <OtherCrews
            plan={@for_review}
            needed={@job.summary.needed}
            neighbors={@neighbors}
            hidden={edit @hidden}
          />
        }
        <Approvals job={@job}/>
        <JobButtons job={@job}/>
      </div>
      <NetworkMap
        shut={@job.summary.needed}
        faulty={@reports.map(report => report.valve)}
        footprint={dry_streets(@for_review.valves)}
        others={holds_to_show(@neighbors, @hidden)}
      />
      <History happenings={@job.history} technician_names={@job.technician_names}/>
    </div>
  </main>
}

view Footprint(valves: [Valve], together: [Outage], note: Str) {
  <section class="card stack">
    <h2>"Closing {valve_names(valves)} cuts off"</h2>
    <FootprintSummary dry={dry_streets(valves)} together={together}/>
    if not note.is_blank() { <blockquote>{note}</blockquote> }
  </section>
}
