// One job: who it cuts off, who has signed, and what has happened so far.
import ../../share/supply { dry_streets }
import ../../share/wording { job_title, valve_names }
import ../../src/jobs { Detail }
import ./approvals { Approvals }
import ./footprint_summary { FootprintSummary }
import ./history { History }
import ./job_buttons { JobButtons }
import ./job_parts { StatusBadge }
import ./layout { Shell }
import ./network_map { NetworkMap }
import ./other_crews { neighbors_of, OtherCrews, valves_of }
import ./town_clock { period_text }

view JobScreen(number: Int) at "/jobs/{number}" in Shell {
  live job = await Server.jobs.detail(number)
  live open_jobs = await Server.jobs.open()
  live plan = @job.summary.request.plan
  live neighbors = neighbors_of(number, @plan.period, @open_jobs)
  var hidden: List<Int> = []

  <title>"Job {number}"</title>
  <main class="flow">
    <header>
      <hgroup>
        <h1>"Job {number}: {job_title(@plan.valves)}"</h1>
        <p>"{period_text(@plan.period)} · {@job.summary.technician}"</p>
      </hgroup>
      <StatusBadge status={@job.summary.status}/>
    </header>
    <Notices job={@job}/>
    <div class="beside-map map-last">
      <div class="stack">
        if @job.may_work {
          <a class="button primary big" href="/jobs/{number}/valves">"Go to the valves"</a>
        }
        <Footprint job={@job}/>
        <OtherCrews plan={@plan} neighbors={@neighbors} hidden={edit @hidden}/>
        <Approvals job={@job}/>
        <JobButtons job={@job}/>
      </div>
      <NetworkMap shut={@plan.valves} others={valves_of(@neighbors, @hidden)}/>
      <History happenings={@job.history}/>
    </div>
  </main>
}

view Notices(job: Detail) {
  if job.summary.clash is some(clash) {
    <p class="alert danger">
      "Refused. {clash.explanation()} It needs other valves or another time."
    </p>
  }
  if job.objection is some(objection) {
    <p class="alert warning">"Sent back by {objection}"</p>
  }
  if job.summary.status is :lapsed {
    <p class="alert warning">
      "The time passed before the work began. It needs a new time, and new signatures."
    </p>
  }
}

view Footprint(job: Detail) {
  request = job.summary.request

  <section class="card stack">
    <h2>"Closing {valve_names(request.plan.valves)} cuts off"</h2>
    <FootprintSummary dry={dry_streets(request.plan.valves)}/>
    if not request.note.is_blank() { <blockquote>{request.note}</blockquote> }
  </section>
}
