// Requesting a shutoff, and changing a request.
import calls
import router
import ../../src/faults
import ../../src/jobs
import ../../src/requests
import ./layout { Shell }
import ./planner { Planner }

view RequestScreen(edit draft: Text = "") at "/request" in Shell {
  live refusal = await Server.requests.why_not()
  live open_jobs = await Server.jobs.open()
  live reports = await Server.faults.unrepaired()

  <title>"Request a shutoff"</title>
  <main class="flow">
    <h1>"Request a shutoff"</h1>
    if @refusal is some(reason) {
      <p class="alert warning">{reason}</p>
    } else {
      <Planner
        key={0}
        draft={edit @draft}
        open_jobs={@open_jobs}
        faulty={@reports.map(report => report.valve)}
        on.send={
          number = await Server.requests.submit(value.0, value.1)
          router.replace("/jobs/{number}")  // so that Back doesn't offer to send it again
        }
      />
    }
  </main>
}

view ChangeScreen(number: Int, edit draft: Text = "") at "/jobs/{number}/change" in Shell {
  live job = await Server.jobs.detail(number)
  live open_jobs = await Server.jobs.open()
  live reports = await Server.faults.unrepaired()
  live decision = calls.deciding_on(@job.request)

  <title>"Change job {number}"</title>
  <main class="flow">
    <header>
      <hgroup>
        <h1>"Change job {number}"</h1>
        <p>"Changing the valves or the time sends it back to everyone."</p>
      </hgroup>
      <button on.click={router.push("/jobs/{number}")}>"Cancel"</button>
    </header>
    if @job.objection is some(objection) { <p class="alert warning">"Sent back by {objection}"</p> }
    if @job.may_change {
      <Planner
        key={number}
        draft={edit @draft}
        open_jobs={@open_jobs}
        faulty={@reports.map(report => report.valve)}
        earlier={@job.request}
        on.send={
          await Server.requests.change(@decision.seen, value.0, value.1)
          router.replace("/jobs/{number}")
        }
      />
    } else {
      <p class="alert warning">
        "Only its technician can change a job, and only before the work begins."
      </p>
    }
  </main>
}
