// Requesting a shutoff.
import router
import ../../src/jobs
import ../../src/requests
import ./layout { Shell }
import ./planner { Planner }

view RequestScreen() at "/request" in Shell {
  live refusal = await Server.requests.why_not()
  live open_jobs = await Server.jobs.open()

  <title>"Request a shutoff"</title>
  <main class="flow">
    <h1>"Request a shutoff"</h1>
    if @refusal is some(reason) {
      <p class="alert warning">{reason}</p>
    } else {
      <Planner
        open_jobs={@open_jobs}
        on.send={
          number = await Server.requests.submit(value.0, value.1)
          router.push("/jobs/{number}")
        }
      />
    }
  </main>
}
