// Choosing other valves, on the diagram, for a job that's under way.
import router
import ../../share/plan { longest_shutoff, Period, Plan }
import ../../src/fieldwork { Fieldwork }
import ../../src/jobs
import ../../src/requests { Request }
import ../../src/widenings
import ./layout { Shell }
import ./planner { Planner, UnderWay }
import ./suggestion { suggestion_for, SuggestionText }

view WidenScreen(number: Int, edit draft: Text = "") at "/jobs/{number}/widen" in Shell {
  live work = await Server.fieldwork.for_job(number)
  live open_jobs = await Server.jobs.open()

  <title>"Widen job {number}"</title>
  <main class="flow">
    <header>
      <hgroup>
        <h1>"Widen job {number}"</h1>
        <p>"Everyone has to sign again, and you can close nothing until they have."</p>
      </hgroup>
      <button on.click={router.push("/jobs/{number}/valves")}>"Cancel"</button>
    </header>
    if @work.why_not_widen is some(reason) {
      <p class="alert warning">{reason}</p>
    } else if @work.permit is some(permit) {
      if suggestion_for(@work) is some(suggestion) {
        <section class="card" aria-label="Suggestion">
          <SuggestionText suggestion={suggestion} without_water={@work.without_water}/>
        </section>
      }
      <Planner
        key={number}
        draft={edit @draft}
        open_jobs={@open_jobs}
        faulty={@work.faulty}
        earlier={Request { number, last_asked: first_plan(@work, permit), note: "" }}
        under_way={UnderWay { permit, shut: @work.shut }}
        on.send={
          await Server.widenings.ask(number, value.0.valves, value.0.period.end)
          router.replace("/jobs/{number}/valves")
        }
      />
    }
  </main>
}

// She starts from the widening that's waiting, or else the suggestion, or else what's approved.
fn first_plan(work: Fieldwork, permit: Plan) -> Plan {
  if work.widening is some(:waiting(plan)) { return plan }
  start = permit.period.start
  Plan {
    valves: if suggestion_for(work) is some(:use(valves)) { valves } else { permit.valves },
    period: Period { start, end: work.widening_ends.first() else (start + longest_shutoff) },
  }
}
