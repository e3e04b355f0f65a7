// What a crew reads in the street: one step at a time, in type that's legible in sunlight.
import icons { Icon }
import ../../share/plan { Plan }
import ../../src/valves { Fieldwork }
import ./layout { Layout }
import ./more_time { MoreTime }
import ./stay_awake { StayAwake }
import ./street_steps { CurrentStep }
import ./town_clock { clock, day_and_clock, length_text }

view StreetScreen(number: Int) at "/jobs/{number}/valves" in Layout {
  live work = await Server.valves.fieldwork(number)

  task live { await Server.follow_changes() }

  <title>"Valves for job {number}"</title>
  <StayAwake/>
  <div class="in-the-street light">
    <header>
      <a class="button" href="/jobs/{number}"><Icon name={icons.chevron_left}/>"Job {number}"</a>
      if @work.step is not none and @work.permit is some(permit) {
        <Deadline work={@work} permit={permit}/>
      }
    </header>
    if @work.permit is some(permit) {
      <ol class="valve-strip">
        for valve in permit.valves {
          is_shut = @work.shut.has(valve)
          state = if @work.step == some(:close(valve)) {
            "closing"
          } else if is_shut {
            "shut"
          } else {
            "open"
          }
          <li class.shut={is_shut}><strong>{valve.label()}</strong>" {state}"</li>
        }
      </ol>
    }
    <main aria-live="polite"><CurrentStep number={number} work={@work}/></main>
    <MoreTime number={number} work={@work}/>
  </div>
}

view Deadline(work: Fieldwork, permit: Plan) {
  left = 1m * work.minutes_left

  <p class="deadline">
    if work.step is some(:finish) {
      <strong>"All valves open"</strong>
    } else if left > permit.period.length() {
      "Starts " <strong>{day_and_clock(permit.period.start)}</strong>
    } else if left > 0s {
      <strong>"Water on by {clock(permit.period.end)}"</strong>" {length_text(left)} left"
    } else {
      <strong class="late">"Time ran out at {clock(permit.period.end)}"</strong>
    }
  </p>
}
