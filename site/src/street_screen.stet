// What a crew reads in the street: one step at a time, in type that's legible in sunlight.
import icons { Icon }
import ../../share/plan { Plan }
import ../../share/step { time_is_over }
import ../../src/fieldwork { Fieldwork }
import ./fresh_reply { fresh_reply }
import ./layout { Layout }
import ./more_time { MoreTime }
import ./server_clock { server_clock }
import ./stay_awake { StayAwake }
import ./street_steps { CurrentStep, NoStepYet }
import ./town_clock { clock, day_and_clock, length_text }
import ./widen_from_street { WidenFromStreet }

view StreetScreen(number: Int) at "/jobs/{number}/valves" in Layout {
  live sent = await Server.fieldwork.for_job(number)
  live time = server_clock(@sent.as_of)
  live work = as_of(@time.now, @sent)
  live reply = fresh_reply(number, @sent)

  task live { await Server.follow_changes() }

  <title>"Valves for job {number}"</title>
  <StayAwake/>
  <div class="in-the-street light">
    <header>
      <a class="button" href="/jobs/{number}"><Icon name={icons.chevron_left}/>"Job {number}"</a>
      if @work.step is not none and @work.permit is some(permit) {
        <Deadline work={@work} permit={permit}/>
      }
    </header>
    if @reply.is_fresh and @work.permit is some(permit) {
      <ol class="valve-strip">
        for valve in permit.valves {
          is_shut = @work.shut.has(valve)
          state = if @work.step == some(:close(valve)) {
            "closing"
          } else if is_shut {
            "shut"
          } else if @work.faulty.has(valve) {
            "faulty"
          } else {
            "open"
          }
          <li class.shut={is_shut} class.faulty={@work.faulty.has(valve)}>
            <strong>{valve.label()}</strong>" {state}"
          </li>
        }
      </ol>
    }
    // The keys drop whatever was half chosen when the job was handed over.
    <main aria-live="polite">
      if not @reply.is_fresh { <NoStepYet turner_warnings={@work.turner_warnings}/> }
      if @reply.was_ever_fresh {
        // Hiding it keeps her place, so she's at the same valve after her phone has been locked.
        <div class="current-step" hidden={not @reply.is_fresh}>
          <CurrentStep key={@work.is_handed_over} number={number} work={@work}/>
        </div>
      }
    </main>
    if @reply.is_fresh {
      <div class="asking" key={@work.is_handed_over}>
        <WidenFromStreet number={number} work={@work}/>
        <MoreTime number={number} work={@work}/>
      </div>
    }
  </div>
}

// Brings what the server sent up to a later time.
fn as_of(now: Moment, sent: Fieldwork) -> Fieldwork {
  var work = Fieldwork { ..sent, as_of: now }
  if work.step is not none and work.permit is some(permit) and permit.period.end <= work.as_of {
    work.hold_up = time_is_over
  }

  work
}

view Deadline(work: Fieldwork, permit: Plan) {
  left = 1m * (permit.period.end - work.as_of).ms().ceil_div(1m.ms())

  <p class="deadline">
    if work.step is some(:finish) {
      <strong>"All valves open"</strong>
    } else if work.as_of < permit.period.start {
      "Starts " <strong>{day_and_clock(permit.period.start)}</strong>
    } else if left > 0s {
      <strong>"Water on by {clock(permit.period.end)}"</strong>" {length_text(left)} left"
    } else {
      <strong class="late">"Time ran out at {clock(permit.period.end)}"</strong>
    }
  </p>
}
