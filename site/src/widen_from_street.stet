// Asking for a widening from the street, and hearing what has come of it.
import widgets/dialog
import ../../share/wording { valve_names }
import ../../src/fieldwork { Fieldwork }
import ../../src/widenings
import ./suggestion { suggestion_for, SuggestionText }
import ./town_clock { clock }

pub view WidenFromStreet(number: Int, work: Fieldwork) {
  live is_waiting = work.widening is some(:waiting(_) | :refused(_))
  var is_choosing = false

  if work.why_not_widen is not none { return }
  match work.widening {
    some(:waiting(plan)) => <p class="extension">
      "Asked to widen to {valve_names(plan.valves)}, until {clock(plan.period.end)}. Not approved yet."
    </p>
    some(:refused(reason)) => <p class="extension">"Widening refused: {reason}"</p>
    some(:sent_back(reason)) => <p class="extension">"Widening sent back: {reason}"</p>
    none => {}
  }
  if @is_waiting or suggestion_for(work) is not none {
    <button on.click={@is_choosing = true}>
      {if @is_waiting { "Change the widening" } else { "Widen the job" }}
    </button>
  } else {
    <a class="button" href="/jobs/{number}/widen">"Widen the job"</a>
  }
  if @is_choosing {
    <WidenSheet
      number={number}
      work={work}
      is_waiting={@is_waiting}
      on.close={@is_choosing = false}
    />
  }
}

view WidenSheet(number: Int, work: Fieldwork, is_waiting: Bool, on.close) {
  live suggestion = suggestion_for(work)

  <dialog.Sheet side={:bottom} aria-label="Widen the job" on.close={on.close()}>
    <div class="street-sheet">
      if @suggestion is some(found) {
        <SuggestionText suggestion={found} without_water={work.without_water}/>
      }
      if @suggestion is some(:use(valves)) {
        <div class="ends">
          for until in work.widening_ends key until.ms() {
            <button
              class="confirm-step several"
              on.click={
                await Server.widenings.ask(number, valves, until)
                await on.close()
              }
            >
              "Ask until {clock(until)}"
            </button>
          }
        </div>
      }
      if @suggestion is not some(:none_would_do) {
        <a class="button" href="/jobs/{number}/widen">"Choose on the diagram"</a>
      }
      if is_waiting {
        <button
          on.click={
            await Server.widenings.take_back(number)
            await on.close()
          }
        >
          "Take the widening back"
        </button>
      }
      <button autofocus on.click={on.close()}>"Cancel"</button>
    </div>
  </dialog.Sheet>
}
