// Asking for more time from the street.
import widgets/dialog
import ../../src/fieldwork { Fieldwork }
import ../../src/overruns
import ./town_clock { clock }

pub view MoreTime(number: Int, work: Fieldwork) {
  var is_choosing = false

  if work.later_ends.is_empty() { return }
  match work.extension {
    some(:waiting(until)) => <p class="extension">
      "Asked for until {clock(until)}. Not approved yet."
    </p>
    some(:declined(reason)) => <p class="extension">"No more time: {reason}"</p>
    none => {}
  }
  <button on.click={@is_choosing = true}>"Ask for more time"</button>
  if @is_choosing {
    <dialog.Sheet side={:bottom} aria-label="More time" on.close={@is_choosing = false}>
      <div class="street-sheet">
        <h2>"How long do you need?"</h2>
        if work.widening is some(:waiting(_) | :refused(_)) {
          <p>"This moves your widening's end."</p>
        }
        <p>"Everyone has to sign again."</p>
        for until in work.later_ends key until.ms() {
          <button
            class="confirm-step several"
            on.click={
              await Server.overruns.ask_for_time(number, until)
              @is_choosing = false
            }
          >
            "Until {clock(until)}"
          </button>
        }
        <button autofocus on.click={@is_choosing = false}>"Cancel"</button>
      </div>
    </dialog.Sheet>
  }
}
