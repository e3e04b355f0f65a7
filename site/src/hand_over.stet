// Handing a job to another technician, with buttons that are big enough for gloves.
import calls
import icons { Icon }
import widgets/dialog
import ../../src/handovers { Charge, Technician }

pub view HandOver(charge: Charge) {
  var is_choosing = false

  <button class="big" on.click={@is_choosing = true}>"Hand over"</button>
  if @is_choosing {
    <HandOverDialog charge={charge} on.close={@is_choosing = false}/>
  }
}

view HandOverDialog(charge: Charge, on.close) {
  live technicians = Server.handovers.technicians()
  live others = @technicians?.filter(technician => technician.id != charge.technician_id)
  live decision = calls.deciding_on(charge)
  var chosen_id = ""
  live chosen = @others?.first_where(technician => technician.id == @chosen_id)

  <dialog.Dialog aria-label="Hand this job over" on.close={on.close()}>
    <form
      on.submit={
        await Server.handovers.hand_over(@decision.seen, @chosen_id)
        on.close()
      }
    >
      <h2>"Who takes over job {charge.number}?"</h2>
      if @others is some(others) {
        if others.is_empty() { <p>"There's no other technician to hand it to."</p> }
        <div class="technicians">
          for technician in others {
            is_chosen = technician.id == @chosen_id
            <button
              type="button"
              class="big"
              aria-pressed={is_chosen}
              on.click={@chosen_id = technician.id}
            >
              if is_chosen { <Icon name={icons.check}/> }
              {technician.name}
            </button>
          }
        </div>
      }
      <button class="primary big" disabled={@chosen is none}>
        {if @chosen is some(chosen) { "Hand it to {chosen.name}" } else { "Choose a name" }}
      </button>
      <button type="button" class="big" autofocus on.click={on.close()}>"Cancel"</button>
    </form>
  </dialog.Dialog>
}
