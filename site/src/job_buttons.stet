// What a job's technician and the control room can do to it.
import calls
import widgets/dialog
import ../../src/jobs { Detail }
import ../../src/requests { Request }
import ./hand_over { HandOver }

pub view JobButtons(job: Detail) {
  live number = job.summary.number
  var is_withdrawing = false

  if job.may_change or job.may_withdraw {
    <div class="pair">
      if job.may_change {
        <a class="button big" href="/jobs/{@number}/change">"Change"</a>
      }
      if job.may_withdraw {
        <button class="big" on.click={@is_withdrawing = true}>"Withdraw"</button>
      }
    </div>
  }
  if job.may_hand_over { <HandOver charge={job.charge}/> }
  if @is_withdrawing {
    <WithdrawDialog request={job.request} on.close={@is_withdrawing = false}/>
  }
}

view WithdrawDialog(request: Request, on.close) {
  live decision = calls.deciding_on(request)

  <dialog.Dialog aria-label="Withdraw this job" on.close={on.close()}>
    <form
      on.submit={
        await Server.requests.withdraw(@decision.seen, form)
        on.close()
      }
    >
      <h2>"Withdraw job {request.number}?"</h2>
      <p>"That ends it, and frees its valves for other crews."</p>
      <label>"Why? (optional)" <textarea name="note"></textarea></label>
      <div class="pair">
        <button type="button" class="big" autofocus on.click={on.close()}>"Keep it"</button>
        <button class="danger big">"Withdraw it"</button>
      </div>
    </form>
  </dialog.Dialog>
}
