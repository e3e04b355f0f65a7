// Who has signed a request, and the buttons for whoever is reviewing it.
import calls
import icons { Icon }
import widgets/dialog
import ../../src/jobs { Approval, Detail }
import ../../src/requests { Request }
import ../../src/reviews
import ./town_clock { day_and_clock }

pub view Approvals(job: Detail) {
  live decision = calls.deciding_on(job.request)
  var is_objecting = false

  <section class="card stack">
    <h2>"Approvals"</h2>
    <ol class="approvals">
      for approval in job.approvals { <ApprovalRow approval={approval}/> }
    </ol>
    if job.may_send_back {
      <div class="pair">
        if job.summary.may_sign {
          <button class="primary big" on.click={await Server.reviews.sign(@decision.seen)}>
            "Approve"
          </button>
        }
        <button class="big" on.click={@is_objecting = true}>"Send back"</button>
      </div>
    }
    <small class="muted">"A signature covers only these valves and this time."</small>
  </section>
  if @is_objecting {
    <SendBackDialog request={job.request} on.close={@is_objecting = false}/>
  }
}

view ApprovalRow(approval: Approval) {
  <li class.signed={approval.signed is not none}>
    <span class="tick">
      if approval.signed is not none { <Icon name={icons.check}/> }
    </span>
    <div>
      <strong>{approval.desk.title}</strong>
      <small class="detail">
        match approval.signed {
          some(stamp) => "Signed by {stamp.name}, {day_and_clock(stamp.at)}"
          none if approval.desk is :control => "Signs last"
          none => "Not signed"
        }
      </small>
    </div>
  </li>
}

view SendBackDialog(request: Request, on.close) {
  live decision = calls.deciding_on(request)

  <dialog.Dialog aria-label="Send this request back" on.close={on.close()}>
    <form
      on.submit={
        await Server.reviews.send_back(@decision.seen, form)
        on.close()
      }
    >
      <h2>"Send job {request.number} back"</h2>
      <label>"What has to change?" <textarea name="reason" required autofocus></textarea></label>
      <footer>
        <button type="button" on.click={on.close()}>"Cancel"</button>
        <button class="primary">"Send it back"</button>
      </footer>
    </form>
  </dialog.Dialog>
}
