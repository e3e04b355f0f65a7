// What needs attention about a job, at the top of its screen.
import ../../share/wording { fault_hold_up, fault_refusal, valve_names }
import ../../src/jobs { Detail }
import ./town_clock { day_and_clock }

pub view Notices(job: Detail) {
  live summary = job.summary
  live due = day_and_clock(@summary.plan.period.end)
  live is_at_work = not @summary.shut.is_empty()

  match @summary.status {
    :finished | :withdrawn => return
    :overrun => <p class="alert danger">
      "The water was due back on {@due}. Still shut: {valve_names(@summary.shut)}."
    </p>
    :lapsed => <p class="alert warning">
      "The time passed before the work began. It needs a new time, and new signatures."
    </p>
    else => if @is_at_work {
      <p class="alert">"Shut now: {valve_names(@summary.shut)}."</p>
    }
  }
  if not @summary.held_up_by.is_empty() {
    <p class="alert warning">{fault_hold_up(@summary.held_up_by)}</p>
  }
  if @summary.is_in_review and @summary.request.plan != @summary.plan {
    until = day_and_clock(@summary.request.plan.period.end)
    <p class="alert primary">
      "{@summary.technician} asks for more time, until {until}. Everyone has to sign again."
    </p>
  }
  if not @summary.refused_for.is_empty() {
    <p class="alert danger">"Refused. {fault_refusal(@summary.refused_for)}"</p>
  }
  if @summary.clash is some(clash) {
    if not @summary.is_in_review {
      <p class="alert warning">
        "This has to wait for another crew to reopen. {clash.explanation()}"
      </p>
    } else {
      <p class="alert danger">"Refused. {clash.explanation()}"</p>
    }
  }
  if job.objection is some(objection) {
    verb = if @summary.status is :sent_back { "Sent back" } else { "More time was declined" }
    <p class="alert warning">"{verb} by {objection}"</p>
  }
}
