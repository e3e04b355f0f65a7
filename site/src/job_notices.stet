// What needs attention about a job, at the top of its screen.
import ../../share/supply { dry_streets }
import ../../share/wording {
  fault_hold_up, fault_refusal, still_dry_news, street_names, valve_names,
}
import ../../src/jobs { Detail, Summary }
import ./town_clock { day_and_clock }

pub view Notices(job: Detail) {
  live summary = job.summary
  live due = day_and_clock(@summary.standing.period.end)

  match @summary.status {
    :finished | :withdrawn => return
    :overrun => <p class="alert danger">
      "The water was due back on {@due}. Still shut: {valve_names(@summary.shut)}."
    </p>
    :lapsed => <p class="alert warning">
      "The time passed before the work began. It needs a new time, and new signatures."
    </p>
    else => if not @summary.shut.is_empty() {
      <p class="alert">"Shut now: {valve_names(@summary.shut)}."</p>
    }
  }
  if not @summary.still_dry.is_empty() {
    <p class="alert warning">{still_dry_news(@summary.still_dry)}</p>
  }
  if not @summary.held_up_by.is_empty() {
    <p class="alert warning">{fault_hold_up(@summary.held_up_by)}</p>
  }
  if @summary.is_in_review and @summary.purpose is :widening {
    <WideningNotice job={@summary}/>
  } else if @summary.is_in_review and @summary.purpose is :more_time {
    until = day_and_clock(@summary.for_review.period.end)
    <p class="alert primary">
      "{@summary.technician} asks for more time, until {until}. Everyone has to sign again."
    </p>
  }
  if not @summary.refused_for.is_empty() {
    <p class="alert danger">"Refused. {fault_refusal(@summary.refused_for)}"</p>
  }
  if @summary.clash is some(clash) {
    if not @summary.is_in_review {
      <p class="alert warning">
        "This has to wait for another crew to reopen. {clash.explanation()}"
      </p>
    } else {
      <p class="alert danger">"Refused. {clash.explanation()}"</p>
    }
  }
  if job.objection is some(objection) {
    verb = match @summary.purpose {
      :shutoff => "Sent back"
      :more_time => "More time was declined"
      :widening => "The widening was sent back"
    }
    <p class="alert warning">"{verb} by {objection}"</p>
  }
}

view WideningNotice(job: Summary) {
  (approved, wanted) = (job.standing.valves, job.for_review.valves)
  added = wanted.filter(valve => not approved.has(valve))
  dropped = approved.filter(valve => not wanted.has(valve))
  streets = dry_streets(wanted).filter(street => not dry_streets(approved).has(street))
  until = day_and_clock(job.for_review.period.end)

  <div class="alert primary">
    <div class="widening">
      <span>
        "{job.technician} asks to widen this job, until {until}. Everyone has to sign again."
      </span>
      <strong>"New valves: {if added.is_empty() { "none" } else { valve_names(added) }}"</strong>
      <strong>
        "New streets: {if streets.is_empty() { "none" } else { street_names(streets) }}"
      </strong>
      if not dropped.is_empty() { <span>"No longer needed: {valve_names(dropped)}"</span> }
    </div>
  </div>
}
