// All that has happened to a job, newest first.
import ../../share/event { Event }
import ../../share/plan { Plan }
import ../../share/wording { valve_names }
import ../../src/jobs { Happening }
import ./town_clock { day_and_clock, period_text }

pub view History(happenings: List<Happening>, technician_names: Map<Text, Text>) {
  <section class="card stack">
    <h2>"History"</h2>
    <ol class="history">
      for i, happening in happenings.reversed() key i {
        <li>
          <time>{day_and_clock(happening.stamp.at)}</time>
          <span>"{happening.stamp.name} {describe(happening.event, technician_names)}"</span>
        </li>
      }
    </ol>
  </section>
}

fn describe(event: Event, names: Map<Text, Text>) -> Text {
  match event {
    :requested(plan, note) => with_note("asked to close {plan_text(plan)}", note)
    :changed(plan, note) => with_note("asked again, for {plan_text(plan)}", note)
    :noted(note) => with_note("changed the note", note)
    :withdrawn(note) => with_note("withdrew the job", note)
    :began_closing(valve) => "began closing {valve.label()}"
    :closed(valve) => "confirmed {valve.label()} shut"
    :reported_faulty(valve) =>
      "reported that {valve.label()} won't shut, and confirmed it fully open"
    :asked_for_time(until) => "asked for more time, until {day_and_clock(until)}"
    :asked_to_widen(plan) => "asked to widen the job, to {plan_text(plan)}"
    :took_back_widening => "took the widening back"
    :handed_over(from_id, to_id) => "handed the job over from {names[from_id]} to {names[to_id]}"
    :began_reopening => "called for the valves to be reopened"
    :reopened(valve) => "confirmed {valve.label()} open"
    :seen_open(valve, witness) => "recorded {valve.label()} open, as seen by {witness}"
    :finished(finding) => with_note("finished the job", finding.label)
    :signed(:control) => "gave the control room's approval"
    :signed(desk) => "signed as {desk.title.lower_ascii()}"
    :sent_back(_, reason) => with_note("sent it back", reason)
  }
}

fn plan_text(plan: Plan) -> Text { "{valve_names(plan.valves)} on {period_text(plan.period)}" }

pub fn with_note(text: Str, note: Str) -> Text {
  if note.is_blank() { text } else { "{text}: “{note}”" }
}
