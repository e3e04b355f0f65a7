// Where a technician taps valves, picks a time, and sees who would go dry.
import ../../share/clashes { clash_for }
import ../../share/footprint { desks_for }
import ../../share/outages { cut_off_together }
import ../../share/plan { Note, Period, Plan, Valves }
import ../../share/supply { dry_streets }
import ../../share/town { Street, Valve }
import ../../share/widening { widening_refusal }
import ../../share/wording { fault_refusal, properties }
import ../../src/jobs { Summary }
import ../../src/requests { Request }
import ./footprint_summary { FootprintSummary }
import ./network_map { NetworkMap }
import ./other_crews { holds_to_show, neighbors_of, OtherCrews }
import ./sketch { Sketch }
import ./time_picker { EndPicker, TimePicker }
import ./town_clock { last_quarter_hour, period_text }

// Why what's chosen can't be sent, in brief and in full.
data Problem { title: Text, text: Text }

pub data UnderWay { permit: Plan, shut: List<Valve> }

// `earlier` is the request that's being changed, if there is one, and `under_way` makes that a
// widening. `draft` is an encoded Sketch, and is blank until something is chosen.
pub view Planner(
  open_jobs: List<Summary>,
  faulty: List<Valve>,
  earlier: Request? = none,
  under_way: UnderWay? = none,
  edit draft: Text,
  on.send: (Plan, Note),
) {
  var untouched = first_sketch(earlier, Clock.now())
  var hidden: List<Int> = []

  live sketch = Sketch.decode(@draft) else @untouched
  live valves = @sketch.valves
  live period = @sketch.period
  live plan = Valves.of(@valves).map(chosen => Plan { valves: chosen, period: @period })
  live dry = dry_streets(@valves)
  live neighbors = neighbors_of(earlier?.number, @period, open_jobs)
  live holds = @neighbors.filter_map(neighbor => neighbor.job.hold)
  live clash = if @plan is some(plan) {
    clash_for(plan, @valves, @holds, @period.start)
  } else {
    none
  }

  live together = @plan.map(plan => cut_off_together(plan, @valves, @holds, @period.start)) else []
  live chosen_faulty = @valves.filter(valve => faulty.has(valve))
  live problem = if not @chosen_faulty.is_empty() {
    some(Problem { title: "Has a faulty valve", text: fault_refusal(@chosen_faulty) })
  } else if under_way is some(job)
      and widening_refusal(job.permit.valves, job.shut, @valves) is some(text) {
    some(Problem { title: "Not a widening yet", text })
  } else {
    @clash.map(clash => Problem {
      title: "Clashes with other work",
      text: "{clash.explanation()} Choose other valves or another time.",
    })
  }

  fn choose(valves: List<Valve>) { @draft = Sketch { ..@sketch, valves }.encoded() }
  fn move_to(period: Period) { @draft = Sketch { ..@sketch, period }.encoded() }

  fn toggle(valve: Valve) {
    choose(
      if @valves.has(valve) { @valves.filter(other => other != valve) } else { @valves + [valve] }
    )
  }

  fn send(note: Note) { await on.send((@plan else return, note)) }

  <div class="beside-map">
    <div class="map-column">
      <Selection
        valves={@valves}
        dry={@dry + @together.map(outage => outage.street)}
        problem={@problem}
        on.clear={choose([])}
      />
      <NetworkMap
        shut={@valves}
        faulty={faulty}
        others={holds_to_show(@neighbors, @hidden)}
        is_tappable={true}
        on.tap={toggle(value)}
      />
    </div>
    <div class="stack">
      if not @valves.is_empty() {
        <section class="card stack" aria-label="Who loses supply">
          <h2>"Who loses supply"</h2>
          <FootprintSummary dry={@dry} together={@together}/>
          <h2>"Who has to sign"</h2>
          <ol class="desks">
            for desk in desks_for(@valves) { <li class="badge">{desk.title}</li> }
          </ol>
        </section>
      }
      <section class="card stack" aria-label="When">
        <hgroup><h2>"When"</h2><p class="period">{period_text(@period)}</p></hgroup>
        if under_way is some(job) {
          <EndPicker approved={job.permit.period} end={@period.end} on.pick={move_to(value)}/>
        } else {
          <TimePicker period={@period} on.pick={move_to(value)}/>
        }
      </section>
      // This comes after the time's buttons, so that they don't move as it comes and goes.
      if @problem is some(problem) { <p class="alert danger">{problem.text}</p> }
      <OtherCrews plan={@plan} needed={@valves} neighbors={@neighbors} hidden={edit @hidden}/>
      is_unfit = @plan is none or @problem is not none
      if under_way is not none {
        <button class="primary big" disabled={is_unfit} on.click={await send("")}>
          "Send for approval"
        </button>
      } else {
        // allow(unchecked-edit): A change is sent with the request as it was seen, including its note.
        <form on.submit={await send(form)}>
          <label>
            "Note for the reviewers (optional)"
            <textarea name="note" value={earlier?.note else ""}></textarea>
          </label>
          <button class="primary big" disabled={is_unfit}>"Send for approval"</button>
        </form>
      }
    </div>
  </div>
}

fn first_sketch(earlier: Request?, now: Moment) -> Sketch {
  if earlier is some(request) {
    return Sketch { valves: request.last_asked.valves, period: request.last_asked.period }
  }

  start = last_quarter_hour(now)
  Sketch { valves: [], period: Period { start, end: start + 2h } }
}

// This keeps one height, so that the diagram below it doesn't move under a finger.
view Selection(valves: [Valve], dry: [Street], problem: Problem?, on.clear) {
  <div class="selection">
    <p role="status">
      if valves.is_empty() {
        <strong>"Tap the valves to close"</strong>
        <small class="detail">"In the order that you'll close them"</small>
      } else {
        if problem is some(found) {
          <strong class="danger">{found.title}</strong>
        } else {
          <strong>"{properties(dry)} would go dry"</strong>
        }
        <small class="detail">{valves.map(valve => valve.label()).join(" → ")}</small>
      }
    </p>
    <button disabled={valves.is_empty()} on.click={on.clear()}>"Clear"</button>
  </div>
}
