// Each step of the work in the street has one instruction, and one big button.
import router
import ../../share/outages { Outage }
import ../../share/step { Finding }
import ../../share/town { Valve }
import ../../share/wording { handover_news, listed, properties, still_dry_news, turner_warning }
import ../../src/faults
import ../../src/fieldwork { Fieldwork }
import ../../src/valves

pub view CurrentStep(number: Int, work: Fieldwork) {
  var is_stopping = false

  if @is_stopping and work.step is some(:go_to(_) | :close(_) | :listen) {
    <StopStep number={number} is_all_open={work.shut.is_empty()} on.cancel={@is_stopping = false}/>
    return
  }
  <TurnerWarnings valves={work.turner_warnings}/>
  match work.step {
    some(:go_to(valve)) => {
      <GoToStep key={valve} number={number} valve={valve} work={work}/>
      if not work.shut.is_empty() {
        <button on.click={@is_stopping = true}>"Stop and reopen"</button>
      } else if work.is_under_way {
        <StillDry outages={work.still_dry}/>
        <button on.click={@is_stopping = true}>"Finish the job"</button>
      }
    }
    some(:close(valve)) => <CloseStep
      key={valve}
      number={number}
      valve={valve}
      work={work}
      on.stop={@is_stopping = true}
    />
    some(:listen) => {
      <Message title="All valves are shut" text="{properties(work.without_water)} without water"/>
      <BigButton on.press={@is_stopping = true}>"Start reopening"</BigButton>
    }
    some(:reopen) => <ReopenStep key={work.shut.size} number={number} work={work}/>
    some(:finish) => <FinishStep number={number} still_dry={work.still_dry}/>
    none if work.is_handed_over => <div class="step">
      <h1>"{handover_news(number, work.technician)}."</h1>
    </div>
    none => if work.turner_warnings.is_empty() {
      <Message title="Leave the valves as they are" text={work.hold_up else ""}/>
    }
  }
}

pub view NoStepYet(turner_warnings: [Valve]) {
  <TurnerWarnings valves={turner_warnings}/>
  <Message
    title="Waiting for the server"
    text="This job may have changed. Turn no valve yet, and check your signal."
  />
}

view TurnerWarnings(valves: [Valve]) {
  for valve in valves { <h1 class="turner-warning">{turner_warning(valve)}</h1> }
}

view GoToStep(number: Int, valve: Valve, work: Fieldwork) {
  if work.hold_up is some(reason) {
    <Message title="Leave {valve.label()} as it is" text={reason}/>
    return
  }
  <Instruction verb="Go to" valve={valve} detail="Don't turn it yet"/>
  <BigButton on.press={await Server.valves.begin_closing(number, valve)}>
    "I'm at {valve.label()}"
  </BigButton>
}

view CloseStep(number: Int, valve: Valve, work: Fieldwork, on.stop) {
  var is_reporting = false

  if @is_reporting {
    <ReportStep
      number={number}
      valve={valve}
      other_turners={work.other_turners[valve]}
      on.cancel={@is_reporting = false}
    />
    return
  }
  if work.hold_up is some(reason) {
    <Message
      title="Don't start on {valve.label()}"
      text={if work.may_close { "{reason} If it's already shut, confirm that." } else { reason }}
    />
  } else {
    <Instruction verb="Close" valve={valve} detail="{valve.turns} turns clockwise, slowly"/>
  }
  if work.may_close {
    <BigButton on.press={await Server.valves.confirm_closed(number, valve)}>
      "{valve.label()} is shut"
    </BigButton>
  }
  <div class="pair">
    // A report says that the valve is open, so it has to come from the crew.
    if not work.needs_a_witness {
      <button on.click={@is_reporting = true}>"{valve.label()} won't shut"</button>
    }
    <button on.click={on.stop()}>"Stop and reopen"</button>
  </div>
}

view ReportStep(number: Int, valve: Valve, other_turners: [Text], on.cancel) {
  <div class="step">
    <h1>"Open " <strong>{valve.label()}</strong></h1>
    <p><b>"Wind it fully open, slowly"</b></p>
    <p>"It will then be marked faulty"</p>
  </div>
  <OtherTurners valve={valve} names={other_turners}/>
  <BigButton on.press={await Server.faults.report(number, valve)}>
    "{valve.label()} is fully open"
  </BigButton>
  <button on.click={on.cancel()}>"Go back"</button>
}

view StopStep(number: Int, is_all_open: Bool, on.cancel) {
  <Message
    title={if is_all_open { "Finish the job?" } else { "Put the water back on?" }}
    text="This job can't close a valve again after that."
  />
  <BigButton on.press={await Server.valves.begin_reopening(number)}>
    {if is_all_open { "Yes, finish" } else { "Yes, reopen" }}
  </BigButton>
  <button on.click={on.cancel()}>"Not yet"</button>
}

// The last valve to be closed is the first to be reopened, unless it's skipped.
view ReopenStep(number: Int, work: Fieldwork) {
  var skipped = 0

  shut = work.shut

  if shut.is_empty() { return }

  valve = shut.reversed()[@skipped % shut.size]

  <Instruction verb="Open" valve={valve} detail="{valve.turns} turns anticlockwise, slowly"/>
  if work.needs_a_witness {
    <WitnessForm
      key={valve}
      number={number}
      valve={valve}
      other_turners={work.other_turners[valve]}
    />
  } else {
    <OtherTurners valve={valve} names={work.other_turners[valve]}/>
    <BigButton key={valve} on.press={await Server.valves.confirm_open(number, valve)}>
      "{valve.label()} is open"
    </BigButton>
  }
  if shut.size > 1 {
    <button on.click={@skipped += 1}>"Do another valve first"</button>
  }
}

view OtherTurners(valve: Valve, names: [Text]) {
  if names.is_empty() { return }

  verb = if names.size == 1 { "was" } else { "were" }

  <p class="caution">
    "{listed(names)} {verb} sent to close {valve.label()}, and may not know to stop."
  </p>
}

// Nothing is kept on the device, so that what was said of one valve can't be put back for another.
view WitnessForm(number: Int, valve: Valve, other_turners: [Text]) {
  <form
    class="witness"
    data-never-store=""
    on.submit={await Server.valves.confirm_seen_open(number, valve, form)}
  >
    // The key clears the tick if a handover changes whom it's about.
    <label key={listed(other_turners)}>
      <input name="was_told_to_stop" type="checkbox"/>
      "{listed(other_turners)} {if other_turners.size == 1 { "has" } else { "have" }} been told to stop"
    </label>
    <label>"Who saw {valve.label()} open?" <input name="witness" autocomplete="off"/></label>
    <button class="confirm-step several">"Record {valve.label()} open"</button>
  </form>
}

view StillDry(outages: [Outage]) {
  if not outages.is_empty() { <p class="caution">{still_dry_news(outages)}</p> }
}

view FinishStep(number: Int, still_dry: [Outage]) {
  <div class="step">
    <h1>
      {if still_dry.is_empty() { "The water is back on" } else { "Your valves are open" }}
    </h1>
    <StillDry outages={still_dry}/>
    <p>"What did you find?"</p>
  </div>
  for finding in Finding.all {
    <BigButton
      is_one_of_several={true}
      on.press={
        await Server.valves.finish(number, finding)
        router.push("/jobs/{number}")
      }
    >
      {finding.label}
    </BigButton>
  }
}

view Instruction(verb: Str, valve: Valve, detail: Str) {
  <div class="step">
    <h1>"{verb} " <strong>{valve.label()}</strong></h1>
    <p><b>{detail}</b></p>
    <p>{valve.cover} <small>"{valve.one_side.title} / {valve.other_side.title}"</small></p>
  </div>
}

view Message(title: Str, text: Str) { <div class="step"><h1>{title}</h1><p>{text}</p></div> }

// It can't be pressed for a second after it appears, so a glove that taps twice can't confirm a
// step that nobody has read.
view BigButton(children: view(), is_one_of_several: Bool = false, on.press) {
  var is_ready = false

  task get_ready {
    await sleep(1s)
    @is_ready = true
  }

  <button
    class="confirm-step"
    class.several={is_one_of_several}
    disabled={not @is_ready}
    on.click={await on.press()}
  >
    children()
  </button>
}
