// Once a job's reopening has begun, only the valves that it still has shut count.
import test_tabs { css }
import server/scenarios { wait }
import ../share/town { Valve }
import ./crew {
  Crew, ask, close, hour, mill_lane, plan_for, refusal, reopen, signing, status, tannery_row,
}
import ./fieldwork
import ./jobs
import ./main { play }
import ./overruns
import ./requests
import ./valves

with scenarios

const south_bank_refusal = """
  this would cut off 53 properties that nobody signed for, in Ferry Road, Wharf Street, Willow Drive, Heron Close and Meadow Walk.
  """

// It's 11:05. Tess's job 1 has overrun with one valve shut, and Theo's job 2 is due to start.
fn overrunning(still_shut: Valve, theos: [Valve]) -> Crew {
  crew = Crew()
  close(crew.tess, crew.approved(crew.tess, mill_lane), mill_lane)
  _ = crew.approved(crew.theo, theos, 11, 13)
  reopen(crew.tess, 1, mill_lane.reversed().filter(valve => valve != still_shut))
  wait(2h + 5m)
  crew
}

test "more time isn't refused because of valves that are open again" with test_tabs {
  play(() => {
    crew = overrunning(:v9, tannery_row)
    crew.tess.send(Server.overruns.ask_for_time(1, hour(12)))
    expect crew.tess.send(Server.fieldwork.for_job(1)).extension == some(:waiting(hour(12)))
    crew.sam.send(signing(crew.sam, 1))
    expect status(crew.cora, 1) is :overrun
    crew.cora.send(signing(crew.cora, 1))
    expect status(crew.cora, 1) is :reopening

    close(crew.theo, 2, tannery_row)
    expect crew.cora.open_tab("/").texts(css(".street:not(.wet) .street-name")) == ["Tannery Row"]
  })
}

test "more time is refused because of a valve that's still shut" {
  play(() => {
    crew = overrunning(:v14, tannery_row)
    expect refusal(crew.tess, Server.overruns.ask_for_time(1, hour(12)))
      == "Refused. Together with job 2, {south_bank_refusal}"
    expect status(crew.cora, 2) is :held_up
    expect crew.cora.send(Server.jobs.detail(2)).approvals.all(it => it.signed is not none)
  })
}

test "other crews may use the valves that she has reopened, once her reopening has begun" {
  play(() => {
    crew = Crew()
    close(crew.tess, crew.approved(crew.tess, mill_lane), mill_lane)
    wait(1h)
    wishes: List<List<Valve>> = [[:v14], [:v12, :v14], [:v9]]
    asks = wishes.map(wish => Server.requests.submit(plan_for(wish, 10, 11), ""))
    for call in asks { expect refusal(crew.theo, call).starts_with("Refused.") }

    reopen(crew.tess, 1, [:v14, :v12])
    expect refusal(crew.theo, asks[0]) == "" and refusal(crew.theo, asks[1]) == ""
    expect refusal(crew.theo, asks[2])
      == "Refused. This needs V9 at the same time as job 1, and a valve can have only one crew."
    crew.approve(3)
    close(crew.theo, 3, [:v12, :v14])
  })
}

test "her whole footprint is signed for until her approved end, and again with more time" {
  play(() => {
    crew = overrunning(:v9, [:v12, :v14])
    expect refusal(crew.theo, Server.valves.begin_closing(2, :v12)).ends_with("in Mill Lane.")
    crew.tess.send(Server.overruns.ask_for_time(1, hour(12)))
    expect status(crew.cora, 2) is :held_up
    crew.approve(1)
    close(crew.theo, 2, [:v12])
    wait(1h)
    expect refusal(crew.theo, Server.valves.begin_closing(2, :v14)).ends_with("in Mill Lane.")
  })
}

// V9 borders only Mill Lane and School Lane, but with V12 and V15 shut it feeds the south bank too.
test "more time can't cut off the streets beyond her footprint" {
  play(() => {
    crew = overrunning(:v9, [:v12, :v15])
    expect refusal(crew.tess, Server.overruns.ask_for_time(1, hour(12)))
      == "Refused. Together with job 2, {south_bank_refusal}"
  })
}

test "the same desks sign for more time, however few valves are still shut" {
  play(() => {
    crew = Crew()
    close(crew.tess, crew.approved(crew.tess, [:v14, :v15]), [:v14, :v15])
    reopen(crew.tess, 1, [:v15])
    crew.tess.send(Server.overruns.ask_for_time(1, hour(12)))
    expect crew.tess.send(Server.jobs.detail(1)).summary.waiting_for
      == [:supervisor, :liaison, :fire]
  })
}

test "a reviewer of more time is shown no clash with valves that are open again" with test_tabs {
  play(() => {
    crew = Crew()
    close(crew.tess, crew.approved(crew.tess, mill_lane), mill_lane)
    _ = ask(crew.theo, tannery_row, 11, 13)
    reopen(crew.tess, 1, [:v14, :v12])
    crew.tess.send(Server.overruns.ask_for_time(1, hour(12)))
    for job in [1, 2] {
      sam = crew.sam.open_tab("/jobs/{job}")
      expect sam.count(css(".neighbors li")) == 1 and sam.count(css(".neighbors .alert")) == 0
      expect sam.texts(css(".street:not(.wet) .street-name")) == ["Mill Lane", "Tannery Row"]
      expect sam.is_visible("Approve")
    }
  })
}

test "the planner offers a freed valve, and shades her footprint as signed for" with test_tabs {
  play(() => {
    crew = Crew()
    close(crew.tess, crew.approved(crew.tess, mill_lane), mill_lane)
    reopen(crew.tess, 1, [:v14, :v12])
    tab = crew.theo.open_tab("/request")
    for button in ["Valve V12", "Valve V14"] { tab.click(button) }
    expect tab.texts(css(".valve.held")) == ["V9"] and tab.is_enabled("Send for approval")
    expect tab.texts(css(".street.others .street-name")) == ["Mill Lane"]

    wait(1s)  // Two quick taps on V14 would zoom the diagram.
    for button in ["Valve V14", "Valve V15"] { tab.click(button) }
    expect tab.count(css(".street.unsigned .walls")) == 53 and tab.is_disabled("Send for approval")
  })
}
