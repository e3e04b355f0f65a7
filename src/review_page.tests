import test_tabs { css }
import server/scenarios { becomes_true, wait }
import ./account { joined }
import ./crew { ask, close, Crew, mill_lane, plan_for, reopen, school_lane, seen_by, tannery_row }
import ./main { play }
import ./requests
import ./reviews
import ./valves

test "a request goes from the street to approval, and each screen follows"
    with scenarios, test_tabs {
  play(() => {
    crew = Crew()
    tess = crew.tess.open_tab("/request")
    tess.click("Valve V17")
    tess.type("Note for the reviewers (optional)", "Loud at the stop tap.")
    tess.click("Send for approval")
    expect tess.is_visible("Job 1: Willow Drive and Heron Close") and not tess.is_visible("Approve")

    (sam, cora) = (crew.sam.open_tab("/jobs/1"), crew.cora.open_tab("/jobs/1"))
    expect sam.is_visible("Mon 1 Mar, 09:00 to 11:00 · Tess")
      and sam.is_visible("Loud at the stop tap.")
    expect sam.texts(css(".tally li")) == ["15 homes"]
      and sam.count(css(".street.dry .walls")) == 15
    expect cora.texts(css(".approvals small")) == ["Not signed", "Signs last"]
    expect not cora.is_visible("Approve")
    sam.click("Approve")
    wait(5s)
    cora.click("Approve")

    expect becomes_true(5s, () => tess.is_visible("Approved"))
    expect tess.texts(css(".approvals small"))
      == ["Signed by Sam, Mon 1 Mar, 09:00", "Signed by Cora, Mon 1 Mar, 09:00"]
    expect tess.texts(css(".history span")) == [
      "Cora gave the control room's approval",
      "Sam signed as supervisor",
      "Tess asked to close V17 on Mon 1 Mar, 09:00 to 11:00: “Loud at the stop tap.”",
    ]
  })
}

test "a reviewer sends a request back, and has to say why" with scenarios, test_tabs {
  play(() => {
    crew = Crew()
    lia = crew.lia.open_tab("/jobs/{ask(crew.tess, school_lane)}")
    lia.click("Send back")
    lia.type("What has to change?", " ")
    lia.click("Send it back")
    expect lia.is_visible("Give a reason, in up to 500 characters.")
    lia.type("What has to change?", "After 16:00, please.")
    lia.click("Send it back")
    expect crew.tess.open_tab("/jobs/1")
      .is_visible("Sent back by Lia (Customer liaison): After 16:00, please.")
  })
}

test "a newcomer is told to ask for a role, and a wrong number is explained"
    with scenarios, test_tabs {
  play(() => {
    crew = Crew()
    _ = ask(crew.tess, mill_lane)
    expect joined("mal")
      .open_tab("/jobs/1")
      .is_visible("You've joined. Now ask your admin to give you a role.")
    expect crew.sam.open_tab("/jobs/2").is_visible("There's no job with that number.")
  })
}

test "a reviewer sees what two requests would cut off together" with scenarios, test_tabs {
  play(() => {
    crew = Crew()
    (job, other) = (ask(crew.tess, mill_lane), ask(crew.theo, tannery_row, 10, 12))
    _ = ask(crew.theo, [:v19], 11, 12)
    crew.sam.send(Server.reviews.send_back(seen_by(crew.sam, ask(crew.theo, [:v18])), "No."))
    sam = crew.sam.open_tab("/jobs/{job}")
    expect sam.texts(css(".neighbors a")) == ["Job 2: Tannery Row"]
    expect sam.has_text(css(".neighbors .alert"), "this would cut off 53 properties")
    expect sam.texts(css(".street.others .street-name")) == ["Tannery Row"]
    expect sam.texts(css(".street.unsigned .street-name"))
      == ["Ferry Road", "Wharf Street", "Willow Drive", "Heron Close", "Meadow Walk"]
    sam.click("Show job 2 on the diagram")
    expect sam.texts(css(".street:not(.wet) .street-name")) == ["Mill Lane"]

    crew.approve(other)
    expect becomes_true(5s, () => sam.is_visible("Refused")) and not sam.is_visible("Approve")
  })
}

test "a job that's under way shows what's shut, and can't be changed or withdrawn"
    with scenarios, test_tabs {
  play(() => {
    crew = Crew()
    close(crew.tess, crew.approved(crew.tess, mill_lane), [:v9, :v12])
    tab = crew.tess.open_tab("/jobs/1")
    expect tab.is_visible("Closing valves") and tab.is_visible("Shut now: V9 and V12.")
    expect not tab.is_visible("Change") and not tab.is_visible("Withdraw")
    expect not crew.theo.open_tab("/jobs/1").is_visible("Go to the valves")
  })
}

test "the history tells of a new note, a change, a call-off, a finding and a withdrawal"
    with scenarios, test_tabs {
  play(() => {
    crew = Crew()
    (tess, job) = (crew.tess, ask(crew.tess, mill_lane))
    tess.send(Server.requests.change(seen_by(tess, job), plan_for(mill_lane), "Cones"))
    tess.send(Server.requests.change(seen_by(tess, job), plan_for([:v19]), ""))
    crew.approve(job)
    close(tess, job, [:v19])
    crew.cora.send(Server.valves.begin_reopening(job))
    reopen(tess, job, [:v19])
    tess.send(Server.valves.finish(job, :no_leak))
    expect crew.sam.open_tab("/jobs/1").texts(css(".history span")).reversed() == [
      "Tess asked to close V9, V12 and V14 on Mon 1 Mar, 09:00 to 11:00",
      "Tess changed the note: “Cones”",
      "Tess asked again, for V19 on Mon 1 Mar, 09:00 to 11:00",
      "Sam signed as supervisor",
      "Cora gave the control room's approval",
      "Tess began closing V19",
      "Tess confirmed V19 shut",
      "Cora called for the valves to be reopened",
      "Tess confirmed V19 open",
      "Tess finished the job: “No leak in this stretch”",
    ]

    crew.theo.send(Server.requests.withdraw(seen_by(crew.theo, ask(crew.theo, [:v3])), "Rain"))
    expect crew.sam.open_tab("/jobs/2").texts(css(".history span"))[0]
      == "Theo withdrew the job: “Rain”"
  })
}
