import test_tabs { css }
import server/scenarios { becomes_true, wait }
import ./crew {
  after_the_report, around_v12, ask, close, Crew, hour, mill_lane, nearly_widened, plan_for,
  read_and_press, report_faulty, seen_by, seen_open, signing, status,
}
import ./main { play }
import ./reviews
import ./valves
import ./widenings

with scenarios

// ## Reviewers

test "a reviewer sees which valves and streets are new" with test_tabs {
  play(() => {
    crew = after_the_report()
    crew.tess.send(Server.widenings.ask(1, around_v12, hour(12)))
    finn = crew.finn.open_tab("/")
    expect finn.is_visible("A widening is waiting for supervisor and fire service")
    finn.click("Review job 1")
    expect finn.texts(css("h1")) == ["Job 1: Mill Lane and High Street"]
    expect finn.texts(css(".widening > *")) == [
      "Tess asks to widen this job, until Mon 1 Mar, 12:00. Everyone has to sign again.",
      "New valves: V10 and V13",
      "New streets: High Street",
      "No longer needed: V12",
    ]

    expect finn.texts(css(".tally li")) == ["13 homes", "6 businesses", "1 hydrant: H4"]
    expect finn.texts(css(".valve.shut")) == ["V9", "V10", "V13", "V14"]
    expect finn.texts(css(".history span"))[0]
      == "Tess asked to widen the job, to V9, V10, V13 and V14 on Mon 1 Mar, 09:00 to 12:00"
    finn.click("Approve")
    expect finn.texts(css(".approvals small"))
      == ["Not signed", "Signed by Finn, Mon 1 Mar, 09:20", "Signs last"]
  })
}

test "a widening that adds no street says so" with test_tabs {
  play(() => {
    crew = Crew()
    close(crew.tess, crew.approved(crew.tess, mill_lane), [:v9])
    crew.tess.send(Server.widenings.ask(1, [:v9, :v12, :v14, :v3], hour(11)))
    expect crew.sam.open_tab("/jobs/1").texts(css(".widening > *"))[1..]
      == ["New valves: V3", "New streets: none"]
  })
}

test "once a widening is dropped, the job shows its old valves, end and approvers" with test_tabs {
  play(() => {
    (crew, is_sent_back) = (nearly_widened(), each(true, false))
    if is_sent_back {
      crew.finn.send(Server.reviews.send_back(seen_by(crew.finn, 1), "We need H4."))
    } else {
      crew.tess.send(Server.widenings.take_back(1))
    }

    sam = crew.sam.open_tab("/jobs/1")
    expect sam.is_visible("Held up") and sam.is_visible("Mon 1 Mar, 09:00 to 11:00 · Tess")
    expect sam.is_visible("Closing V9, V12 and V14 cuts off") and sam.count(css(".widening")) == 0
    expect sam.texts(css(".tally li")) == ["10 homes"]
    expect sam.texts(css(".valve.shut")) == ["V9", "V12", "V14"]
    expect sam.texts(css(".approvals small"))
      == ["Signed by Sam, Mon 1 Mar, 09:00", "Signed by Cora, Mon 1 Mar, 09:00"]
    expect sam.is_visible("The widening was sent back by Finn (Fire service): We need H4.")
      == is_sent_back
    expect sam.is_visible("Tess took the widening back") != is_sent_back

    _ = ask(crew.theo, [:v19])
    expect crew.sam.open_tab("/jobs/2").texts(css(".neighbors a")) == ["Job 1: Mill Lane"]
  })
}

test "another job's reviewer sees a waiting widening, which is refused if that job goes first"
    with test_tabs {
  play(() => {
    crew = nearly_widened()
    rival = ask(crew.theo, [:v13], 10, 11)
    sam = crew.sam.open_tab("/jobs/{rival}")
    expect sam.texts(css(".neighbors small")) == [
      "Tess · V9, V12 and V14 · Mon 1 Mar, 09:00 to 11:00",
      "Asks to widen to V9, V10, V13 and V14 · Mon 1 Mar, 09:00 to 12:00",
    ]

    expect sam.has_text(css(".neighbors .alert"), "Only one of the two can be approved.")
    cora = crew.cora.open_tab("/jobs/1")
    expect cora.is_visible("Approve")
    crew.approve(rival)
    expect becomes_true(5s, () => not cora.is_visible("Approve"))
    expect cora.has_text(css(".alert.danger"), "Refused. This needs V13 at the same time as job 2")
    expect crew.tess.open_tab("/").is_visible("A widening is refused")
  })
}

// ## Choosing on the diagram

test "the diagram starts from the suggestion, and says what's wrong with her changes"
    with test_tabs {
  play(() => {
    crew = after_the_report()
    tess = crew.tess.open_tab("/jobs/1/widen")
    expect tess.is_visible("V9 → V10 → V13 → V14") and tess.is_enabled("Send for approval")
    expect tess.texts(css(".valve:has(.fault-sign)")) == ["V12"]
    for (valve, problem) in [
      ("V9", "It has to include V9, which you've shut."),
      ("V12", "V12 is faulty, and can't be closed."),
      ("V13", "It has to cut off Mill Lane."),
    ] {
      tess.click("Valve {valve}")
      expect tess.texts(css(".alert")) == [problem] and tess.is_disabled("Send for approval")
      wait(1s)  // A double tap would zoom the diagram.
      tess.click("Valve {valve}")
    }

    for button in ["Valve V11", "Valve V13", "End earlier", "End later"] { tess.click(button) }
    tess.reload()
    expect tess.is_visible("Mon 1 Mar, 09:00 to 11:30")
    for button in ["End later", "Send for approval"] { tess.click(button) }
    expect tess.address() == "/jobs/1/valves"
    expect seen_by(crew.sam, 1).value.last_asked == plan_for([:v10, :v14, :v9, :v11], to: 12)

    tess.visit("/jobs/1/widen")
    expect tess.is_visible("V10 → V14 → V9 → V11") and tess.is_visible("Mon 1 Mar, 09:00 to 12:00")
  })
}

test "a widening's clash shows as she picks its end" with test_tabs {
  play(() => {
    crew = after_the_report()
    _ = crew.approved(crew.theo, [:v15], 11, 13)
    tess = crew.tess.open_tab("/jobs/1/widen")
    expect tess.is_enabled("Send for approval")
    tess.click("End later")
    expect tess.has_text(css(".alert"), "Together with job 2, this would cut off 53 properties")
    expect tess.is_disabled("Send for approval")
  })
}

test "the page says when no valves would do, or none is needed" with test_tabs {
  play(() => {
    (crew, is_hopeless) = (Crew(), each(true, false))
    _ = crew.approved(crew.tess, if is_hopeless { [:v1, :v3, :v4] } else { [:v1] })
    report_faulty(crew.tess, 1, :v1)
    expect crew.tess.open_tab("/jobs/1/widen").texts(css(".suggestion h2"))
      == [if is_hopeless { "No valves would do" } else { "There's nothing to suggest" }]
  })
}

test "the diagram isn't offered to the control room, or once reopening has begun" with test_tabs {
  play(() => {
    crew = after_the_report()
    expect crew.cora.open_tab("/jobs/1/widen").has_text(css(".alert"), "Only its technician")
    crew.cora.send(Server.valves.begin_reopening(1))
    expect crew.tess.open_tab("/jobs/1/widen").has_text(css(".alert"), "Its reopening has begun")
  })
}

// ## In the street

test "she sends the suggestion without the diagram, and is led on from the valve that she shut"
    with test_tabs {
  play(() => {
    crew = after_the_report()
    tess = crew.tess.open_tab("/jobs/1/valves")
    tess.click("Widen the job")
    expect tess.texts(css(".suggestion > *")) == [
      "Suggested: V9, V10, V13 and V14",
      "That cuts off Mill Lane and High Street: 19 properties and 1 hydrant.",
      "To sign: supervisor, fire service and control room.",
    ]

    expect tess.texts(css(".ends button"))
      == ["Ask until 11:00", "Ask until 11:30", "Ask until 12:00", "Ask until 13:00"]
    tess.click("Ask until 12:00")
    expect tess.texts(css(".extension"))
      == ["Asked to widen to V9, V10, V13 and V14, until 12:00. Not approved yet."]
    expect tess.is_visible("Water on by 11:00") and tess.count(css(".confirm-step")) == 0

    crew.approve(1)
    expect becomes_true(5s, () => tess.is_visible("Water on by 12:00"))
    expect tess.texts(css(".valve-strip li")) == ["V9 shut", "V10 open", "V13 open", "V14 open"]
    for valve in ["V10", "V13", "V14"] {
      read_and_press(tess, "Go to {valve}", "I'm at {valve}")
      expect not tess.is_visible("Widen the job")
      read_and_press(tess, "Close {valve}", "{valve} is shut")
    }

    read_and_press(tess, "All valves are shut", "Start reopening")
    read_and_press(tess, "Put the water back on?", "Yes, reopen")
    for valve in ["V14", "V13", "V10", "V9"] {
      read_and_press(tess, "Open {valve}", "{valve} is open")
    }

    read_and_press(tess, "The water is back on", "The leak is in this stretch")
    expect tess.texts(css(".valve:has(.fault-sign)")) == ["V12"]
  })
}

test "with nothing shut she's offered a widening too, unless no valves would do" with test_tabs {
  play(() => {
    crew = Crew()
    report_faulty(crew.theo, crew.approved(crew.theo, [:v1, :v3, :v4]), :v1)
    theo = crew.theo.open_tab("/jobs/1/valves")
    theo.click("Widen the job")
    expect theo.texts(css("dialog :is(h2, button, a)")) == ["No valves would do", "Cancel"]
    crew.theo.send(Server.valves.finish(1, :unknown))

    report_faulty(crew.tess, crew.approved(crew.tess, mill_lane), :v9)
    tess = crew.tess.open_tab("/jobs/2/valves")
    for button in ["Widen the job", "Ask until 11:00"] { tess.click(button) }
    crew.approve(2)
    expect becomes_true(5s, () => tess.texts(css("h1")) == ["Go to V4"])
  })
}

test "she sees what comes of her widening, and can move its end or take it back" with test_tabs {
  play(() => {
    crew = nearly_widened()
    tess = crew.tess.open_tab("/jobs/1/valves")
    tess.click("Ask for more time")
    expect tess.is_visible("This moves your widening's end.")
    tess.click("Until 12:30")
    expect tess.texts(css(".extension"))
      == ["Asked to widen to V9, V10, V13 and V14, until 12:30. Not approved yet."]

    crew.sam.send(Server.reviews.send_back(seen_by(crew.sam, 1), "Noon at the latest."))
    wait(5s)
    expect tess.texts(css(".extension")) == ["Widening sent back: Noon at the latest."]
    for button in ["Widen the job", "Ask until 12:00"] { tess.click(button) }

    _ = crew.approved(crew.theo, [:v13], 10, 11)
    wait(5s)
    expect tess.has_text(css(".extension"), "Widening refused: This needs V13 at the same time")
    for button in ["Change the widening", "Take the widening back"] { tess.click(button) }
    expect tess.count(css(".extension")) == 0 and tess.texts(css("h1")) == ["Leave V12 as it is"]

    for button in ["Widen the job", "Ask until 11:00"] { tess.click(button) }
    expect tess.has_text(css("body"), "Refused. This needs V13 at the same time as job 2")
  })
}

test "an overrun can be widened with no fault, and she's warned of an added valve" with test_tabs {
  play(() => {
    (crew, wider) = (Crew(), plan_for([:v9, :v12, :v14, :v10, :v13]).valves)
    close(crew.tess, crew.approved(crew.tess, mill_lane), mill_lane)
    wait(2h + 5m)
    expect crew.tess.send(Server.widenings.ask(1, wider, hour(11))) fails e
      and e.message.contains("already passed")
    tess = crew.tess.open_tab("/jobs/1/valves")
    for button in ["Widen the job", "Valve V10", "Valve V13", "Send for approval"] {
      tess.click(button)
    }

    expect seen_by(crew.sam, 1).value.last_asked == plan_for(wider, to: 12)
    for person in [copy crew.sam, copy crew.finn, copy crew.cora] {
      expect status(person, 1) is :overrun
      person.send(signing(person, 1))
    }

    wait(3s)
    read_and_press(tess, "Go to V10", "I'm at V10")
    tess.close()
    wait(25m)
    crew.cora.send(Server.valves.begin_reopening(1))
    for valve in wider[..4].reversed() { crew.cora.send(seen_open(1, valve)) }
    crew.cora.send(Server.valves.finish(1, :unknown))
    expect crew.tess.open_tab("/").texts(css(".turner-warning"))
      == ["V10 is recorded open. If you shut it, ring the control room now."]
  })
}
