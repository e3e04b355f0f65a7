import test_tabs { BrowserTab, css }
import server/scenarios { becomes_true, move_clock, wait }
import ./crew { ask, close, Crew, give_role, mill_lane, read_and_press }
import ./fieldwork
import ./jobs
import ./main { play }
import ./valves

with scenarios

test "she's led through each valve, and back again in reverse" with test_tabs {
  play(() => {
    crew = Crew()
    tab = crew.tess.open_tab("/jobs/{crew.approved(crew.tess, [:v14, :v9, :v12])}")
    tab.click("Go to the valves")
    expect tab.texts(css(".deadline")) == ["Water on by 11:00 2 h left"]
    expect tab.has_text(css(".step"), "North end of Mill Bridge")
    for valve in ["V14", "V9", "V12"] {
      read_and_press(tab, "Go to {valve}", "I'm at {valve}")
      read_and_press(tab, "Close {valve}", "{valve} is shut")
    }

    expect tab.is_visible("10 properties without water")
    read_and_press(tab, "All valves are shut", "Start reopening")
    read_and_press(tab, "Put the water back on?", "Yes, reopen")
    expect tab.is_visible("13 turns anticlockwise, slowly")
    read_and_press(tab, "Open V12", "V12 is open")
    expect tab.texts(css(".valve-strip li")) == ["V14 shut", "V9 shut", "V12 open"]
    read_and_press(tab, "Open V9", "Do another valve first")
    read_and_press(tab, "Open V14", "V14 is open")
    read_and_press(tab, "Open V9", "V9 is open")
    read_and_press(tab, "The water is back on", "The leak is in this stretch")
    expect tab.address() == "/jobs/1" and tab.is_visible("Finished")
  })
}

test "neither a double tap nor a lost reply confirms the next step" with test_tabs {
  play(() => {
    crew = Crew()
    tab = crew.tess.open_tab("/jobs/{crew.approved(crew.tess, mill_lane)}/valves")
    read_and_press(tab, "Go to V9", "I'm at V9")
    expect tab.is_disabled("V9 is shut")
    tab.set_network(each(:lost_reply(1), :lost_request(1)), only: "/_calls/valves/confirm_closed")
    read_and_press(tab, "Close V9", "V9 is shut")
    wait(45s)
    expect tab.texts(css("h1")) == ["Go to V12"]
    expect crew.tess.send(Server.jobs.detail(1)).history.count(it => it.event is :closed(_)) == 1
  })
}

test "with no signal, she's never told to close the valve" with test_tabs {
  play(() => {
    crew = Crew()
    tab = crew.tess.open_tab("/jobs/{crew.approved(crew.tess, mill_lane)}/valves")
    tab.set_network(:offline)
    read_and_press(tab, "Go to V9", "I'm at V9")
    wait(1m)
    expect tab.texts(css("h1")) == ["Go to V9"] and tab.has_text(css("body"), "can't be reached")
  })
}

test "her screen follows when the control room calls her off" with test_tabs {
  play(() => {
    crew = Crew()
    job = crew.approved(crew.tess, mill_lane)
    close(crew.tess, job, [:v9])
    (tess, cora) = (crew.tess.open_tab("/jobs/1/valves"), crew.cora.open_tab("/jobs/1/valves"))
    expect not cora.is_visible("I'm at V12")
    cora.click("Stop and reopen")
    read_and_press(cora, "Put the water back on?", "Yes, reopen")
    expect becomes_true(5s, () => tess.texts(css("h1")) == ["Open V9"])
  })
}

test "before its approval or its time, the screen says to wait" with test_tabs {
  play(() => {
    crew = Crew()
    job = ask(crew.tess, [:v19], 10, 11)
    tab = crew.tess.open_tab("/jobs/1/valves")
    expect tab.is_visible("This job hasn't been approved.")
    crew.approve(job)
    expect becomes_true(5s, () => tab.texts(css(".deadline")) == ["Starts Mon 1 Mar, 10:00"])
    expect tab.is_visible("Leave V19 as it is") and not tab.is_visible("I'm at V19")
    expect crew.theo.send(Server.fieldwork.for_job(job)) fails e and e.kind is :forbidden
  })
}

test "a screen that's left on a closure stops asking for it when the time runs out" with test_tabs {
  play(() => {
    crew = Crew()
    crew.tess.send(Server.valves.begin_closing(crew.approved(crew.tess, mill_lane), :v9))
    wait(119m)
    tab = crew.tess.open_tab("/jobs/1/valves")
    expect tab.texts(css("h1")) == ["Close V9"] and tab.is_visible("19 turns clockwise, slowly")
    wait(65s)
    read_and_press(tab, "Don't start on V9", "V9 is shut")
    expect tab.texts(css("h1")) == ["Leave V12 as it is"]
  })
}

test "a screen that has lost its signal stops asking for a closure when the time runs out"
    with test_tabs {
  play(() => {
    crew = Crew()
    crew.tess.send(Server.valves.begin_closing(crew.approved(crew.tess, mill_lane), :v9))
    wait(115m)
    tab = crew.tess.open_tab("/jobs/1/valves")
    tab.set_network(:offline)
    wait(6m)
    expect tab.texts(css("h1")) == ["Don't start on V9"] and tab.is_visible("Time ran out at 11:00")
  })
}

// All that a street screen says to do, and about the time.
fn guidance(tab: BrowserTab) -> List<Text> { tab.texts(css("main")) + tab.texts(css(".deadline")) }

test "at every step, a phone with no signal keeps time with one that has it" with test_tabs {
  set_time_limit(2m)
  play(() => {
    crew = Crew()
    job = crew.approved(crew.tess, [:v14, :v9])
    calls = [
      Server.valves.begin_closing(job, :v14),
      Server.valves.confirm_closed(job, :v14),
      Server.valves.begin_closing(job, :v9),
      Server.valves.confirm_closed(job, :v9),
      Server.valves.begin_reopening(job),
    ]
    for call in calls[..each(0..=5)] { crew.tess.send(call) }

    // This moves only the server's clock, so both phones' are wrong by most of two hours.
    move_clock(118m + 30s)
    connected = crew.tess.open_tab("/jobs/1/valves")
    cut_off = crew.tess.open_tab("/jobs/1/valves", browser: "phone")
    cut_off.set_network(:offline)
    for _ in 0..2 {
      wait(1m)
      expect guidance(cut_off) == guidance(connected)
    }

    expect connected.is_visible("Time ran out at 11:00")
  })
}

test "going back to the street screen with no signal doesn't turn its clock back" with test_tabs {
  play(() => {
    crew = Crew()
    crew.tess.send(Server.valves.begin_closing(crew.approved(crew.tess, mill_lane), :v9))
    wait(118m)
    tab = crew.tess.open_tab("/jobs/1/valves")
    tab.click("Job 1")
    tab.set_network(:offline)
    wait(3m)
    tab.back()
    wait(1s)
    expect tab.texts(css("h1")) == ["Waiting for the server"]
    expect tab.texts(css(".deadline")) == ["Time ran out at 11:00"]
    tab.set_network(:ok)
    expect becomes_true(10s, () => tab.texts(css("h1")) == ["Don't start on V9"])
  })
}

test "nobody is told to close a valve unless they're its job's technician" with test_tabs {
  play(() => {
    crew = Crew()
    crew.tess.send(Server.valves.begin_closing(crew.approved(crew.tess, mill_lane), :v9))
    give_role("tess", :supervisor)
    for person in [copy crew.tess, copy crew.cora] {
      tab = person.open_tab("/jobs/1/valves")
      expect tab.texts(css(".step"))
        == ["Don't start on V9 Only this job's technician can close its valves."]
      expect tab.is_visible("Stop and reopen")
    }
  })
}
