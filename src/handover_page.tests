import test_tabs { css }
import server/scenarios { becomes_true, TestClient, wait }
import ../share/town { Valve }
import ./account { signed_in }
import ./crew {
  ask, at_v12, close, Crew, disable, give_role, handing, mill_lane, read_and_press, refusal, reopen,
  seen_by, seen_open, tom_and_sue, with_v9_shut,
}
import ./faults
import ./fieldwork
import ./main { play }
import ./people { invited }
import ./requests
import ./turners
import ./valves

with scenarios

const to_theo = "Job 1 has been handed to Theo."

test "she hands her job over in the street, and he sees it through" with test_tabs {
  set_time_limit(2m)
  play(() => {
    crew = with_v9_shut()
    tess = crew.tess.open_tab("/jobs/1")
    tess.click("Hand over")
    expect tess.is_disabled("Choose a name")
    tess.click("Theo")
    expect tess.has_text(css("hgroup"), "Tess")
    tess.set_network(each(:ok, :lost_reply(1)), only: "/_calls/handovers/hand_over")
    tess.click("Hand it to Theo")
    expect becomes_true(45s, () => tess.has_text(css("hgroup"), "09:00 to 11:00 · Theo"))
    expect tess.count(css("dialog")) == 0 and tess.count(css("[role=alert]", text: "hands")) == 0
    expect not tess.is_visible("Hand over") and not tess.is_visible("Go to the valves")
    expect tess.texts(css(".approvals small"))
      == ["Signed by Sam, Mon 1 Mar, 09:00", "Signed by Cora, Mon 1 Mar, 09:00"]
    expect tess.texts(css(".history time"))[0] == "Mon 1 Mar, 09:30"
    tess.click("Today")
    expect tess.has_text(css("[aria-label='Other work']"), "Theo · 10 properties")
    tess.click("Schedule")
    expect tess.has_text(css("tbody"), "Theo") and not tess.has_text(css("main"), "Tess")

    theo = crew.theo.open_tab("/")
    theo.click("Go to job 1's valves")
    expect theo.is_visible("Water on by 11:00")
    for valve in ["V12", "V14"] {
      read_and_press(theo, "Go to {valve}", "I'm at {valve}")
      read_and_press(theo, "Close {valve}", "{valve} is shut")
    }

    read_and_press(theo, "All valves are shut", "Start reopening")
    read_and_press(theo, "Put the water back on?", "Yes, reopen")
    for valve in ["V14", "V12", "V9"] { read_and_press(theo, "Open {valve}", "{valve} is open") }
    read_and_press(theo, "The water is back on", "No leak in this stretch")
    history = theo.texts(css(".history span")).reversed()
    expect history[3..6] == [
      "Tess began closing V9",
      "Tess confirmed V9 shut",
      "Tess handed the job over from Tess to Theo",
    ]
    expect history.size == 15 and history[6..].all(line => line.starts_with("Theo "))
    expect not theo.is_visible("Hand over")
  })
}

test "the other technicians are offered by name, but nobody who's disabled or only invited"
    with test_tabs {
  play(() => {
    crew = Crew()
    _ = ask(crew.tess, mill_lane)
    for name in ["Zoe", "abe"] { _ = invited(name, :technician) }
    signed_in("admin").send(Server.people.invite("Ivy", "ivy@example.com", :technician))
    cora = crew.cora.open_tab("/jobs/1")
    cora.click("Hand over")
    expect cora.texts(css(".technicians button")) == ["abe", "Theo", "Zoe"]
    cora.click("Theo")
    disable("theo")
    expect becomes_true(5s, () => cora.texts(css(".technicians button")) == ["abe", "Zoe"])
    expect cora.is_disabled("Choose a name")
    for name in ["zoe", "abe"] { disable(name) }
    expect becomes_true(5s, () => cora.is_visible("There's no other technician to hand it to."))
    cora.click("Cancel")
    expect cora.count(css("dialog")) == 0
  })
}

test "only its technician and the control room see the button, until the job ends" with test_tabs {
  play(() => {
    crew = Crew()
    _ = ask(crew.tess, mill_lane)
    tabs = [copy crew.tess, copy crew.cora, copy crew.theo, copy crew.sam].map(
      it => it.open_tab("/jobs/1")
    )
    expect tabs.map(tab => tab.is_visible("Hand over")) == [true, true, false, false]
    crew.tess.send(Server.requests.withdraw(seen_by(crew.tess, 1), ""))
    expect becomes_true(5s, () => not tabs.any(tab => tab.is_visible("Hand over")))
  })
}

test "a refusal is shown where she chose" with test_tabs {
  play(() => {
    crew = with_v9_shut()
    give_role("sam", :technician)
    tess = crew.tess.open_tab("/jobs/1")
    for label in ["Hand over", "Sam", "Hand it to Sam"] { tess.click(label) }
    expect tess.has_text(css("dialog"), "Sam has signed for this job")
  })
}

test "her street screen gives no step once the job is his, and goes on when it's handed back"
    with test_tabs {
  play(() => {
    crew = with_v9_shut()
    tess = crew.tess.open_tab("/jobs/1/valves")
    tess.click(each("Stop and reopen", "Ask for more time"))
    crew.tess.send(handing(crew, 1, "theo"))
    expect becomes_true(5s, () => tess.texts(css("main")) == [to_theo])
    expect tess.count(css("button")) == 0 and tess.texts(css("a")) == ["Job 1"]

    crew.theo.send(handing(crew, 1, "tess"))
    expect becomes_true(5s, () => tess.texts(css("h1")) == ["Go to V12"])
    expect crew.theo.open_tab("/jobs/1/valves").texts(css("main"))
      == ["Job 1 has been handed to Tess."]
    read_and_press(tess, "Go to V12", "I'm at V12")
  })
}

test "her screen names whoever has the job now, even once it has ended" with test_tabs {
  play(() => {
    (crew, (tom, _)) = (with_v9_shut(), tom_and_sue())
    crew.tess.send(handing(crew, 1, "theo"))
    expect refusal(tom, Server.fieldwork.for_job(1)).starts_with("Only this job's technician")
    crew.theo.send(handing(crew, 1, "tom"))
    reopen(tom, 1, [:v9])
    if each(false, true) { tom.send(Server.valves.finish(1, :unknown)) }
    for person in [copy crew.tess, copy crew.theo] {
      expect person.open_tab("/jobs/1/valves").texts(css("main"))
        == ["Job 1 has been handed to Tom."]
    }
  })
}

test "if she has moved to the control room, she gets its screen" with test_tabs {
  play(() => {
    crew = with_v9_shut()
    crew.tess.send(handing(crew, 1, "theo"))
    give_role("tess", :control)
    crew.tess.send(Server.valves.begin_reopening(1))
    expect crew.tess.open_tab("/jobs/1/valves").is_visible("Theo has been told to stop")
  })
}

// ## In the middle of a closure

const v12_warning = "V12 is recorded open. If you shut it, ring the control room now."

// What their street screen warns of, which Today has to repeat.
fn warnings_of(person: TestClient) -> List<Valve> {
  turner_warnings = person.send(Server.fieldwork.for_job(1)).turner_warnings
  expect person.send(Server.turners.warnings()).map(warning => warning.valve) == turner_warnings
  turner_warnings
}

test "if he records open the valve that she's closing with no signal, she's warned" with test_tabs {
  play(() => {
    crew = at_v12(minute: 30)
    tess = crew.tess.open_tab("/jobs/1/valves")
    tess.set_network(:offline)
    crew.cora.send(handing(crew, 1, "theo"))
    theo = crew.theo.open_tab("/jobs/1/valves")
    expect theo.texts(css("h1")) == ["Close V12"]
    theo.close()
    expect warnings_of(crew.tess).is_empty()
    crew.theo.send(each(Server.valves.confirm_open(1, :v12), Server.faults.report(1, :v12)))
    expect warnings_of(crew.theo).is_empty()

    read_and_press(tess, "Close V12", "V12 is shut")
    tess.set_network(:ok)
    expect becomes_true(1m, () => tess.texts(css("main h1")) == [v12_warning, to_theo])
    tess.close()
    wait(23h + 58m)
    today = crew.tess.open_tab("/")
    expect today.texts(css(".turner-warning")) == [v12_warning]
    wait(3m)
    expect today.count(css(".turner-warning")) == 0
  })
}

test "he's warned too of a closure that he took over, but only if he was told to make it" {
  play(() => {
    (crew, progress) = (at_v12(minute: 30), each(0..4))
    if progress == 1 { crew.tess.send(Server.valves.confirm_closed(1, :v12)) }
    if progress == 2 { crew.cora.send(Server.valves.begin_reopening(1)) }
    crew.cora.send(handing(crew, 1, "theo"))
    if progress == 3 { crew.theo.send(Server.valves.confirm_closed(1, :v12)) }
    crew.cora.send(seen_open(1, :v12))
    expect warnings_of(crew.theo) == if progress == 0 { [:v12] } else { [] }
    expect warnings_of(crew.tess) == if progress == 1 { [] } else { [:v12] }
    expect warnings_of(crew.cora).is_empty()
  })
}

test "a warning about a second valve doesn't hide the first" with test_tabs {
  play(() => {
    crew = at_v12(minute: 30)
    crew.cora.send(handing(crew, 1, "theo"))
    crew.theo.send(Server.faults.report(1, :v12))
    crew.cora.send(Server.faults.mark_repaired(1))
    close(crew.theo, 1, [:v12])
    crew.theo.send(Server.valves.begin_closing(1, :v14))
    crew.theo.send(handing(crew, 1, "tess"))
    crew.cora.send(seen_open(1, :v14))
    crew.cora.send(seen_open(1, :v12))
    expect warnings_of(crew.tess) == [:v12, :v14] and warnings_of(crew.theo) == [:v14]
    for path in ["/", "/jobs/1/valves"] {
      expect crew.tess.open_tab(path).count(css(".turner-warning")) == 2
    }
  })
}
