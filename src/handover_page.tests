import test_tabs { css }
import server/scenarios { becomes_true, TestClient, wait }
import ../share/town { Valve }
import ./crew { close, Crew, refusal, reopen, seen_open }
import ./faults
import ./handovers { give_role, handing, with_v9_shut }
import ./main { play }
import ./people { invited }
import ./street_page { read_and_press }
import ./valves

with scenarios

const to_theo = "Job 1 has been handed to Theo."

test "her street screen gives no step once the job is his, and goes on when it's handed back"
    with test_tabs {
  play(() => {
    crew = with_v9_shut()
    tess = crew.tess.open_tab("/jobs/1/valves")
    tess.click(each("Stop and reopen", "Ask for more time"))
    crew.tess.send(handing(crew, 1, "theo"))
    expect becomes_true(5s, () => tess.texts(css("main")) == [to_theo])
    expect tess.count(css("button")) == 0 and tess.texts(css("a")) == ["Job 1"]

    crew.theo.send(handing(crew, 1, "tess"))
    expect becomes_true(5s, () => tess.texts(css("h1")) == ["Go to V12"])
    expect crew.theo.open_tab("/jobs/1/valves").texts(css("main"))
      == ["Job 1 has been handed to Tess."]
    read_and_press(tess, "Go to V12", "I'm at V12")
  })
}

test "her screen names whoever has the job now, even once it has ended" with test_tabs {
  play(() => {
    (crew, (tom, _)) = (with_v9_shut(), invited("Tom", :technician))
    crew.tess.send(handing(crew, 1, "theo"))
    expect refusal(tom, Server.valves.fieldwork(1)).starts_with("Only this job's technician")
    crew.theo.send(handing(crew, 1, "tom"))
    reopen(tom, 1, [:v9])
    if each(false, true) { tom.send(Server.valves.finish(1, :unknown)) }
    for person in [copy crew.tess, copy crew.theo] {
      expect person.open_tab("/jobs/1/valves").texts(css("main"))
        == ["Job 1 has been handed to Tom."]
    }
  })
}

test "if she has moved to the control room, she gets its screen" with test_tabs {
  play(() => {
    crew = with_v9_shut()
    crew.tess.send(handing(crew, 1, "theo"))
    give_role("tess", :control)
    crew.tess.send(Server.valves.begin_reopening(1))
    expect crew.tess.open_tab("/jobs/1/valves").is_visible("Theo has been told to stop")
  })
}

// ## In the middle of a closure

const v12_warning = "V12 is recorded open. If you shut it, ring the control room now."

fn at_v12() -> Crew {
  crew = with_v9_shut()
  crew.tess.send(Server.valves.begin_closing(1, :v12))
  crew
}

// What their street screen warns of, which Today has to repeat.
fn warnings_of(person: TestClient) -> List<Valve> {
  in_doubt = person.send(Server.valves.fieldwork(1)).in_doubt
  expect person.send(Server.valves.doubts()).map(doubt => doubt.valve) == in_doubt
  in_doubt
}

test "if he records open the valve that she's closing with no signal, she's warned" with test_tabs {
  play(() => {
    crew = at_v12()
    tess = crew.tess.open_tab("/jobs/1/valves")
    tess.set_network(:offline)
    crew.cora.send(handing(crew, 1, "theo"))
    theo = crew.theo.open_tab("/jobs/1/valves")
    expect theo.texts(css("h1")) == ["Close V12"]
    theo.close()
    expect warnings_of(crew.tess).is_empty()
    crew.theo.send(each(Server.valves.confirm_open(1, :v12), Server.faults.report(1, :v12)))
    expect warnings_of(crew.theo).is_empty()

    read_and_press(tess, "Close V12", "V12 is shut")
    tess.set_network(:ok)
    expect becomes_true(1m, () => tess.texts(css("main h1")) == [v12_warning, to_theo])
    tess.close()
    wait(23h + 58m)
    today = crew.tess.open_tab("/")
    expect today.texts(css(".in-doubt")) == [v12_warning]
    wait(3m)
    expect today.count(css(".in-doubt")) == 0
  })
}

test "he's warned too of a closure that he took over, but only if he was told to make it" {
  play(() => {
    (crew, progress) = (at_v12(), each(0..4))
    if progress == 1 { crew.tess.send(Server.valves.confirm_closed(1, :v12)) }
    if progress == 2 { crew.cora.send(Server.valves.begin_reopening(1)) }
    crew.cora.send(handing(crew, 1, "theo"))
    if progress == 3 { crew.theo.send(Server.valves.confirm_closed(1, :v12)) }
    crew.cora.send(seen_open(1, :v12))
    expect warnings_of(crew.theo) == if progress == 0 { [:v12] } else { [] }
    expect warnings_of(crew.tess) == if progress == 1 { [] } else { [:v12] }
    expect warnings_of(crew.cora).is_empty()
  })
}

test "a second valve in doubt doesn't hide the first" with test_tabs {
  play(() => {
    crew = at_v12()
    crew.cora.send(handing(crew, 1, "theo"))
    crew.theo.send(Server.faults.report(1, :v12))
    crew.cora.send(Server.faults.mark_repaired(1))
    close(crew.theo, 1, [:v12])
    crew.theo.send(Server.valves.begin_closing(1, :v14))
    crew.theo.send(handing(crew, 1, "tess"))
    crew.cora.send(seen_open(1, :v14))
    crew.cora.send(seen_open(1, :v12))
    expect warnings_of(crew.tess) == [:v12, :v14] and warnings_of(crew.theo) == [:v14]
    for path in ["/", "/jobs/1/valves"] {
      expect crew.tess.open_tab(path).count(css(".in-doubt")) == 2
    }
  })
}
