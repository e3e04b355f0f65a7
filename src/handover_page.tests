import test_tabs { css }
import server/scenarios { becomes_true }
import ./crew { refusal, reopen }
import ./handovers { give_role, handing, with_v9_shut }
import ./main { play }
import ./people { invited }
import ./street_page { read_and_press }
import ./valves

with scenarios

const to_theo = "Job 1 has been handed to Theo."

test "her street screen gives no step once the job is his, and goes on when it's handed back"
    with test_tabs {
  play(() => {
    crew = with_v9_shut()
    tess = crew.tess.open_tab("/jobs/1/valves")
    tess.click(each("Stop and reopen", "Ask for more time"))
    crew.tess.send(handing(crew, 1, "theo"))
    expect becomes_true(5s, () => tess.texts(css("main")) == [to_theo])
    expect tess.count(css("button")) == 0 and tess.texts(css("a")) == ["Job 1"]

    crew.theo.send(handing(crew, 1, "tess"))
    expect becomes_true(5s, () => tess.texts(css("h1")) == ["Go to V12"])
    expect crew.theo.open_tab("/jobs/1/valves").texts(css("main"))
      == ["Job 1 has been handed to Tess."]
    read_and_press(tess, "Go to V12", "I'm at V12")
  })
}

test "her screen names whoever has the job now, even once it has ended" with test_tabs {
  play(() => {
    (crew, (tom, _)) = (with_v9_shut(), invited("Tom", :technician))
    crew.tess.send(handing(crew, 1, "theo"))
    expect refusal(tom, Server.valves.fieldwork(1)).starts_with("Only this job's technician")
    crew.theo.send(handing(crew, 1, "tom"))
    reopen(tom, 1, [:v9])
    if each(false, true) { tom.send(Server.valves.finish(1, :unknown)) }
    for person in [copy crew.tess, copy crew.theo] {
      expect person.open_tab("/jobs/1/valves").texts(css("main"))
        == ["Job 1 has been handed to Tom."]
    }
  })
}

test "if she has moved to the control room, she gets its screen" with test_tabs {
  play(() => {
    crew = with_v9_shut()
    crew.tess.send(handing(crew, 1, "theo"))
    give_role("tess", :control)
    crew.tess.send(Server.valves.begin_reopening(1))
    expect crew.tess.open_tab("/jobs/1/valves").is_visible("Theo has been told to stop")
  })
}
