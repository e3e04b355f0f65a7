// A street screen that she comes back to was drawn from an old reply, and her phone may have heard
// more since.
import test_tabs { BrowserTab, css }
import server/scenarios { becomes_true, wait }
import ./crew { Crew, seen_open }
import ./handovers { handing, with_v9_shut }
import ./main { play }
import ./street_page { read_and_press }
import ./valves

with scenarios

// Tess has shut V9, and pressed "I'm at V12".
fn phone_at_v12(crew: Crew) -> BrowserTab {
  tab = crew.tess.open_tab("/jobs/1/valves")
  read_and_press(tab, "Go to V12", "I'm at V12")
  wait(2s)
  expect tab.texts(css("h1")) == ["Close V12"]
  tab
}

fn call_off_and_finish(crew: Crew) {
  crew.cora.send(Server.valves.begin_reopening(1))
  crew.cora.send(seen_open(1, :v12))
  crew.cora.send(seen_open(1, :v9))
  crew.cora.send(Server.valves.finish(1, :unknown))
}

test "Back gives no step until the server has answered, and says why" with test_tabs {
  play(() => {
    (crew, is_finished, went_on) = (with_v9_shut(), each(false, true), each(false, true))
    tess = phone_at_v12(crew)
    tess.click("Job 1")
    if is_finished { call_off_and_finish(crew) } else { crew.cora.send(handing(crew, 1, "theo")) }
    news = if is_finished { "Finished" } else { "Theo" }
    expect becomes_true(5s, () => tess.has_text(css("main > header"), news))
    if went_on { tess.click("Today") }

    tess.set_network(:offline)
    if went_on { tess.back() }
    tess.back()
    for pause in [0s, 5s, 10m] {
      wait(pause)
      expect tess.texts(css("h1")) == ["Waiting for a signal"]
      expect tess.is_visible("This job may have changed. Turn no valve until this screen says so.")
      expect tess.count(css(".in-the-street button")) == 0
    }

    tess.set_network(:ok)
    answer = if is_finished {
      "V12 is recorded open. If you shut it, ring the control room now."
    } else {
      "Job 1 has been handed to Theo."
    }

    expect becomes_true(10s, () => tess.texts(css("main")) == [answer])
  })
}

test "if nothing has changed and she has a signal, Back leads to her step" with test_tabs {
  play(() => {
    tess = phone_at_v12(with_v9_shut())
    tess.click("Job 1")
    tess.back()
    expect tess.texts(css("h1")) == ["Close V12"]
    read_and_press(tess, "Close V12", "V12 is shut")
    expect tess.texts(css("h1")) == ["Go to V14"]
  })
}
