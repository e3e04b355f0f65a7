import test_tabs { BrowserTab, css }
import server/scenarios { becomes_true, wait }
import ./crew { after_the_report, ask, Crew, report_faulty, status }
import ./faults
import ./main { play }

with scenarios

fn marked(tab: BrowserTab) -> List<Text> { tab.texts(css(".valve:has(.fault-sign)")) }

test "every diagram has a sign on a faulty valve, until it's repaired" with test_tabs {
  play(() => {
    crew = after_the_report()
    _ = ask(crew.theo, [:v19])
    tab = crew.theo.open_tab(each("/", "/request", "/jobs/1", "/jobs/2", "/jobs/2/change"))
    expect marked(tab) == ["V12"] and tab.texts(css(".key.faulty")) == ["Faulty valve"]
    crew.cora.send(Server.faults.mark_repaired(1))
    expect becomes_true(5s, () => marked(tab).is_empty() and tab.count(css(".key.faulty")) == 0)
  })
}

test "the planner names a faulty valve as she taps it, and won't send it" with test_tabs {
  play(() => {
    tab = after_the_report().theo.open_tab("/request")
    for button in ["Tomorrow", "Valve V19", "Valve V12"] { tab.click(button) }
    expect tab.texts(css(".selection strong")) == ["Has a faulty valve"]
    expect tab.texts(css(".alert")) == ["V12 is faulty, and can't be closed."]
    expect tab.is_disabled("Send for approval")
    tab.click("Valve V12")
    expect tab.is_enabled("Send for approval")
  })
}

test "Today lists a faulty valve, and only the control room is offered its repair" with test_tabs {
  play(() => {
    crew = after_the_report()
    listed: List<Text> = ["V12: In the road by the old pump Reported by Tess, Mon 1 Mar, 09:20"]
    sam = crew.sam.open_tab("/")
    expect sam.texts(css(".faulty-valves li")) == listed

    cora = crew.cora.open_tab("/")
    expect cora.texts(css(".faulty-valves li > div")) == listed
    for button in ["Mark V12 repaired", "Not yet"] { cora.click(button) }
    expect status(crew.sam, 1) is :held_up
    for button in ["Mark V12 repaired", "Yes, it's repaired"] { cora.click(button) }
    expect cora.count(css(".faulty-valves, dialog")) == 0 and status(crew.sam, 1) is :closing
  })
}

test "everyone with a role can see each report and repair of a valve" with test_tabs {
  play(() => {
    crew = after_the_report()
    wait(40m)
    crew.cora.send(Server.faults.mark_repaired(1))
    wait(15m)
    report_faulty(crew.tess, 1, :v12)
    finn = crew.finn.open_tab("/")
    finn.click("Faults")
    expect finn.texts(css("tbody tr")) == [
      "V12 Job 1 Mon 1 Mar, 10:15 Tess Not yet",
      "V12 Job 1 Mon 1 Mar, 09:20 Tess Mon 1 Mar, 10:00 Cora",
    ]
  })
}

test "with no faults, the log says so" with test_tabs {
  play(() => {
    expect Crew().lia.open_tab("/faults").is_visible("No valve has been reported.")
  })
}
