import test_tabs { BrowserTab, css }
import server/scenarios { becomes_true, wait }
import ./crew { ask, close, Crew, give_role, mill_lane, reopen, school_lane, signing }
import ./main { play }

with scenarios

fn to_dos(tab: BrowserTab) -> List<Text> { tab.texts(css("article .button")) }

test "with no jobs, the town has water and nothing is waiting" with test_tabs {
  play(() => {
    tab = Crew().cora.open_tab("/")
    expect tab.texts(css("dd")) == ["0", "0", "0"] and tab.is_visible("Nothing needs you just now.")
  })
}

test "each person is shown just what's waiting for them" with test_tabs {
  play(() => {
    crew = Crew()
    _ = crew.approved(crew.tess, [:v19])
    crew.sam.send(signing(crew.sam, ask(crew.theo, [:v18], 12, 13)))
    crew.sam.send(signing(crew.sam, ask(crew.theo, [:v17], 14, 15)))
    _ = ask(crew.tess, school_lane, 11, 12)

    expect to_dos(crew.tess.open_tab("/")) == ["Go to job 1's valves"]
    expect to_dos(crew.theo.open_tab("/")).is_empty()
    expect to_dos(crew.sam.open_tab("/")) == ["Review job 4"]
    expect to_dos(crew.lia.open_tab("/")) == ["Review job 4", "Review job 2"]
    cora = crew.cora.open_tab("/")
    expect to_dos(cora) == ["Review job 3"] and cora.title() == "(1) Today"
    expect cora.is_visible("Waiting for supervisor, customer liaison and fire service")
    expect cora.is_visible("Theo · 9 properties")

    // What's only planned isn't shut.
    expect cora.texts(css("dd")) == ["0", "0", "0"]
  })
}

test "the diagram follows the valves, and an overrun is flagged" with test_tabs {
  play(() => {
    crew = Crew()
    close(crew.tess, crew.approved(crew.tess, school_lane), school_lane)
    close(crew.theo, crew.approved(crew.theo, [:v19], 9, 12), [:v19])
    wait(119m)
    tab = crew.finn.open_tab("/")
    expect tab.texts(css("dd")) == ["4", "14", "1"] and tab.count(css(".alert")) == 0
    expect tab.texts(css(".street.dry .street-name")) == ["School Lane", "Heron Close"]
    wait(65s)
    expect tab.texts(css(".alert")) == [
      "Job 1 is overrunning. Tess still has V4, V7 and V9 shut, and was due to finish on Mon 1 Mar, 11:00.",
    ]

    reopen(crew.tess, 1, [:v9])
    expect becomes_true(5s, () => tab.texts(css("dd")) == ["3", "7", "0"])
  })
}

test "a technician who's given another role is still sent to the valves that she shut"
    with test_tabs {
  play(() => {
    crew = Crew()
    close(crew.tess, crew.approved(crew.tess, [:v19]), [:v19])
    _ = crew.approved(crew.tess, [:v3])
    give_role("tess", :supervisor)
    expect to_dos(crew.tess.open_tab("/")) == ["Go to job 1's valves"]
  })
}

test "a job that has lapsed is only on its technician's Today, and in the log" with test_tabs {
  play(() => {
    crew = Crew()
    _ = crew.approved(crew.tess, mill_lane)
    wait(2h + 5m)
    page = crew.tess.open_tab("/jobs/1")
    expect page.texts(css("header > .job-status")) == ["Lapsed"]
    expect page.texts(css(".alert"))
      == ["The time passed before the work began. It needs a new time, and new signatures."]
    expect to_dos(crew.tess.open_tab("/")) == ["Change or withdraw job 1"]

    theo = crew.theo.open_tab("/")
    expect theo.count(css("article")) == 0
    theo.click("Schedule")
    expect theo.is_visible("No work on this day.")
    expect theo.texts(css("tbody tr > *"))
      == ["Mill Lane", "1", "Mon 1 Mar, 09:00", "Tess", "10", "Lapsed", ""]
  })
}
