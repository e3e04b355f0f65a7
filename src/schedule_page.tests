import test_tabs { BrowserTab, css }
import server/scenarios { wait }
import ./crew { Crew, ask, close, mill_lane, reopen, seen_by }
import ./jobs
import ./main { play }
import ./requests
import ./valves

with scenarios

fn bar_style(tab: BrowserTab, tone: Str) -> Text {
  tab.attribute(css(".bar.is-{tone}"), "style") else ""
}

test "the timeline puts each job in its hours, across midnight too" with test_tabs {
  play(() => {
    crew = Crew()
    _ = ask(crew.tess, [:v19], 21, 30)
    _ = crew.approved(crew.theo, mill_lane, 12, 15)
    crew.tess.send(Server.requests.withdraw(seen_by(crew.tess, ask(crew.tess, [:v3])), ""))
    tab = crew.sam.open_tab("/jobs")
    expect tab.texts(css(".who small"))
      == ["12:00 to 15:00 · Approved", "21:00 to 06:00 · Awaiting approval"]
    expect bar_style(tab, "success") == "left: 50%; width: 12.5%;"
    expect bar_style(tab, "primary") == "left: 87.5%; width: 12.5%;"

    tab.click("The day after")
    expect tab.texts(css(".who a")) == ["Job 1: Heron Close"]
    expect bar_style(tab, "primary") == "left: 0%; width: 25%;"
    tab.click("The day after")
    expect tab.is_visible("No work on this day.")
  })
}

test "the log has what each job found, and is searched by any street that it cut off"
    with test_tabs {
  play(() => {
    crew = Crew()
    close(crew.tess, crew.approved(crew.tess, [:v19]), [:v19])
    reopen(crew.tess, 1, [:v19])
    crew.tess.send(Server.valves.finish(1, :no_leak))
    _ = ask(crew.theo, [:v14, :v15], 12, 13)
    tab = crew.sam.open_tab("/jobs")
    expect tab.texts(css("tbody tr:last-child > *")) == [
      "Heron Close",
      "1",
      "Mon 1 Mar, 09:00",
      "Tess",
      "7",
      "Finished",
      "No leak in this stretch",
    ]
    tab.type(css("input[type=search]"), "wharf")
    wait(1s)
    expect tab.texts(css(".row-link")) == ["Ferry Road and 4 more streets"]
  })
}

test "an overrun's bar has no end" with test_tabs {
  play(() => {
    crew = Crew()
    close(crew.tess, crew.approved(crew.tess, [:v19]), [:v19])
    wait(2h)
    tab = crew.cora.open_tab("/jobs")
    expect bar_style(tab, "danger") == "left: 37.5%; width: 62.5%;"
    tab.click("The day after")
    expect bar_style(tab, "danger") == "left: 0%; width: 100%;"
  })
}

test "a job that was approved long ahead stays on the schedule, however many come after it" {
  set_time_limit(2m)
  play(() => {
    crew = Crew()
    crew.tess.send(Server.requests.withdraw(seen_by(crew.tess, ask(crew.tess, [:v3])), ""))
    _ = crew.approved(crew.tess, mill_lane, 33, 35)
    for _ in 0..500 { _ = ask(crew.theo, [:v19], 72, 73) }
    numbers = crew.sam.send(Server.jobs.recent()).map(job => job.number)
    expect numbers.size == 501 and numbers.min() == 2 and numbers.max() == 502
  })
}
