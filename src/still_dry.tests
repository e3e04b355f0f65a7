// A job's streets can stay dry after its valves are open, because of another job's.
import test_tabs { css }
import server/scenarios { wait }
import ./crew {
  close, Crew, hour, read_and_press, refusal, reopen, report_faulty, seen_by, signing, status,
}
import ./faults
import ./main { play }
import ./overruns
import ./reviews

with scenarios

const still_dry = "Meadow Walk is still dry for job 2."

// Job 1 is Tess's, for Meadow Walk. Theo's job 2 has the whole south bank cut off until 15:00.
fn both_shut() -> Crew {
  crew = Crew()
  close(crew.tess, crew.approved(crew.tess, [:v18]), [:v18])
  close(crew.theo, crew.approved(crew.theo, [:v14, :v15], to: 15), [:v14, :v15])
  crew
}

test "her job says that its valves are open until its street has water" with test_tabs {
  play(() => {
    crew = both_shut()
    reopen(crew.tess, 1, [:v18])
    street = crew.tess.open_tab("/jobs/1/valves")
    expect street.texts(css(".step > *"))
      == ["Your valves are open", still_dry, "What did you find?"]
    (today, page) = (crew.lia.open_tab("/"), crew.lia.open_tab("/jobs/1"))
    schedule = crew.lia.open_tab("/jobs")
    expect today.texts(css(".job-status")) == ["Valves open", "Valves shut"]
    expect schedule.texts(css(".who small"))[1] == "09:00 to 11:00 · Valves open"
    expect page.texts(css("header > .job-status")) == ["Valves open"] and page.is_visible(still_dry)
    for tab in [street, today, page, schedule] { expect not tab.screen().contains("back on") }

    reopen(crew.theo, 2, [:v15])
    wait(3s)
    expect street.texts(css(".step > *")) == ["The water is back on", "What did you find?"]
    expect today.texts(css(".job-status")) == ["Water back on", "Reopening"]
    expect schedule.texts(css(".who small"))[1] == "09:00 to 11:00 · Water back on"
    expect page.texts(css("header > .job-status")) == ["Water back on"]
    expect not page.is_visible(still_dry)
  })
}

test "she can finish while it's still dry" with test_tabs {
  play(() => {
    crew = both_shut()
    reopen(crew.tess, 1, [:v18])
    street = crew.tess.open_tab("/jobs/1/valves")
    read_and_press(street, "Your valves are open", "No leak in this stretch")
    expect status(crew.tess, 1) is :finished
  })
}

test "a reviewer who comes too late to her request for more time isn't told that it has water" {
  play(() => {
    crew = both_shut()
    crew.tess.send(Server.overruns.ask_for_time(1, hour(12)))
    reopen(crew.tess, 1, [:v18])
    for call in [signing(crew.sam, 1), Server.reviews.send_back(seen_by(crew.sam, 1), "No.")] {
      expect refusal(crew.sam, call) == "Its valves are already open."
    }
  })
}

test "nor is the water back on for a job that ran out of time with nothing shut" with test_tabs {
  play(() => {
    crew = Crew()
    report_faulty(crew.tess, crew.approved(crew.tess, [:v18]), :v18)
    close(crew.theo, crew.approved(crew.theo, [:v14, :v15], to: 15), [:v14, :v15])
    crew.cora.send(Server.faults.mark_repaired(1))
    wait(2h)
    expect status(crew.lia, 1) is :valves_open
    for path in ["/jobs/1", "/jobs/1/valves"] {
      expect crew.tess.open_tab(path).is_visible(still_dry)
    }
  })
}
