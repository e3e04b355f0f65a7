// A crew that's called off may have no signal, and go on to shut the valve that it's standing at.
import test_tabs { BrowserTab, css }
import server/scenarios { becomes_true, wait }
import ./crew { Crew, close, mill_lane, refusal, seen_open }
import ./fieldwork
import ./jobs
import ./main { play }
import ./turners
import ./valves

with scenarios

const v9_warning = "V9 is recorded open. If you shut it, ring the control room now."

// Tess has pressed "I'm at V9" for job 1.
fn at_v9() -> Crew {
  crew = Crew()
  crew.tess.send(Server.valves.begin_closing(crew.approved(crew.tess, mill_lane), :v9))
  crew
}

fn record_open(cora: BrowserTab, valve: Str, witness: Str) {
  cora.type("Who saw {valve} open?", witness)
  cora.click("Record {valve} open")
}

test "the control room has to give a name, and confirm that she's been told to stop"
    with test_tabs {
  play(() => {
    crew = at_v9()
    crew.cora.send(Server.valves.begin_reopening(1))
    cora = crew.cora.open_tab("/jobs/1/valves")
    cora.click("Tess has been told to stop")
    for name in ["", "   ", "é".repeat(101)] {
      record_open(cora, "V9", name)
      expect cora.is_visible("Enter a name of up to 100 characters.")
    }

    cora.click("Tess has been told to stop")
    record_open(cora, "V9", "Theo Marsh")
    expect cora.is_visible("Confirm that the technician has been told to stop.")
    expect cora.texts(css(".valve-strip .shut")) == ["V9 shut"]
    expect refusal(crew.cora, Server.valves.finish(1, :unknown)).starts_with("Reopen V9")

    cora.click("Tess has been told to stop")
    record_open(cora, "V9", "Theo Marsh")
    expect cora.texts(css("h1")) == ["The water is back on"]
    cora.click("Job 1")
    expect cora.texts(css(".history li:first-child > *"))
      == ["Mon 1 Mar, 09:00", "Cora recorded V9 open, as seen by Theo Marsh"]
  })
}

test "the server takes a name of 1 to 100 characters, whatever the page sends" {
  play(() => {
    crew = at_v9()
    (name, is_good) = each(
      ("", false),
      ("   ", false),
      ("é".repeat(101), false),
      ("T", true),
      ("é".repeat(100), true),
    )
    body = "\{\"number\":1,\"valve\":\"v9\",\"was_told_to_stop\":true,\"witness\":\"{name}\"}"
    reply =
      crew.cora.with_header("idempotency-key", "k1").post("/_calls/valves/confirm_seen_open", body)
    expect (reply.status() == 200) == is_good
    expect crew.cora.send(Server.fieldwork.for_job(1)).shut.is_empty() == is_good
  })
}

test "when her signal returns, she's told that her valve is recorded open" with test_tabs {
  play(() => {
    crew = at_v9()
    tess = crew.tess.open_tab("/jobs/1/valves")
    tess.set_network(:offline)
    crew.cora.send(Server.valves.begin_reopening(1))
    crew.cora.send(seen_open(1, :v9))
    crew.cora.send(Server.valves.finish(1, :unknown))
    finished = crew.cora.send(Server.jobs.detail(1))

    wait(2s)
    if each(false, true) { tess.click("V9 is shut") }
    wait(each(5s, 5m))  // Her phone stops sending the press after 30 seconds.
    tess.set_network(:ok)
    expect becomes_true(1m, () => tess.texts(css("main")) == [v9_warning])
    wait(1m)
    tess.reload()
    expect tess.texts(css("main")) == [v9_warning]
    expect crew.cora.send(Server.jobs.detail(1)) == finished
    expect crew.cora.open_tab("/jobs/1/valves").texts(css("h1")) == ["Leave the valves as they are"]
  })
}

test "she's warned only if she hadn't confirmed the valve, and opens the next with one press"
    with test_tabs {
  play(() => {
    (crew, has_confirmed) = (Crew(), each(true, false))
    close(crew.tess, crew.approved(crew.tess, mill_lane), [:v9])
    crew.tess.send(Server.valves.begin_closing(1, :v12))
    if has_confirmed { crew.tess.send(Server.valves.confirm_closed(1, :v12)) }
    crew.cora.send(Server.valves.begin_reopening(1))
    cora = crew.cora.open_tab("/jobs/1/valves")
    cora.click("Tess has been told to stop")
    record_open(cora, "V12", "Theo Marsh")
    expect cora.value("Who saw V9 open?") == ""
      and not cora.is_checked("Tess has been told to stop")

    warnings: List<Text> = if has_confirmed {
      []
    } else {
      ["V12 is recorded open. If you shut it, ring the control room now."]
    }

    tess = crew.tess.open_tab("/jobs/1/valves")
    expect tess.texts(css("h1")) == warnings + ["Open V9"]
    wait(2s)
    tess.click("V9 is open")
    expect tess.texts(css("h1")) == warnings + ["The water is back on"]
  })
}

test "however far she got, she's warned of just the unconfirmed valve that someone else opened" {
  set_time_limit(2m)
  play(() => {
    crew = Crew()
    job = crew.approved(crew.tess, mill_lane)
    (confirmed, is_at_next) = each((0, true), (1, false), (1, true), (2, false))
    close(crew.tess, job, mill_lane[..confirmed])
    next = mill_lane[confirmed]
    if is_at_next { crew.tess.send(Server.valves.begin_closing(job, next)) }

    shut = crew.tess.send(Server.fieldwork.for_job(job)).shut
    var is_warned = false
    for valve in shut.reversed() {
      is_by_cora = each(true, false)
      if is_by_cora {
        crew.cora.send(seen_open(job, valve))
      } else {
        crew.tess.send(Server.valves.confirm_open(job, valve))
      }

      if is_by_cora and valve == next { is_warned = true }
      expect crew.tess.send(Server.fieldwork.for_job(job)).turner_warnings
        == if is_warned { [next] } else { [] }
      expect crew.cora.send(Server.fieldwork.for_job(job)).turner_warnings.is_empty()
    }
  })
}

test "Today repeats her warning for 24 hours from when the valve was recorded open" with test_tabs {
  play(() => {
    crew = Crew()
    close(crew.tess, crew.approved(crew.tess, [:v12, :v9]), [:v12])
    crew.tess.send(Server.valves.begin_closing(1, :v9))
    crew.cora.send(Server.valves.begin_reopening(1))
    wait(1h)
    tess = crew.tess.open_tab("/")
    expect tess.count(css(".turner-warning")) == 0
    crew.cora.send(seen_open(1, :v9))
    expect becomes_true(5s, () => tess.texts(css(".turner-warning")) == [v9_warning])
    tess.close()

    // Neither a valve that she had confirmed nor the job's end starts the 24 hours again.
    wait(1h)
    crew.cora.send(seen_open(1, :v12))
    crew.cora.send(Server.valves.finish(1, :unknown))
    for other in [copy crew.cora, copy crew.theo] {
      expect other.send(Server.turners.warnings()).is_empty()
    }

    wait(22h + 58m)
    next_day = crew.tess.open_tab("/")
    expect next_day.texts(css(".turner-warning")) == [v9_warning]
    wait(3m)
    expect next_day.count(css(".turner-warning")) == 0
    expect crew.tess.send(Server.fieldwork.for_job(1)).turner_warnings == [:v9]
  })
}
