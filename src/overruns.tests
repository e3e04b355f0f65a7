import test_tabs { css }
import server/scenarios { becomes_true, wait }
import ./crew {
  close, Crew, hour, mill_lane, plan_for, race, refusal, reopen, seen_by, signing, status,
  tannery_row, with_v9_shut,
}
import ./jobs
import ./main { play }
import ./reviews
import ./valves

with scenarios

// Tess has Mill Lane shut off until 11:00, as job 1.
fn at_work() -> Crew {
  crew = Crew()
  close(crew.tess, crew.approved(crew.tess, mill_lane), mill_lane)
  crew
}

test "an overrun holds up the next crew, which keeps its approval" {
  play(() => {
    crew = at_work()
    next = crew.approved(crew.theo, tannery_row, 11, 13)
    wait(2h)
    expect status(crew.cora, 1) is :overrun and status(crew.cora, next) is :held_up
    expect refusal(crew.theo, Server.valves.begin_closing(next, :v11))
      .starts_with("Another crew still has valves shut. Together with job 1 (which is overrunning)")
    expect refusal(crew.tess, Server.overruns.ask_for_time(1, hour(12)))
      .starts_with("Refused. Together with job 2")

    reopen(crew.tess, 1, [:v14, :v9])
    close(crew.theo, next, tannery_row)
    expect status(crew.cora, 1) is :overrun
    reopen(crew.tess, 1, [:v12])
    expect status(crew.cora, 1) is :restored
  })
}

test "if an overrun leaves room for one of two crews, and both start at once, just one closes" {
  play(() => {
    crew = Crew()
    close(crew.tess, crew.approved(crew.tess, [:v9], 9, 10), [:v9])
    racers = [
      (copy crew.tess, Server.valves.begin_closing(crew.approved(crew.tess, [:v10], 10, 12), :v10)),
      (copy crew.theo, Server.valves.begin_closing(crew.approved(crew.theo, [:v11], 10, 12), :v11)),
    ]
    wait(1h)
    _ = race(racers)
    statuses = [2, 3].map(job => status(crew.cora, job))
    expect statuses.has(:closing) and statuses.has(:held_up)
  })
}

test "an overrun has no known end, so it refuses later work that clashes, and only that" {
  play(() => {
    crew = at_work()
    wait(2h)
    expect refusal(crew.theo, Server.requests.submit(plan_for(tannery_row, 48, 50), ""))
      .starts_with("Refused.")
    close(crew.theo, crew.approved(crew.theo, [:v19], 11, 12), [:v19])
  })
}

test "asking for more time gives none until everyone has signed again" {
  play(() => {
    crew = Crew()
    close(crew.tess, crew.approved(crew.tess, mill_lane), [:v9])
    crew.tess.send(Server.overruns.ask_for_time(1, hour(12)))
    close(crew.tess, 1, [:v12])
    wait(2h)
    expect refusal(crew.tess, Server.valves.begin_closing(1, :v14))
      .starts_with("The approved time is over")
    expect refusal(crew.cora, signing(crew.cora, 1)).contains("signs last")
    crew.approve(1)
    close(crew.tess, 1, [:v14])
    expect status(crew.cora, 1) is :isolated
  })
}

test "more time is only for its technician, for a later end, and while valves are shut" {
  play(() => {
    crew = at_work()
    asking = Server.overruns.ask_for_time(1, hour(12))
    expect crew.cora.send(asking) fails e and e.kind is :forbidden
    expect refusal(crew.tess, Server.overruns.ask_for_time(1, hour(11))).contains("no more time")
    expect refusal(crew.tess, Server.overruns.ask_for_time(1, hour(34))).contains("24 hours")
    crew.tess.send(asking)
    reopen(crew.tess, 1, mill_lane)
    expect refusal(crew.tess, asking).contains("has valves shut")
    expect refusal(crew.sam, signing(crew.sam, 1)) == "The water is already back on."

    // What's shown is the approval that she worked under.
    shown = crew.tess.send(Server.jobs.detail(1))
    expect shown.summary.standing == plan_for(mill_lane)
      and shown.approvals.all(it => it.signed is not none)
  })
}

test "she asks for more time from the street, and sees each answer" with test_tabs {
  play(() => {
    crew = at_work()
    wait(2h + 10m)
    tess = crew.tess.open_tab("/jobs/1/valves")
    expect tess.is_visible("Time ran out at 11:00")
    tess.click("Ask for more time")
    expect tess.texts(css("dialog .confirm-step")) == ["Until 12:00", "Until 12:30", "Until 13:30"]
    tess.click("Until 13:30")
    expect tess.is_visible("Asked for until 13:30. Not approved yet.")
    sam = crew.sam.open_tab("/jobs/1")
    expect sam.is_visible("Mon 1 Mar, 09:00 to 13:30 · Tess")
    expect sam.texts(css(".alert")) == [
      "The water was due back on Mon 1 Mar, 11:00. Still shut: V9, V12 and V14.",
      "Tess asks for more time, until Mon 1 Mar, 13:30. Everyone has to sign again.",
    ]

    crew.sam.send(Server.reviews.send_back(seen_by(crew.sam, 1), "Noon at the latest."))
    wait(5s)
    expect tess.is_visible("No more time: Noon at the latest.")
    tess.click("Ask for more time")
    tess.click("Until 12:00")
    crew.approve(1)
    expect becomes_true(5s, () => tess.texts(css(".deadline")) == ["Water on by 12:00 50 min left"])
  })
}

test "a job's page shows more time while it's in review, and the lists show the permit"
    with test_tabs {
  play(() => {
    crew = with_v9_shut(minute: 0)
    crew.tess.send(Server.overruns.ask_for_time(1, hour(13)))
    page = crew.lia.open_tab("/jobs/1")
    expect page.is_visible("Mon 1 Mar, 09:00 to 13:00 · Tess")
    expect page.texts(css(".approvals small")) == ["Not signed", "Signs last"]
    expect crew.lia.open_tab("/jobs").texts(css(".who small"))
      == ["09:00 to 11:00 · Closing valves"]
    today = crew.lia.open_tab("/")
    expect today.has_text(css("article"), "Mon 1 Mar, 09:00 to 11:00")
    expect today.is_visible("More time is waiting for supervisor")

    crew.sam.send(Server.reviews.send_back(seen_by(crew.sam, 1), "Too late."))
    expect becomes_true(5s, () => page.is_visible("Mon 1 Mar, 09:00 to 11:00 · Tess"))
    expect page.texts(css(".approvals small"))
      == ["Signed by Sam, Mon 1 Mar, 09:00", "Signed by Cora, Mon 1 Mar, 09:00"]
    expect page.is_visible("More time was declined by Sam (Supervisor): Too late.")
  })
}
