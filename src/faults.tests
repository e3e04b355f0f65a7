import test_tabs { css }
import server/scenarios { becomes_true, checkpoint, kill, start, wait }
import ./account { signed_in }
import ./crew {
  after_the_report, ask, at_v12, close, Crew, give_role, hour, mail_to, mill_lane, plan_for,
  read_and_press, refusal, reopen, report_faulty, seen_by, shut_for, signing, status,
}
import ./main { play }
import ./overruns
import ./requests
import ./reviews
import ./turners
import ./valves

with scenarios

const v12_holds_it_up = "V12 is faulty, so this job can't close any valve."

test "a valve that won't shut is recorded open and faulty once she has wound it back"
    with test_tabs {
  set_time_limit(2m)
  play(() => {
    crew = at_v12(minute: 0)
    tess = crew.tess.open_tab("/jobs/1/valves")
    read_and_press(tess, "Close V12", "V12 won't shut")
    read_and_press(tess, "Open V12", "Go back")
    read_and_press(tess, "Close V12", "V12 won't shut")
    expect tess.is_visible("Wind it fully open, slowly") and shut_for(crew, 1) == [:v9, :v12]
    read_and_press(tess, "Open V12", "V12 is fully open")

    expect shut_for(crew, 1) == [:v9] and status(crew.sam, 1) is :held_up
    expect tess.texts(css(".valve-strip li")) == ["V9 shut", "V12 faulty", "V14 open"]
    expect tess.texts(css("h1")) == ["Leave V12 as it is"] and tess.is_visible(v12_holds_it_up)
    expect crew.tess.send(Server.turners.warnings()).is_empty()
    for valve in [Valve.v12, :v14] {
      expect refusal(crew.tess, Server.valves.begin_closing(1, valve)) == v12_holds_it_up
    }

    sam = crew.sam.open_tab("/jobs/1")
    expect sam.texts(css(".alert")) == ["Shut now: V9.", v12_holds_it_up]
    expect sam.texts(css(".history span"))[0]
      == "Tess reported that V12 won't shut, and confirmed it fully open"

    wait(1h)
    crew.cora.send(Server.faults.mark_repaired(1))
    expect becomes_true(5s, () => tess.texts(css("h1")) == ["Go to V12"])
    read_and_press(tess, "Go to V12", "I'm at V12")
    expect tess.texts(css("h1")) == ["Close V12"]
  })
}

test "only its technician reports a valve, and only the one that she's closing" {
  play(() => {
    crew = at_v12(minute: 0)
    for valve in [Valve.v9, :v14] {
      expect refusal(crew.tess, Server.faults.report(1, valve)) == out_of_step
    }

    for other in [copy crew.theo, copy crew.cora] {
      expect other.send(Server.faults.report(1, :v12)) fails e and e.kind is :forbidden
    }

    crew.tess.send(each(Server.valves.confirm_closed(1, :v12), Server.valves.begin_reopening(1)))
    expect refusal(crew.tess, Server.faults.report(1, :v12)) == out_of_step
    expect shut_for(crew, 1) == [:v9, :v12]
  })
}

test "she can report it after the approved end, or in another role, and then reopen and finish"
    with test_tabs {
  play(() => {
    crew = at_v12(minute: 0)
    if each(true, false) { wait(3h) } else { give_role("tess", :supervisor) }

    expect not crew.cora.open_tab("/jobs/1/valves").is_visible("V12 won't shut")
    tess = crew.tess.open_tab("/jobs/1/valves")
    read_and_press(tess, "Don't start on V12", "V12 won't shut")
    read_and_press(tess, "Open V12", "V12 is fully open")
    read_and_press(tess, "Leave V12 as it is", "Stop and reopen")
    read_and_press(tess, "Put the water back on?", "Yes, reopen")
    read_and_press(tess, "Open V9", "V9 is open")
    read_and_press(tess, "The water is back on", "Couldn't tell")
    expect status(crew.sam, 1) is :finished
  })
}

test "a job whose first valve won't shut has nothing shut, and can be finished" with test_tabs {
  play(() => {
    crew = Crew()
    report_faulty(crew.tess, crew.approved(crew.tess, mill_lane), :v9)
    expect shut_for(crew, 1).is_empty() and status(crew.sam, 1) is :held_up
    tab = each(copy crew.tess, copy crew.cora).open_tab("/jobs/1/valves")
    read_and_press(tab, "Leave V9 as it is", "Finish the job")
    read_and_press(tab, "Finish the job?", "Yes, finish")
    read_and_press(tab, "The water is back on", "Couldn't tell")
    expect status(crew.sam, 1) is :finished
  })
}

test "with nothing shut she never overruns, and can get more time to wait for the repair" {
  play(() => {
    crew = Crew()
    report_faulty(crew.tess, crew.approved(crew.tess, mill_lane), :v9)
    wait(2h)
    expect status(crew.sam, 1) is :held_up
    crew.cora.send(Server.faults.mark_repaired(1))
    expect status(crew.sam, 1) is :restored
    crew.tess.send(Server.overruns.ask_for_time(1, hour(12)))
    crew.approve(1)
    close(crew.tess, 1, mill_lane)
  })
}

test "a fault holds up another crew's approved job, until the control room repairs it" {
  play(() => {
    crew = at_v12(minute: 0)
    next = crew.approved(crew.theo, [:v10, :v12, :v13], 14, 16)
    crew.tess.send(Server.faults.report(1, :v12))
    reopen(crew.tess, 1, [:v9])
    crew.tess.send(Server.valves.finish(1, :unknown))
    expect status(crew.theo, next) is :held_up

    wait(5h)
    kill()
    start([])
    expect status(crew.theo, next) is :held_up
    expect refusal(crew.theo, Server.valves.begin_closing(next, :v10)) == v12_holds_it_up
    for other in [copy crew.sam, copy crew.tess, signed_in("admin")] {
      expect other.send(Server.faults.mark_repaired(1)) fails e and e.kind is :forbidden
    }

    crew.cora.send(Server.faults.mark_repaired(1))
    close(crew.theo, next, [:v10, :v12, :v13])
  })
}

test "a stale screen can't repair a valve that has been reported again" {
  play(() => {
    crew = after_the_report()
    crew.cora.send(Server.faults.mark_repaired(1))
    report_faulty(crew.tess, 1, :v12)
    expect refusal(crew.cora, Server.faults.mark_repaired(1)).contains("already been")
    expect crew.cora.send(Server.faults.mark_repaired(3)) fails e and e.kind is :not_found
    expect status(crew.sam, 1) is :held_up
  })
}

const v12_refusal = "Refused. V12 is faulty, and can't be closed."

test "a request that includes a faulty valve is refused, and keeps its signatures" with test_tabs {
  play(() => {
    crew = at_v12(minute: 0)
    (waiting, signed) = (ask(crew.theo, [:v12], 33, 35), ask(crew.theo, [:v3, :v12], 36, 37))
    crew.sam.send(signing(crew.sam, signed))
    elsewhere = ask(crew.theo, [:v19])
    crew.tess.send(Server.faults.report(1, :v12))

    plan = plan_for([:v19, :v12], 40, 41)
    changing = Server.requests.change(seen_by(crew.theo, elsewhere), plan, "")
    expect refusal(crew.theo, Server.requests.submit(plan, "")) == v12_refusal
    expect refusal(crew.theo, changing) == v12_refusal
    expect refusal(crew.sam, signing(crew.sam, waiting)) == v12_refusal
    expect refusal(crew.cora, signing(crew.cora, signed)) == v12_refusal
    expect [waiting, signed, elsewhere].map(job => status(crew.theo, job))
      == [:refused, :refused, :in_review]
    sam = crew.sam.open_tab("/jobs/{waiting}")
    expect sam.texts(css(".alert")) == [v12_refusal] and not sam.is_visible("Approve")

    crew.cora.send(Server.faults.mark_repaired(1))
    crew.sam.send(signing(crew.sam, waiting))
    crew.cora.send(signing(crew.cora, signed))
    expect status(crew.theo, signed) is :approved
  })
}

test "a fault never stops more time" {
  play(() => {
    crew = after_the_report()
    crew.tess.send(Server.overruns.ask_for_time(1, hour(12)))
    expect crew.sam.send(Server.jobs.detail(1)).summary.may_sign
    crew.approve(1)
    shown = crew.tess.send(Server.jobs.detail(1)).summary
    expect shown.standing == plan_for(mill_lane, to: 12) and shown.status is :held_up
  })
}

// ## Mail

const v12_mail = "V12 has been reported faulty."

test "a fault is mailed once to the control room, and once to a technician whose jobs it stops" {
  play(() => {
    crew = at_v12(minute: 0)
    _ = crew.approved(crew.theo, [:v10, :v12, :v13], 14, 16)
    _ = ask(crew.theo, [:v12], 33, 35)
    _ = ask(crew.tess, [:v12], 36, 37)
    wait(1m)
    since = checkpoint()
    crew.tess.send(Server.faults.report(1, :v12))
    expect mail_to("cora", since) == [v12_mail]

    kill()
    start([])
    crew.cora.send(Server.faults.mark_repaired(1))
    for name in ["cora", "theo"] { expect mail_to(name, since) == [v12_mail] }
    for name in ["tess", "sam", "lia", "finn"] { expect mail_to(name, since).is_empty() }
  })
}

type Standing = waiting | approved | sent_back | withdrawn | lapsed | elsewhere

test "a technician is mailed a fault only if her job could otherwise have gone ahead" {
  play(() => {
    (crew, standing) = (at_v12(minute: 0), Standing.all[each(0..6)])
    job = ask(crew.theo, if standing is :elsewhere { [:v19] } else { [:v12] }, 11, 12)
    match standing {
      :waiting => {}
      :approved | :lapsed | :elsewhere => crew.approve(job)
      :sent_back => crew.sam.send(Server.reviews.send_back(seen_by(crew.sam, job), "No."))
      :withdrawn => crew.theo.send(Server.requests.withdraw(seen_by(crew.theo, job), ""))
    }

    wait(if standing is :lapsed { 3h } else { 1m })
    since = checkpoint()
    crew.tess.send(Server.faults.report(1, :v12))
    expect mail_to("theo", since) == if standing is :waiting | :approved { [v12_mail] } else { [] }
  })
}

test "a report is recorded once, and mailed, even if the server crashes or its disk fails" {
  set_time_limit(5m)
  play(() => {
    (crew, reporting) = (at_v12(minute: 0), Server.faults.report(1, :v12))
    same_call = crew.tess.with_header("idempotency-key", "k1")
    since = checkpoint()
    _ = simulate(() => same_call.post_call(reporting))
    same_call.send(reporting)
    expect shut_for(crew, 1) == [:v9] and crew.cora.send(Server.faults.unrepaired()).size == 1
    wait(1m)
    expect mail_to("cora", since).has(v12_mail)
  })
}
