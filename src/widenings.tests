import calls { ExportCall }
import server/scenarios { checkpoint, wait }
import ../share/town { Valve }
import ./crew {
  after_the_report, around_v12, close, Crew, give_role, hour, mail_to, mill_lane, nearly_widened,
  plan_for, race, refusal, reopen, seen_by, shut_for, signers, signing, status,
}
import ./faults
import ./jobs
import ./main { play }
import ./overruns
import ./requests
import ./reviews
import ./valves

with scenarios

fn widening(chosen: [Valve] = around_v12, until: Moment = hour(12)) -> ExportCall<()> {
  Server.widenings.ask(1, chosen, until)
}

test "no added valve is closed until every desk of the new footprint has signed" {
  play(() => {
    crew = after_the_report()
    crew.tess.send(widening())
    expect signers(crew.lia) == ["", "", ""]
    crew.sam.send(signing(crew.sam, 1))
    expect refusal(crew.cora, signing(crew.cora, 1)).contains("signs last")
    crew.finn.send(signing(crew.finn, 1))
    expect refusal(crew.tess, Server.valves.begin_closing(1, :v10)) != ""
    crew.cora.send(signing(crew.cora, 1))
    expect signers(crew.lia) == ["Sam", "Finn", "Cora"] and shut_for(crew, 1) == [:v9]

    close(crew.tess, 1, [:v10, :v13, :v14])
    reopen(crew.tess, 1, around_v12)
    crew.tess.send(Server.valves.finish(1, :leak_here))
    expect crew.cora.send(Server.faults.unrepaired()).map(report => report.valve) == [:v12]
  })
}

test "a widening keeps what's shut, the footprint and the time, and has no faulty valve" {
  play(() => {
    crew = after_the_report()
    before = crew.tess.send(Server.jobs.detail(1))
    refusals: List<(ExportCall<()>, Str)> = [
      (widening([:v4, :v7, :v10, :v13, :v14]), "has to include V9"),
      (widening([:v9, :v10, :v12, :v13, :v14]), "V12 is faulty"),
      (widening([:v9, :v14]), "has to cut off Mill Lane"),
      (widening(mill_lane), "already approved"),
      (widening(until: hour(10) + 30m), "before the approved end"),
      (widening(until: hour(33) + 1ms), "24 hours"),
    ]
    for (call, reason) in refusals { expect refusal(crew.tess, call).contains(reason) }
    for other in [copy crew.theo, copy crew.cora] {
      expect other.send(widening()) fails e and e.kind is :forbidden
    }

    expect crew.tess.send(Server.jobs.detail(1)) == before
    crew.tess.send(widening(until: each(hour(11), hour(33))))
  })
}

test "she can widen from her first valve until reopening, between closures, with a supervisor" {
  play(() => {
    crew = Crew()
    _ = crew.approved(crew.tess, mill_lane)
    expect refusal(crew.tess, widening()).starts_with("The work hasn't begun")
    crew.tess.send(Server.valves.begin_closing(1, :v9))
    expect refusal(crew.tess, widening()).starts_with("First confirm the valve")
    crew.tess.send(Server.valves.confirm_closed(1, :v9))
    crew.tess.send(widening())
    give_role("tess", :technician)
    expect refusal(crew.tess, widening(until: hour(13))).starts_with("You have no supervisor")
    crew.tess.send(Server.widenings.take_back(1))
  })
}

test "a widening is refused if it clashes, and reserves nothing while it waits" {
  play(() => {
    crew = after_the_report()
    _ = crew.approved(crew.theo, [:v15], 11, 13)
    expect refusal(crew.tess, widening())
      .starts_with("Refused. Together with job 2, this would cut off 53 properties")
    crew.tess.send(widening(until: hour(11)))
    expect refusal(crew.tess, Server.overruns.ask_for_time(1, hour(12))).contains("job 2")

    in_the_way = crew.approved(crew.theo, [:v13], 10, 11)
    expect refusal(crew.sam, signing(crew.sam, 1))
      .starts_with("Refused. This needs V13 at the same time as job 3")
    crew.theo.send(Server.requests.withdraw(seen_by(crew.theo, in_the_way), ""))
    crew.approve(1)
  })
}

test "once it's approved, the valves that it dropped are free" {
  play(() => {
    crew = nearly_widened()
    crew.cora.send(Server.faults.mark_repaired(1))
    asking = Server.requests.submit(plan_for([:v12]), "")
    expect refusal(crew.theo, asking).contains("This needs V12")
    crew.cora.send(signing(crew.cora, 1))
    expect refusal(crew.theo, asking) == ""
  })
}

test "widening again, or asking for more time, drops its signatures unless nothing changes" {
  play(() => {
    crew = nearly_widened()
    stale = signing(crew.cora, 1)
    crew.tess.send(each(widening(), Server.overruns.ask_for_time(1, hour(12))))
    expect signers(crew.lia) == ["Sam", "Finn", ""]

    (call, chosen, until) = each(
      (Server.overruns.ask_for_time(1, hour(12) + 30m), copy around_v12, hour(12) + 30m),
      (widening(around_v12.reversed()), around_v12.reversed(), hour(12)),
    )
    crew.tess.send(call)
    plan = seen_by(crew.sam, 1).value.last_asked
    expect plan.valves == chosen and plan.period.end == until and signers(crew.lia) == ["", "", ""]
    for person in [copy crew.sam, copy crew.finn] { person.send(signing(person, 1)) }
    expect refusal(crew.cora, stale) != ""
  })
}

test "it replaces a request for more time, which doesn't come back with the old approval" {
  play(() => {
    crew = after_the_report()
    crew.tess.send(Server.overruns.ask_for_time(1, hour(14)))
    crew.sam.send(signing(crew.sam, 1))
    crew.tess.send(widening())
    expect seen_by(crew.sam, 1).value.last_asked == plan_for(around_v12, to: 12)
    expect signers(crew.lia) == ["", "", ""]
    crew.tess.send(Server.widenings.take_back(1))
    expect not crew.sam.send(Server.jobs.detail(1)).summary.is_in_review
  })
}

type Ending = taken_back | sent_back | lapsed | called_off | opened

test "however a widening ends unapproved, the old approval goes on" {
  play(() => {
    (crew, ending) = (nearly_widened(), Ending.all[each(0..5)])
    wait(1m)
    since = checkpoint()
    match ending {
      :taken_back => crew.tess.send(Server.widenings.take_back(1))
      :sent_back => crew.cora.send(Server.reviews.send_back(seen_by(crew.cora, 1), "No."))
      :lapsed => wait(3h)
      :called_off => crew.cora.send(Server.valves.begin_reopening(1))
      :opened => reopen(crew.tess, 1, [:v9])
    }

    shown = crew.cora.send(Server.jobs.detail(1)).summary
    expect shown.standing == plan_for(mill_lane) and signers(crew.lia) == ["Sam", "Cora"]
    expect shown.needed.all(valve => mill_lane.has(valve))
    if ending is :taken_back | :sent_back { expect shown.status is :held_up }
    expect refusal(crew.cora, signing(crew.cora, 1)) != ""
    expect refusal(crew.tess, Server.widenings.take_back(1)) == "This job has no widening waiting."
    expect not mail_to("tess", since).has("Job 1 is approved.")
    expect mail_to("finn", since).is_empty()
    if ending is :opened { return }

    // More time is then for the old valves.
    crew.tess.send(Server.overruns.ask_for_time(1, hour(14)))
    crew.approve(1)
    expect crew.cora.send(Server.jobs.detail(1)).summary.standing == plan_for(mill_lane, to: 14)
  })
}

test "once she's called off, she can't widen again, and one press records her valve open" {
  play(() => {
    crew = nearly_widened()
    crew.cora.send(Server.valves.begin_reopening(1))
    expect refusal(crew.cora, signing(crew.cora, 1)) == "This widening has been dropped."
    expect refusal(crew.tess, widening()).starts_with("Its reopening has begun")
    reopen(crew.tess, 1, [:v9])
    expect status(crew.cora, 1) is :restored
  })
}

test "she closes nothing while it waits, and goes on with the old valves once it's dropped" {
  play(() => {
    crew = nearly_widened()
    crew.cora.send(Server.faults.mark_repaired(1))
    expect refusal(crew.tess, Server.valves.begin_closing(1, :v12))
      == "Close nothing while your widening is waiting."
    if each(true, false) {
      crew.tess.send(Server.widenings.take_back(1))
    } else {
      crew.cora.send(Server.reviews.send_back(seen_by(crew.cora, 1), "It's repaired."))
    }

    close(crew.tess, 1, [:v12, :v14])
    expect refusal(crew.tess, widening()).contains("has to include V12")
  })
}

test "a fault in a waiting widening refuses it and is mailed, but doesn't stop more time" {
  play(() => {
    crew = nearly_widened()
    crew.theo.send(Server.valves.begin_closing(crew.approved(crew.theo, [:v13]), :v13))
    wait(1m)
    since = checkpoint()
    crew.theo.send(Server.faults.report(2, :v13))
    crew.theo.send(Server.valves.finish(2, :unknown))
    expect mail_to("tess", since) == ["V13 has been reported faulty."]
    expect refusal(crew.cora, signing(crew.cora, 1)).starts_with("Refused. V13 is faulty")
    expect refusal(crew.tess, widening()).starts_with("Refused. V13 is faulty")

    if each(true, false) { crew.tess.send(Server.overruns.ask_for_time(1, hour(13))) }
    crew.cora.send(Server.faults.mark_repaired(2))
    crew.approve(1)
    close(crew.tess, 1, [:v10, :v13])
  })
}

test "each desk is mailed a widening in its turn, and the technician its approval" {
  play(() => {
    crew = after_the_report()
    wait(1m)
    since = checkpoint()
    crew.tess.send(widening())
    for name in ["sam", "finn"] {
      expect mail_to(name, since) == ["Job 1 is waiting for your signature."]
    }

    expect mail_to("cora", since).is_empty() and mail_to("lia", since).is_empty()
    crew.approve(1)
    expect mail_to("tess", since) == ["Job 1 is approved."]
  })
}

test "if the last signature races her taking it back, or a clashing approval, just one wins" {
  play(() => {
    crew = nearly_widened()
    rival = crew.theo.send(Server.requests.submit(plan_for([:v13]), ""))
    crew.sam.send(signing(crew.sam, rival))
    racers = [
      (copy crew.cora, signing(crew.cora, 1)),
      each(
        (copy crew.tess, Server.widenings.take_back(1)),
        (copy crew.cora, signing(crew.cora, rival)),
      ),
    ]
    statuses = race(racers)
    expect statuses.count(code => code == 200) == 1 and statuses.all(code => code < 500)
    approved = crew.cora.send(Server.jobs.detail(1)).summary.standing.valves
    expect approved == if statuses[0] == 200 { around_v12 } else { mill_lane }
  })
}
