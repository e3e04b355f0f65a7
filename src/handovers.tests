import test_tabs { css }
import server/scenarios { checkpoint, wait }
import ../share/role { Role }
import ./account { signed_in }
import ./crew {
  after_the_report, around_v12, ask, close, Crew, disable, give_role, handing, harmless_refusal,
  hour, mail_to, mill_lane, plan_for, race, refusal, reopen, school_lane, seen_by, shut_for,
  signers, signing, status, tom_and_sue, with_v9_shut,
}
import ./faults
import ./fieldwork
import ./handovers
import ./jobs
import ./main { play }
import ./overruns
import ./people
import ./requests
import ./reviews
import ./valves
import ./widenings

with scenarios

fn technician_of(crew: Crew, job: Int) -> Text {
  crew.cora.send(Server.jobs.detail(job)).summary.technician
}

test "a handover changes only the job's technician, and no other job" {
  play(() => {
    crew = with_v9_shut()
    _ = crew.approved(crew.tess, [:v19], from: 10)
    (was, other) = (crew.sam.send(Server.jobs.detail(1)), crew.sam.send(Server.jobs.detail(2)))
    each(copy crew.tess, copy crew.cora).send(handing(crew, 1, "theo"))

    job = crew.sam.send(Server.jobs.detail(1))
    expect job.summary == jobs.Summary { ..was.summary, technician: "Theo" }
    expect job.request == was.request
    expect job.approvals == was.approvals and job.history[..was.history.size] == was.history
    (tess_id, theo_id) = (was.charge.technician_id, job.charge.technician_id)
    expect job.history[was.history.size..].map(it => it.event) == [:handed_over(tess_id, theo_id)]
    expect job.technician_names[tess_id] == "Tess" and job.technician_names[theo_id] == "Theo"
    expect crew.sam.send(Server.jobs.detail(2)) == other
  })
}

test "she can do nothing more to it, until it's handed back" {
  play(() => {
    crew = with_v9_shut()
    crew.tess.send(handing(crew, 1, "theo"))
    attempts = [
      Server.valves.begin_closing(1, :v12),
      Server.valves.confirm_open(1, :v9),
      Server.valves.begin_reopening(1),
      Server.overruns.ask_for_time(1, hour(12)),
      Server.widenings.ask(1, around_v12, hour(12)),
      handing(crew, 1, "tess"),
    ]
    for call in attempts {
      expect harmless_refusal(crew, crew.tess, call).starts_with("Only this job's technician")
    }

    crew.theo.send(handing(crew, 1, "tess"))
    expect refusal(crew.theo, Server.valves.begin_closing(1, :v12)) != ""
    close(crew.tess, 1, [:v12])
  })
}

test "a handover that can't be made is refused with a reason, and changes nothing" {
  play(() => {
    crew = with_v9_shut()
    for person in [copy crew.sam, copy crew.lia, copy crew.theo, signed_in("admin")] {
      expect harmless_refusal(crew, person, handing(crew, 1, "theo"))
        == "Only this job's technician or the control room can do that."
    }

    disable("theo")
    signed_in("admin").send(Server.people.invite("Ivy", "ivy@example.com", :technician))
    to_nobody = Server.handovers.hand_over(Seen.of(crew.sam.send(Server.jobs.detail(1)).charge), "")
    attempts = [
      (handing(crew, 1, "tess"), "It's already that technician's job."),
      (handing(crew, 1, "finn"), "A job can only be handed to a leak technician."),
      (to_nobody, "A job can only be handed to a leak technician."),
      (handing(crew, 1, "theo"), "That technician's account is disabled."),
      (handing(crew, 1, "ivy"), "That technician has yet to accept their invitation."),
    ]
    for (call, reason) in attempts {
      expect harmless_refusal(crew, crew.tess, call) == reason
      expect harmless_refusal(crew, crew.cora, call) == reason
    }
  })
}

test "a job that has ended can't be handed over" {
  play(() => {
    crew = Crew()
    job = crew.approved(crew.tess, mill_lane)
    if each(true, false) {
      crew.tess.send(Server.requests.withdraw(seen_by(crew.tess, job), ""))
    } else {
      close(crew.tess, job, [:v9])
      reopen(crew.tess, job, [:v9])
      crew.tess.send(Server.valves.finish(job, :no_leak))
    }

    for person in [copy crew.tess, copy crew.cora] {
      expect harmless_refusal(crew, person, handing(crew, job, "theo")) == "This job has ended."
    }
  })
}

test "it can't go to someone who has signed its request or its permit" {
  play(() => {
    (crew, progress) = (Crew(), each(0..3))
    job = ask(crew.tess, school_lane)
    crew.lia.send(signing(crew.lia, job))
    if progress >= 1 { crew.approve(job) }
    if progress == 2 {
      close(crew.tess, job, [:v4])
      crew.tess.send(Server.overruns.ask_for_time(job, hour(12)))
    }

    give_role("lia", :technician)
    expect harmless_refusal(crew, crew.tess, handing(crew, job, "lia"))
      == "Lia has signed for this job, and nobody signs for their own."
  })
}

test "she can hand her job over with any role, but not with none" {
  play(() => {
    (crew, role) = (with_v9_shut(), each(Role.fire, Role.newcomer))
    give_role("tess", role)
    expect (refusal(crew.tess, handing(crew, 1, "theo")) == "") == (role is :fire)
  })
}

test "a handover from a screen that's out of date is refused" {
  play(() => {
    (crew, _) = (with_v9_shut(), tom_and_sue())
    stale = handing(crew, 1, "tom")
    crew.tess.send(handing(crew, 1, "theo"))
    expect harmless_refusal(crew, crew.cora, stale)
      == "This job has just changed hands. Look again."
  })
}

test "his own supervisor signs, whether or not hers already has" {
  play(() => {
    (crew, (_, sue)) = (Crew(), tom_and_sue())
    job = ask(crew.tess, mill_lane)
    if each(true, false) { crew.sam.send(signing(crew.sam, job)) }
    crew.tess.send(handing(crew, job, "tom"))
    expect refusal(crew.sam, signing(crew.sam, job)) == "This request isn't yours to review."

    sue.send(signing(sue, job))
    crew.cora.send(signing(crew.cora, job))
    expect signers(crew.cora) == ["Sue", "Cora"]
  })
}

test "a request that was sent back is his to change" {
  play(() => {
    crew = Crew()
    job = ask(crew.tess, mill_lane)
    crew.sam.send(Server.reviews.send_back(seen_by(crew.sam, job), "Too early."))
    crew.tess.send(handing(crew, job, "theo"))
    expect status(crew.theo, job) is :sent_back
    change = Server.requests.change(seen_by(crew.theo, job), plan_for(mill_lane, 12, 13), "")
    expect refusal(crew.tess, change) != "" and refusal(crew.theo, change) == ""
    expect technician_of(crew, job) == "Theo" and status(crew.theo, job) is :in_review
  })
}

test "a widening keeps its signatures, and the fault keeps her name" with test_tabs {
  play(() => {
    crew = after_the_report()
    crew.tess.send(Server.widenings.ask(1, around_v12, hour(12)))
    crew.sam.send(signing(crew.sam, 1))
    crew.tess.send(handing(crew, 1, "theo"))
    crew.finn.send(signing(crew.finn, 1))
    crew.cora.send(signing(crew.cora, 1))
    expect crew.theo.open_tab("/jobs/1/valves").texts(css("h1")) == ["Go to V10"]
    expect shut_for(crew, 1) == [:v9]
    expect crew.theo.send(Server.faults.all()).map(it => (it.valve, it.reported.name))
      == [(:v12, "Tess")]
  })
}

test "if she and the control room hand it to different people at once, just one of them gets it" {
  play(() => {
    (crew, _) = (with_v9_shut(), tom_and_sue())
    racers = [(copy crew.tess, handing(crew, 1, "theo")), (copy crew.cora, handing(crew, 1, "tom"))]
    statuses = race(racers)
    expect statuses.count(code => code == 200) == 1 and statuses.all(code => code < 500)
    expect technician_of(crew, 1) == if statuses[0] == 200 { "Theo" } else { "Tom" }
  })
}

test "if a handover races her next closure, he's given the step that the record calls for" {
  play(() => {
    crew = with_v9_shut()
    racers = [
      (copy crew.tess, Server.valves.begin_closing(1, :v12)),
      (copy crew.cora, handing(crew, 1, "theo")),
    ]
    statuses = race(racers)
    expect statuses == [200, 200] or statuses == [403, 200]
    expect crew.theo.send(Server.fieldwork.for_job(1)).step
      == some(if statuses[0] == 200 { :close(:v12) } else { :go_to(:v12) })
  })
}

test "a handover is recorded once, and mailed, even if the server crashes or its disk fails" {
  set_time_limit(5m)
  play(() => {
    crew = with_v9_shut()
    (same_call, call) = (crew.tess.with_header("idempotency-key", "k1"), handing(crew, 1, "theo"))
    since = checkpoint()
    _ = simulate(() => same_call.post_call(call))
    same_call.send(call)
    history = crew.cora.send(Server.jobs.detail(1)).history
    expect history.count(it => it.event is :handed_over(_, _)) == 1
    expect technician_of(crew, 1) == "Theo" and shut_for(crew, 1) == [:v9]
    wait(1m)
    expect mail_to("theo", since).has("Job 1 has been handed to Theo.")
  })
}
