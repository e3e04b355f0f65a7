import test_tabs { css }
import server/scenarios { becomes_true, wait }
import ./crew {
  ask, close, Crew, disable, hour, mill_lane, plan_for, refusal, seen_by, signing, status,
  tannery_row,
}
import ./jobs
import ./main { play }
import ./overruns
import ./requests
import ./reviews

with scenarios

test "changing the valves or the time of an approved job sends it back to everyone" {
  play(() => {
    crew = Crew()
    job = crew.approved(crew.tess, mill_lane)
    plan = each(plan_for([:v9, :v12]), plan_for(mill_lane, from: 10), plan_for(mill_lane, to: 10))
    crew.tess.send(Server.requests.change(seen_by(crew.tess, job), plan, ""))
    shown = crew.tess.send(Server.jobs.detail(job))
    expect shown.summary.status is :in_review and shown.summary.hold is none
    expect shown.approvals.all(it => it.signed is none)
  })
}

test "changing only the note keeps the approval, and so does a change that's refused" {
  play(() => {
    crew = Crew()
    job = crew.approved(crew.tess, mill_lane)
    _ = crew.approved(crew.theo, tannery_row, 12, 14)
    crew.tess.send(
      Server.requests.change(seen_by(crew.tess, job), plan_for(mill_lane), "Cones are out.")
    )
    longer = Server.requests.change(seen_by(crew.tess, job), plan_for(mill_lane, to: 13), "")
    expect refusal(crew.tess, longer).starts_with("Refused.")
    expect status(crew.tess, job) is :approved
      and seen_by(crew.tess, job).value.note == "Cones are out."
  })
}

test "only its technician changes a job, and only she or the control room withdraws it" {
  play(() => {
    crew = Crew()
    job = crew.approved(crew.tess, mill_lane)
    seen = seen_by(crew.tess, job)
    (change, withdraw) =
      (Server.requests.change(seen, plan_for([:v19]), ""), Server.requests.withdraw(seen, ""))
    for person in [copy crew.theo, copy crew.sam] {
      shown = person.send(Server.jobs.detail(job))
      expect not shown.may_change and not shown.may_withdraw
      expect person.send(change) fails e and e.kind is :forbidden
      expect person.send(withdraw) fails e and e.kind is :forbidden
    }

    expect crew.cora.send(change) fails e and e.kind is :forbidden
    crew.cora.send(withdraw)
    expect refusal(crew.tess, change) == "This job has ended."
    _ = crew.approved(crew.theo, tannery_row)
  })
}

test "a withdrawn request can't be signed" {
  play(() => {
    crew = Crew()
    job = ask(crew.tess, mill_lane)
    crew.tess.send(Server.requests.withdraw(seen_by(crew.tess, job), ""))
    expect refusal(crew.sam, signing(crew.sam, job)) == "This job has ended."
  })
}

test "a signature that's overtaken by a change doesn't count" with test_tabs {
  play(() => {
    crew = Crew()
    job = ask(crew.tess, [:v19])
    sam = crew.sam.open_tab("/jobs/{job}")
    sam.set_network(:late_request(2s))
    sam.click("Approve")
    crew.tess.send(Server.requests.change(seen_by(crew.tess, job), plan_for([:v17]), ""))
    expect becomes_true(10s, () => sam.has_text(css("body"), "has changed since"))
    expect crew.tess.send(Server.jobs.detail(job)).approvals.all(it => it.signed is none)
  })
}

test "she answers an objection an hour later, and then withdraws the job" with test_tabs {
  play(() => {
    crew = Crew()
    job = ask(crew.tess, mill_lane)
    crew.sam.send(Server.reviews.send_back(seen_by(crew.sam, job), "Too long."))
    wait(1h)
    tess = crew.tess.open_tab("/jobs/{job}")
    tess.click("Change")
    expect tess.is_visible("V9 → V12 → V14")
    tess.click("Shorter")
    tess.click("Send for approval")
    expect tess.is_visible("Awaiting approval")
      and tess.is_visible("Mon 1 Mar, 09:00 to 10:30 · Tess")
    tess.click("Withdraw")
    tess.click("Withdraw it")
    expect tess.is_visible("Withdrawn") and not tess.is_visible("Change")
  })
}

test "an approved job doesn't clash with itself while it's being changed" with test_tabs {
  play(() => {
    crew = Crew()
    tab = crew.tess.open_tab("/jobs/{crew.approved(crew.tess, mill_lane)}/change")
    for button in ["Longer", "Send for approval"] { tab.click(button) }
    expect tab.is_visible("Awaiting approval")
  })
}

test "with no supervisor, she can't ask again or for more time, and keeps her approval" {
  play(() => {
    crew = Crew()
    (tess, job) = (crew.tess, crew.approved(crew.tess, mill_lane))
    disable("sam")
    needs_one = "You have no supervisor to sign for you. Ask your admin to name one."
    expect refusal(tess, Server.requests.change(seen_by(tess, job), plan_for([:v19]), ""))
      == needs_one
    tess.send(Server.requests.change(seen_by(tess, job), plan_for(mill_lane), "Cones are out."))
    close(tess, job, mill_lane)
    expect refusal(tess, Server.overruns.ask_for_time(job, hour(12))) == needs_one
  })
}
