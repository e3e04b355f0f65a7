import test_tabs
import server/scenarios { anonymous, checkpoint, kill, start, wait }
import ./account { mailed_code, signed_in }
import ./crew {
  ask, close, Crew, disable, give_role, handing, hour, mail_to, mill_lane, report_faulty,
  school_lane, seen_by, shut_for, signing, status, with_v9_shut,
}
import ./jobs
import ./main { play }
import ./overruns
import ./people { id_of, invited }
import ./requests
import ./reset

with scenarios

const to_theo = "Job 1 has been handed to Theo."
const overrun = "Job 1 is overrunning, with valves still shut."

test "each of the two is mailed once, unless they made the handover, and nobody else is" {
  play(() => {
    (crew, since) = (with_v9_shut(), checkpoint())
    crew.tess.send(handing(crew, 1, "theo"))
    expect mail_to("theo", since) == [to_theo] and mail_to("tess", since).is_empty()
    crew.theo.send(handing(crew, 1, "tess"))
    crew.cora.send(handing(crew, 1, "theo"))
    expect mail_to("theo", since) == [to_theo, to_theo]
    expect mail_to("tess", since).sorted() == ["Job 1 has been handed to Tess.", to_theo]
    for name in ["sam", "lia", "finn", "cora"] { expect mail_to(name, since).is_empty() }
  })
}

test "he takes over an overrun from someone who has left, and gets more time for it"
    with test_tabs {
  play(() => {
    crew = Crew()
    close(crew.tess, crew.approved(crew.tess, mill_lane), mill_lane)
    wait(2h + 5m)
    if each(true, false) { disable("tess") } else { give_role("tess", :newcomer) }
    since = checkpoint()
    crew.cora.send(handing(crew, 1, "theo"))
    expect status(crew.theo, 1) is :overrun and shut_for(crew, 1) == mill_lane
    wait(each(0s, 1m))
    kill()
    start([])
    expect mail_to("theo", since) == [to_theo]

    crew.theo.send(Server.overruns.ask_for_time(1, hour(12)))
    crew.approve(1)
    theo = crew.theo.open_tab("/jobs/1/valves")
    expect theo.is_visible("Water on by 12:00")
    theo.close()
    wait(1h)
    expect mail_to("theo", since) == [to_theo, "Job 1 is approved.", overrun]
    expect mail_to("tess", since).is_empty()
  })
}

test "a review goes on, and its approval is mailed to him" {
  play(() => {
    crew = Crew()
    _ = crew.approved(crew.tess, mill_lane)
    job = ask(crew.tess, school_lane, 33, 35)
    crew.sam.send(signing(crew.sam, job))
    crew.lia.send(signing(crew.lia, job))
    wait(1m)
    (since, news) = (checkpoint(), "Job 2 has been handed to Theo.")
    crew.cora.send(handing(crew, job, "theo"))
    expect mail_to("finn", since).is_empty()
    crew.finn.send(signing(crew.finn, job))
    crew.cora.send(signing(crew.cora, job))
    expect mail_to("theo", since) == [news, "Job 2 is approved."]
    expect mail_to("tess", since) == [news]
    expect crew.sam.send(Server.jobs.open()).map(it => it.technician) == ["Tess", "Theo"]
  })
}

test "he hears of a later fault or withdrawal, and she doesn't" {
  play(() => {
    crew = Crew()
    _ = crew.approved(crew.tess, mill_lane, 12, 13)
    crew.tess.send(handing(crew, 1, "theo"))
    wait(1m)
    since = checkpoint()
    report_faulty(crew.tess, crew.approved(crew.tess, [:v12]), :v12)
    wait(1m)
    crew.cora.send(Server.requests.withdraw(seen_by(crew.cora, 1), ""))
    expect mail_to("theo", since) == ["V12 has been reported faulty.", "Job 1 has been withdrawn."]
    expect not mail_to("tess", since).any(line => line.starts_with("Job 1"))
    expect crew.theo.send(Server.jobs.withdrawals()).size == 1
    expect crew.tess.send(Server.jobs.withdrawals()).is_empty()
  })
}

test "his supervisor is mailed a request that hers has yet to sign" {
  play(() => {
    crew = Crew()
    give_role("theo", :technician, invited("Sue", :supervisor).1)
    _ = ask(crew.tess, mill_lane)
    since = checkpoint()
    crew.tess.send(handing(crew, 1, "theo"))
    expect mail_to("sue", since) == ["Job 1 is waiting for your signature."]
  })
}

test "the mail goes out whatever his name is" {
  play(() => {
    (crew, admin) = (with_v9_shut(), signed_in("admin"))
    name = each("Zoë O’Neil", "Zed\r\nBcc: mal@example.com", "Z\u{0}\u{7f}\u{85}d", "é".repeat(100))
    since = checkpoint()
    admin.send(Server.people.invite(name, "zed@example.com", :technician))
    anonymous().send(Server.reset.set_password(mailed_code("zed", since), "a-password"))
    give_role("zed", :technician, id_of(admin, "sam"))
    crew.cora.send(handing(crew, 1, "zed"))
    expect mail_to("tess", since).size == 1 and mail_to("mal", since).is_empty()
  })
}
