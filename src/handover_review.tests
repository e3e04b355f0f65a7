// A request that changes hands needs the signature of its new technician's supervisor.
import test_tabs { css }
import server/scenarios { becomes_true, checkpoint, wait }
import ./account { signed_in }
import ./crew {
  after_the_report, around_v12, ask, Crew, give_role, handing, harmless_refusal, hour, mail_to,
  race, refusal, school_lane, signers, signing, status, tom_and_sue, with_v9_shut,
}
import ./jobs
import ./main { play }
import ./overruns
import ./people { id_of }
import ./widenings

with scenarios

const your_turn = "Job 1 is waiting for your signature."
const control_is_last = "The control room signs last, and someone else has yet to sign."

// Job 1 is Tess's, for School Lane, and is waiting only for the control room.
fn waiting_for_cora() -> Crew {
  crew = Crew()
  job = ask(crew.tess, school_lane)
  for reviewer in [copy crew.sam, copy crew.lia, copy crew.finn] {
    reviewer.send(signing(reviewer, job))
  }

  wait(1m)
  crew
}

test "a handover drops her supervisor's signature, and his own is mailed and signs" {
  play(() => {
    (crew, (_, sue)) = (waiting_for_cora(), tom_and_sue())
    (was, since) = (crew.cora.send(Server.jobs.detail(1)), checkpoint())
    crew.tess.send(handing(crew, 1, "tom"))
    job = crew.cora.send(Server.jobs.detail(1))
    expect job.summary.waiting_for == [:supervisor] and job.approvals[1..] == was.approvals[1..]
    expect mail_to("sue", since) == [your_turn]
    expect refusal(crew.sam, signing(crew.sam, 1)) == "This request isn't yours to review."
    expect refusal(crew.cora, signing(crew.cora, 1)) == control_is_last

    sue.send(signing(sue, 1))
    expect mail_to("cora", since) == [your_turn]
    crew.cora.send(signing(crew.cora, 1))
    expect status(crew.cora, 1) is :approved
      and signers(crew.cora) == ["Sue", "Lia", "Finn", "Cora"]
    for name in ["sam", "lia", "finn"] { expect mail_to(name, since).is_empty() }
  })
}

test "the signature stands if its signer supervises him too" {
  play(() => {
    crew = waiting_for_cora()
    was = crew.cora.send(Server.jobs.detail(1))
    crew.tess.send(handing(crew, 1, "theo"))
    expect crew.cora.send(Server.jobs.detail(1)).approvals == was.approvals
    crew.cora.send(signing(crew.cora, 1))
  })
}

test "handing it straight back doesn't bring the signature back" {
  play(() => {
    (crew, (tom, _), since) = (waiting_for_cora(), tom_and_sue(), checkpoint())
    crew.tess.send(handing(crew, 1, "tom"))
    tom.send(handing(crew, 1, "tess"))
    expect signers(crew.cora) == ["", "Lia", "Finn", ""] and mail_to("sam", since) == [your_turn]
    expect refusal(crew.cora, signing(crew.cora, 1)) == control_is_last
    crew.approve(1)
    expect signers(crew.cora) == ["Sam", "Lia", "Finn", "Cora"]
  })
}

test "an approval stands, but more time waits for his supervisor" with test_tabs {
  play(() => {
    (crew, (tom, sue)) = (with_v9_shut(), tom_and_sue())
    crew.tess.send(Server.overruns.ask_for_time(1, hour(13)))
    crew.sam.send(signing(crew.sam, 1))
    crew.tess.send(handing(crew, 1, "tom"))
    tab = tom.open_tab("/jobs/1/valves")
    expect tab.texts(css("h1")) == ["Go to V12"] and tab.is_visible("Water on by 11:00")
    expect refusal(crew.cora, signing(crew.cora, 1)) == control_is_last
    sue.send(signing(sue, 1))
    crew.cora.send(signing(crew.cora, 1))
    expect becomes_true(5s, () => tab.is_visible("Water on by 13:00"))
  })
}

test "a widening waits for his supervisor too, and keeps the fire service's signature" {
  play(() => {
    (crew, (_, sue)) = (after_the_report(), tom_and_sue())
    crew.tess.send(Server.widenings.ask(1, around_v12, hour(12)))
    for reviewer in [copy crew.sam, copy crew.finn] { reviewer.send(signing(reviewer, 1)) }
    crew.cora.send(handing(crew, 1, "tom"))
    expect refusal(crew.cora, signing(crew.cora, 1)) == control_is_last
    sue.send(signing(sue, 1))
    crew.cora.send(signing(crew.cora, 1))
    expect signers(crew.cora) == ["Sue", "Finn", "Cora"]
  })
}

test "if the control room's approval races a handover, it only stands if it came first" {
  play(() => {
    (crew, _) = (waiting_for_cora(), tom_and_sue())
    racers = [(copy crew.cora, signing(crew.cora, 1)), (copy crew.tess, handing(crew, 1, "tom"))]
    statuses = race(racers)
    expect statuses[0] < 500 and statuses[1] == 200
    expect crew.cora.send(Server.jobs.detail(1)).history.last()?.event is some(:handed_over(_, _))
    expect signers(crew.cora)
      == if statuses[0] == 200 { ["Sam", "Lia", "Finn", "Cora"] } else { ["", "Lia", "Finn", ""] }
  })
}

test "a job can't go to a technician with no supervisor" {
  play(() => {
    crew = if each(true, false) { with_v9_shut() } else { waiting_for_cora() }
    tom = tom_and_sue().0
    crew.tess.send(handing(crew, 1, "tom"))
    give_role("theo", :technician)
    for person in [copy tom, copy crew.cora] {
      expect harmless_refusal(crew, person, handing(crew, 1, "theo"))
        == "Theo has no supervisor to sign for them. Ask the admin to name one."
    }
  })
}

test "if his supervisor has signed for another desk, it waits until he has another" {
  play(() => {
    (crew, admin) = (waiting_for_cora(), signed_in("admin"))
    give_role("lia", :supervisor)
    give_role("theo", :technician, id_of(admin, "lia"))
    crew.tess.send(handing(crew, 1, "theo"))
    expect refusal(crew.lia, signing(crew.lia, 1)) == "You've already signed this request."
    expect refusal(crew.cora, signing(crew.cora, 1)) == control_is_last

    give_role("theo", :technician, id_of(admin, "sam"))
    for reviewer in [copy crew.sam, copy crew.cora] { reviewer.send(signing(reviewer, 1)) }
    expect signers(crew.cora) == ["Sam", "Lia", "Finn", "Cora"]
    expect refusal(crew.cora, signing(crew.cora, 1)) == "This request has already been approved."
  })
}
