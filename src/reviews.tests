import tasks
import server/scenarios { wait }
import ./account { signed_in }
import ./crew { ask, Crew, give_role, mill_lane, refusal, school_lane, seen_by, signing, status }
import ./main { play }
import ./people { invited }
import ./jobs

with scenarios

test "a school and a hydrant need all four desks, with the control room last" {
  play(() => {
    crew = Crew()
    job = ask(crew.tess, school_lane)
    for reviewer in [copy crew.finn, copy crew.sam, copy crew.lia] {
      expect refusal(crew.cora, signing(crew.cora, job)).contains("The control room signs last")
      reviewer.send(signing(reviewer, job))
      expect status(crew.tess, job) is :in_review
    }

    crew.cora.send(signing(crew.cora, job))
    expect status(crew.tess, job) is :approved
  })
}

test "nobody reviews a request unless it needs them" {
  play(() => {
    crew = Crew()
    job = ask(crew.tess, mill_lane)
    other_supervisor = invited("Sue", :supervisor).0
    for person in [
      crew.tess,
      crew.theo,
      crew.lia,
      crew.finn,
      other_supervisor,
      signed_in("admin"),
    ] {
      shown = person.send(Server.jobs.detail(job))
      expect not shown.summary.may_sign and not shown.may_send_back
      expect person.send(signing(person, job)) fails e and e.kind is :forbidden
      expect person.send(Server.reviews.send_back(seen_by(person, job), "No")) fails e
        and e.kind is :forbidden
    }
  })
}

test "someone who moves to another desk doesn't sign a second time" {
  play(() => {
    crew = Crew()
    job = ask(crew.tess, mill_lane)
    crew.sam.send(signing(crew.sam, job))
    give_role("sam", :control)
    sam = signed_in("sam")
    expect refusal(sam, signing(sam, job)) == "You've already signed this request."
  })
}

test "of two people who sign for one desk at once, one is told that it's done" {
  play(() => {
    crew = Crew()
    (job, desk) = (ask(crew.tess, school_lane), [copy crew.lia, invited("Lee", :liaison).0])
    call = signing(crew.lia, job)
    replies = tasks.map_index(2, i => desk[i].post_call(call))
    expect replies.count(reply => reply.status() == 200) == 1
    expect replies.count(reply => reply.contains("A colleague has already signed")) == 1
  })
}

test "a request that's sent back loses its signatures, and takes no more" {
  play(() => {
    crew = Crew()
    job = ask(crew.tess, school_lane)
    crew.sam.send(signing(crew.sam, job))
    crew.lia.send(Server.reviews.send_back(seen_by(crew.lia, job), "Not in school hours."))
    shown = crew.tess.send(Server.jobs.detail(job))
    expect shown.summary.status is :sent_back and shown.approvals.all(it => it.signed is none)
    expect shown.objection == "Lia (Customer liaison): Not in school hours."
    expect refusal(crew.finn, signing(crew.finn, job)).contains("has been sent back")
  })
}

test "a request can't be signed once its time has passed" {
  play(() => {
    crew = Crew()
    job = ask(crew.tess, mill_lane)
    wait(2h)
    expect refusal(crew.sam, signing(crew.sam, job)) == "The time that was asked for has passed."
    expect status(crew.tess, job) is :lapsed
  })
}
