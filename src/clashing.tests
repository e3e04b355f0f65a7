import server/scenarios { wait }
import ./crew {
  ask, close, Crew, mill_lane, plan_for, race, refusal, reopen, signing, status, tannery_row,
}
import ./jobs
import ./main { play }
import ./requests

with scenarios

test "a request that would cut off the south bank is refused, and the other job stands" {
  play(() => {
    crew = Crew()
    first = crew.approved(crew.tess, mill_lane)
    before = crew.tess.send(Server.jobs.detail(first))
    expect refusal(crew.theo, Server.requests.submit(plan_for(tannery_row, 10, 12), ""))
      == "Refused. Together with job 1, this would cut off 53 properties that nobody signed for, in Ferry Road, Wharf Street, Willow Drive, Heron Close and Meadow Walk."
    expect crew.tess.send(Server.jobs.detail(first)) == before
    expect crew.tess.send(Server.jobs.open()).size == 1
    expect status(crew.theo, crew.approved(crew.theo, tannery_row, 11, 13)) is :approved
  })
}

test "of two clashing requests that are approved at once, just one gets through" {
  play(() => {
    crew = Crew()
    numbers = [ask(crew.tess, mill_lane), ask(crew.theo, tannery_row)]
    for job in numbers { crew.sam.send(signing(crew.sam, job)) }
    _ = race(numbers.map(job => (copy crew.cora, signing(crew.cora, job))))
    statuses = numbers.map(job => status(crew.cora, job))
    expect statuses.has(:approved) and statuses.has(:refused)
  })
}

test "a refused request can go on once the other job's time is over" {
  play(() => {
    crew = Crew()
    second = ask(crew.theo, tannery_row, 10, 14)
    _ = crew.approved(crew.tess, mill_lane)
    expect not crew.sam.send(Server.jobs.detail(second)).summary.may_sign
    expect refusal(crew.sam, signing(crew.sam, second)).starts_with("Refused. Together with job 2")
    wait(2h)
    crew.approve(second)
    expect status(crew.theo, second) is :approved
  })
}

test "a crew that reopens early frees the rest of its time" {
  play(() => {
    crew = Crew()
    close(crew.tess, crew.approved(crew.tess, mill_lane), mill_lane)
    request = Server.requests.submit(plan_for(tannery_row), "")
    expect refusal(crew.theo, request).starts_with("Refused.")
    reopen(crew.tess, 1, mill_lane)
    expect refusal(crew.theo, request) == ""
  })
}

test "an approved job that hasn't begun holds its own time, and no other" {
  play(() => {
    crew = Crew()
    _ = crew.approved(crew.tess, mill_lane, 48, 50)
    for (from, to) in [(47, 49), (49, 51), (47, 51)] {
      request = Server.requests.submit(plan_for(tannery_row, from, to), "")
      expect refusal(crew.theo, request).starts_with("Refused. Together with job 1,")
    }

    for (from, to) in [(46, 48), (50, 52)] {
      expect status(crew.theo, crew.approved(crew.theo, tannery_row, from, to)) is :approved
    }
  })
}
