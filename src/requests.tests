import server/scenarios { kill, start }
import ./account { joined, signed_in }
import ./crew { Crew, hour, plan_for }
import ./main { play }
import ./people { invited }

test "only a technician who has a supervisor can request a shutoff" with scenarios {
  play(() => {
    (crew, request) = (Crew(), Server.requests.submit(plan_for([:v19]), ""))
    for person in [crew.sam, crew.cora, signed_in("admin"), joined("mal")] {
      expect person.send(request) fails e and e.kind is :forbidden
    }

    expect invited("Ty", :technician).0.send(request) fails e
      and e.message.contains("no supervisor")
    expect crew.tess.send(request) == 1
  })
}

test "a request is saved once, even if it's sent again after a restart" with scenarios {
  play(() => {
    tess = Crew().tess
    request = Server.requests.submit(plan_for([:v19]), "")
    same_call = tess.with_header("idempotency-key", "k1")
    expect same_call.send(request) == 1
    kill()
    start([])
    expect same_call.send(request) == 1
    expect tess.send(request) == 2
  })
}

test "a time that has passed, or is too far off, is refused" {
  now = hour(9)
  check_timely(Period { start: now - 30m, end: now + 1m }, now)
  check_timely(Period { start: now + 24h * 90, end: now + 24h * 91 }, now)
  expect check_timely(Period { start: now - 31m, end: now + 1h }, now) fails _
  expect check_timely(Period { start: now - 10m, end: now }, now) fails _
  expect check_timely(Period { start: now + 24h * 90 + 1m, end: now + 24h * 91 }, now) fails _
}
