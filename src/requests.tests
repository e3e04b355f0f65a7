import time
import server/scenarios { kill, start }
import ../share/town { Valve }
import ./account { joined }
import ./main { play }

// Hours count from midnight on the day that a scene starts, which is just after 09:00.
pub fn hour(count: Int) -> Moment { (time.parse("2027-03-01T00:00:00Z") else never) + 1h * count }

pub fn plan_for(valves: [Valve], from: Int = 9, to: Int = 11) -> Plan {
  Plan { valves, period: Period { start: hour(from), end: hour(to) } }
}

test "a request is saved once, even if it's sent again after a restart" with scenarios {
  play(() => {
    tess = joined("Tess")
    request = Server.requests.submit(plan_for([:v19]), "")
    same_call = tess.with_header("idempotency-key", "k1")
    expect same_call.send(request) == 1
    kill()
    start([])
    expect same_call.send(request) == 1
    expect tess.send(request) == 2
  })
}

test "a time that has passed, or is too far off, is refused" {
  now = hour(9)
  check_timely(Period { start: now - 30m, end: now + 1m }, now)
  check_timely(Period { start: now + 24h * 90, end: now + 24h * 91 }, now)
  expect check_timely(Period { start: now - 31m, end: now + 1h }, now) fails _
  expect check_timely(Period { start: now - 10m, end: now }, now) fails _
  expect check_timely(Period { start: now + 24h * 90 + 1m, end: now + 24h * 91 }, now) fails _
}
