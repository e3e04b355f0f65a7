// Plays days of generated work against the real server, and looks only for the harm.
import calls { ExportCall }
import server/scenarios { TestClient, wait }
import ../share/supply { dry_streets }
import ../share/town { Valve }
import ./crew { Crew, hour, mill_lane, plan_for, seen_by, signing }
import ./fieldwork
import ./jobs
import ./main { play }
import ./overruns
import ./requests
import ./valves

with scenarios

// They're back to back, and each clashes with at least one other if it slips.
const days_work: List<List<Valve>> = [[:v14], [:v15], [:v16, :v17], [:v14, :v18]]

type Number = Int where 1 <= it <= 4
type Move = close | reopen | finish | extend | bring_forward | let_an_hour_pass

// The server may refuse, but never because a rule has caught a mutation's mistake.
fn attempt(person: TestClient, call: ExportCall<()>) {
  expect person.post_call(call).status() < 500
}

fn attempt_approval(crew: Crew, job: Int) {
  for person in [copy crew.sam, copy crew.lia, copy crew.cora] {
    attempt(person, signing(person, job))
  }
}

fn expect_no_harm(crew: Crew) {
  at_work = crew.cora.send(Server.jobs.recent()).filter(job => not job.shut.is_empty())
  shut = at_work.flat_map(job => job.shut)
  signed_for = at_work.flat_map(job => dry_streets(job.standing.valves))
  expect dry_streets(shut).all(street => signed_for.has(street))
  expect Set.of(shut).size == shut.size
  expect at_work.all(job => job.status is not :finished | :withdrawn)
}

test "whatever the crews try, nobody is cut off who wasn't signed for" (
  moves: [(Move, Number); 16],
) {
  set_time_limit(5m)
  play(() => {
    crew = Crew()
    for i, wanted in days_work { _ = crew.approved(crew.tess, wanted, 9 + i, 10 + i) }
    var now = 9
    for (move, job) in moves {
      wanted = days_work[job - 1]
      match move {
        :close => for valve in wanted {
          attempt(crew.tess, Server.valves.begin_closing(job, valve))
          attempt(crew.tess, Server.valves.confirm_closed(job, valve))
        }
        :reopen => attempt(crew.tess, Server.valves.confirm_open(job, wanted[0]))
        :finish => attempt(crew.tess, Server.valves.finish(job, :unknown))
        :extend => attempt(crew.tess, Server.overruns.ask_for_time(job, hour(now + 2)))
        :bring_forward => {
          plan = plan_for(wanted, now, now + 1)
          attempt(crew.tess, Server.requests.change(seen_by(crew.tess, job), plan, ""))
        }
        :let_an_hour_pass => {
          // Whoever can start does so first, and so overruns.
          for i, first in days_work {
            attempt(crew.tess, Server.valves.begin_closing(i + 1, first[0]))
          }

          wait(1h)
          now += 1
        }
      }

      if move is :extend | :bring_forward { attempt_approval(crew, job) }
      expect_no_harm(crew)
    }
  })
}

test "a closure is recorded once, even if the server crashes or its disk fails" {
  set_time_limit(5m)
  play(() => {
    crew = Crew()
    job = crew.approved(crew.tess, mill_lane)
    (same_call, closing) =
      (crew.tess.with_header("idempotency-key", "k1"), Server.valves.begin_closing(job, :v9))
    _ = simulate(() => same_call.post_call(closing))
    same_call.send(closing)
    expect crew.tess.send(Server.fieldwork.for_job(job)).shut == [:v9]
  })
}
