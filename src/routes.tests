import calls { Seen }
import server/access_test { Customer }
import server/scenarios { TestClient, anonymous }
import server/two_worlds
import ../share/role { Role }
import ./account { joined, signed_in }
import ./crew {
  ask, close, Crew, hour, plan_for, reopen, report_faulty, seen_open, signing, technician,
}
import ./faults
import ./handovers { Charge }
import ./jobs
import ./main { play }
import ./overruns
import ./people { id_of, invited }
import ./requests { Request }
import ./reviews
import ./valves
import ./widenings

// Colleagues share every job, so what this looks for is a route that lets in an outsider, or that
// lets anyone but an admin manage people. It finds each export by itself.
test "each route keeps outsiders out" with scenarios {
  set_time_limit(5m)
  access_test.run(play, set_up_users, [:shared("/*")])
}

// The test above lets a `:shared` route send anything. This one plays a scene twice, changing only
// a secret, and fails if any route then sends an outsider something different.
test "only an admin can tell what a member's email address is" with scenarios {
  set_time_limit(5m)
  role = each(Role.newcomer, Role.control)
  two_worlds.run(play, worlds => {
    (admin, (bo, _)) = (signed_in("admin"), invited("bo", role))
    _ = worlds.secretly_either(
      owner: admin,
      outsiders: [copy bo, anonymous()],
      () => admin.post_call(Server.people.invite("Ann", "ann@example.com", :fire)),
      () => admin.post_call(Server.people.invite("Ann", "amy@example.com", :fire)),
    )
    guess_at_job(bo)
  })
}

test "neither a newcomer nor a visitor can tell that there's a job" with scenarios {
  set_time_limit(5m)
  two_worlds.run(play, worlds => {
    (crew, newcomer) = (Crew(), joined("mal"))
    _ = worlds.secretly(
      owner: crew.tess,
      outsiders: [copy newcomer, anonymous()],
      () => crew.tess.post_call(Server.requests.submit(plan_for([:v19]), "")),
    )
    guess_at_job(newcomer)
  })
}

// These need an exact guess, which the tests above couldn't make up.
fn guess_at_job(outsider: TestClient) {
  plan = plan_for([:v19])
  guess = Seen.of(Request { number: 1, last_asked: plan, note: "" })
  _ = outsider.post_call(Server.requests.submit(plan, ""))
  guesses = [
    Server.requests.change(guess, plan, ""),
    Server.requests.withdraw(guess, ""),
    Server.reviews.sign(guess),
    Server.reviews.send_back(guess, "No"),
    Server.valves.begin_closing(1, :v19),
    Server.valves.confirm_closed(1, :v19),
    Server.valves.begin_reopening(1),
    Server.valves.confirm_open(1, :v19),
    seen_open(1, :v19),
    Server.valves.finish(1, :unknown),
    Server.overruns.ask_for_time(1, hour(12)),
    Server.faults.report(1, :v19),
    Server.faults.mark_repaired(1),
    Server.widenings.ask(1, [:v19, :v17], hour(12)),
    Server.widenings.take_back(1),
    Server.handovers.hand_over(Seen.of(Charge { number: 1, technician_id: "" }), ""),
  ]
  for call in guesses { _ = outsider.post_call(call) }
}

// What a role may use comes after `except`, so that a route that's added later is refused too.
const all_but_their_account = """
  /_calls/* except /_calls/account/* /_calls/reset/* /_calls/session /_calls/sign_out
  """

// This is called twice, on one server. If the test can't make an export work, it prints a line to
// add here.
fn set_up_users(name: Str) -> Customer {
  (newcomer, signed_out, admin) = (joined("new-{name}"), joined("old-{name}"), signed_in("admin"))
  expect signed_out.post("/_calls/sign_out", "").status() == 204
  (supervisor, supervisor_id) = invited("supervisor-{name}", :supervisor)
  requester = technician(name, supervisor_id)
  (leaver, leaver_id) = invited("left-{name}", :control)
  for role in [Role.supervisor, :liaison, :fire, :admin, :control] {
    admin.send(Server.people.assign(leaver_id, role, none))
  }

  admin.send(Server.people.set_disabled(leaver_id, true))
  control = invited("control-{name}", :control).0
  work_a_job(requester, supervisor, control)
  _ = technician("relief-{name}", supervisor_id)
  hand_a_job_over(requester, id_of(admin, "relief-{name}"))
  _ = requester.send(Server.requests.submit(plan_for([:v19]), name))
  Customer {
    people: [requester, supervisor, control],
    staff: [admin],
    staff_only: ["/_calls/people/*"],
    refused: [
      (signed_out, "/_calls/account/me"),
      (newcomer, all_but_their_account),
      (leaver, all_but_their_account),
    ],
  }
}

fn work_a_job(requester: TestClient, supervisor: TestClient, control: TestClient) {
  job = ask(requester, [:v3, :v5])
  supervisor.send(signing(supervisor, job))
  control.send(signing(control, job))
  report_faulty(requester, job, :v3)
  control.send(Server.faults.mark_repaired(control.send(Server.faults.unrepaired())[0].number))
  close(requester, job, [:v3, :v5])
  requester.send(Server.widenings.ask(job, [:v3, :v5, :v8], hour(12)))
  requester.send(Server.widenings.take_back(job))
  requester.send(Server.overruns.ask_for_time(job, hour(12)))
  requester.send(Server.valves.begin_reopening(job))
  reopen(requester, job, [:v3])
  control.send(seen_open(job, :v5))
  requester.send(Server.valves.finish(job, :no_leak))
}

fn hand_a_job_over(requester: TestClient, to_id: Text) {
  charge = requester.send(Server.jobs.detail(ask(requester, [:v19]))).charge
  requester.send(Server.handovers.hand_over(Seen.of(charge), to_id))
}
