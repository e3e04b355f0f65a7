import server/access_test { Customer }
import server/scenarios { anonymous }
import server/two_worlds
import ./account { joined, signed_in }
import ./crew { plan_for, technician }
import ./main { play }
import ./people { invited }

// Colleagues share every job, so what this looks for is a route that lets in an outsider, or that
// lets anyone but an admin manage people. It finds each export by itself.
test "each route keeps outsiders out" with scenarios {
  set_time_limit(5m)
  access_test.run(play, set_up_users, [:shared("/*")])
}

// The test above lets a `:shared` route send anything. This one plays a scene twice, changing only
// a secret, and fails if any route then sends an outsider something different.
test "only an admin can tell what a member's email address is" with scenarios {
  set_time_limit(5m)
  two_worlds.run(play, worlds => {
    (admin, (bo, _)) = (signed_in("admin"), invited("bo"))
    _ = worlds.secretly_either(
      owner: admin,
      outsiders: [bo, anonymous()],
      () => admin.post_call(Server.people.invite("Ann", "ann@example.com", :fire)),
      () => admin.post_call(Server.people.invite("Ann", "amy@example.com", :fire)),
    )
  })
}

// What a role may use comes after `except`, so that a route that's added later is refused too.
const all_but_their_account = """
  /_calls/* except /_calls/account/* /_calls/reset/* /_calls/session /_calls/sign_out
  """

// This is called twice, on one server. If the test can't make an export work, it prints a line to
// add here.
fn set_up_users(name: Str) -> Customer {
  (newcomer, signed_out, admin) = (joined("new-{name}"), joined("old-{name}"), signed_in("admin"))
  expect signed_out.post("/_calls/sign_out", "").status() == 204
  (supervisor, supervisor_id) = invited("supervisor-{name}", :supervisor)
  requester = technician(name, supervisor_id)
  (leaver, leaver_id) = invited("left-{name}", :control)
  admin.send(Server.people.set_disabled(leaver_id, true))
  _ = requester.send(Server.requests.submit(plan_for([:v19]), name))
  Customer {
    people: [requester, supervisor],
    staff: [admin],
    staff_only: ["/_calls/people/*"],
    refused: [
      (signed_out, "/_calls/account/me"),
      (newcomer, all_but_their_account),
      (leaver, all_but_their_account),
    ],
  }
}
