// Signing a request, or sending it back.
import calls { Seen }
import server/backend { Now, User }
import ../share/plan { Reason }
import ./job { Objection, Signature }
import ./requests { obstacle, refuse_if, Request }
import ./state { admit, State }

export mutation sign(user: User, now: Now, edit db: State, seen: Seen<Request>) {
  // The signature goes on the valves and the time that the signer saw.
  claim if succeeds {
    db.saved_job(seen.value.number) is some(saved)
      and saved.plan == seen.value.plan
      and saved.signatures.last()?.person_id == user.id
  }

  claim if (old db).is_valid() { db.is_valid() }  // This keeps the proof of `State.rules` short.

  (viewer, number) = (admit(user), seen.value.number)
  var job = db.job(viewer, number)
  desk = db.desk_to_review(viewer, job)
  seen.check_unchanged(Request(number, job))
  if job.signing_refusal(desk, viewer.id, now) is some(reason) { fail calls.invalid(reason) }
  refuse_if(obstacle(db, viewer, number, job, now))

  job.signatures.push(Signature { desk, person_id: viewer.id, at: now })
  if desk is :control {
    job.permit = job.plan
    job.permit_signatures = job.signatures
  }

  db.save_job(viewer, now, number, job, :signed(desk))
}

export mutation send_back(
  user: User,
  now: Now,
  edit db: State,
  seen: Seen<Request>,
  reason: Reason,
) {
  (viewer, number) = (admit(user), seen.value.number)
  var job = db.job(viewer, number)
  desk = db.desk_to_review(viewer, job)
  seen.check_unchanged(Request(number, job))
  if job.why_not_in_review(now) is some(why_not) { fail calls.invalid(why_not) }

  job.signatures.clear()
  job.objection = Objection { desk, person_id: viewer.id, reason }
  db.save_job(viewer, now, number, job, :sent_back(desk, reason))
}
