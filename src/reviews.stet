// Signing a request, or sending it back.
import calls { Seen }
import server/backend { Now, User }
import ../share/plan { Reason }
import ./job { has_ended, Job, Objection, Signature }
import ./job_rules
import ./requests { obstacle, refuse_if, Request }
import ./state { admit, State, Viewer }

export mutation sign(user: User, now: Now, edit db: State, seen: Seen<Request>) {
  // The signature goes on the valves and the time that the signer saw.
  claim if succeeds {
    db.saved_job(seen.value.number) is some(saved)
      and saved.last_asked == seen.value.last_asked
      and saved.signatures.last()?.person_id == user.id
  }

  // Nothing is signed once the control room has, or once its time is over.
  claim if succeeds {
    (old db).saved_job(seen.value.number) is some(was) and job_rules.may_yet_be_approved(was, now)
  }

  // It records no valve shut or open.
  claim if succeeds {
    db.saved_job(seen.value.number)?.shut == (old db).saved_job(seen.value.number)?.shut
  }

  claim if (old db).is_valid() { db.is_valid() }  // This keeps the proof of `State.rules` short.

  (viewer, number) = (admit(user), seen.value.number)
  job = db.job(viewer, number)
  desk = db.desk_to_review(viewer, job)
  seen.check_unchanged(Request(number, job))
  check_in_review(db, viewer, job, now)
  signed = with_signature(job, Signature { desk, person_id: viewer.id, at: now })
  refuse_if(obstacle(db, viewer, number, job, now))
  db.save_job(viewer, now, number, signed, :signed(desk))
}

fn check_in_review(db: State, viewer: Viewer, job: Job, now: Moment) {
  claim succeeds == job.is_in_review(now)

  reason = job.why_not_in_review(now) else return
  fail calls.invalid(match reason {
    :ended => has_ended
    :reopened if job.still_dry(db.closures(viewer), now).is_empty() =>
      "The water is already back on."
    :reopened => "Its valves are already open."
    :sent_back => "This request has been sent back to its technician."
    :approved => "This request has already been approved."
    :lapsed => "The time that was asked for has passed."
    :dropped => "This widening has been dropped."
  })
}

fn with_signature(job: Job, signature: Signature) -> Job {
  proved require job.is_in_review(signature.at)
  claim if succeeds {
    result.last_asked == job.last_asked
      and result.shut == job.shut
      and result.signatures.last() == signature
  }

  claim if succeeds { job_rules.permit_is_signed_for(job, result) }

  // If this approves a widening, the job keeps every valve that it has shut, and all its footprint.
  claim if succeeds and job_rules.keeps_to_its_permit(job) {
    job_rules.keeps_to_its_permit(result)
      and if job.permit is some(earlier) {
        result.permit is some(permit)
          and (permit.valves == earlier.valves
            or job_rules.cuts_off_as_much(permit.valves, earlier.valves))
      }
  }

  claim if succeeds
      and job_rules.is_properly_signed(job)
      and signature.person_id != job.technician_id {
    job_rules.is_properly_signed(result)
  }

  refusal = job.signing_refusal(signature.desk, signature.person_id)
  if refusal is some(reason) { fail calls.invalid(reason) }
  var signed = copy job
  signed.signatures.push(signature)
  if signature.desk is :control {
    signed.permit = signed.last_asked
    signed.permit_signatures = signed.signatures
  }

  signed
}

export mutation send_back(
  user: User,
  now: Now,
  edit db: State,
  seen: Seen<Request>,
  reason: Reason,
) {
  (viewer, number) = (admit(user), seen.value.number)
  var job = db.job(viewer, number)
  desk = db.desk_to_review(viewer, job)
  seen.check_unchanged(Request(number, job))
  check_in_review(db, viewer, job, now)

  job.signatures.clear()
  job.objection = Objection { desk, person_id: viewer.id, reason }
  db.save_job(viewer, now, number, job, :sent_back(desk, reason))
}
