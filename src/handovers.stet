// Handing a job to another technician, as at the end of a shift. Its review, or its work in the
// street, goes on from where it stands, except that only his own supervisor signs for him.
import calls { Seen }
import unicode
import server/backend { Now, Tx, User }
import server/members { Member }
import ./account { name_of }
import ./job { Job }
import ./notice_mail { post, post_news }
import ./roles
import ./state { admit, database, State }

// Whose job it was when someone decided to hand it over. Their screen may be out of date.
pub data Charge { number: Int, technician_id: Text }

pub fn Charge.new(number: Int, job: Job) -> Charge {
  Charge { number, technician_id: job.technician_id }
}

pub data Technician { key id: Text, name: Text }

// Those who can take a job, in the order of their names.
export query technicians(user: User) -> List<Technician> {
  _ = admit(user)
  db = database.state()
  database.members()
    .list().items
    .filter(member => why_not_take_a_job(member) is none)
    .map(member => Technician { id: member.id, name: name_of(db, member.id) })
    .sorted_by(technician => unicode.lower(technician.name))
}

export mutation hand_over(
  user: User,
  now: Now,
  edit db: State,
  edit tx: Tx,
  seen: Seen<Charge>,
  to_id: Text,
) {
  // It goes to whoever was chosen, and keeps all but some signatures, including what it has shut.
  // `State.rules` says which signatures.
  claim if succeeds {
    (old db).saved_job(seen.value.number) is some(was)
      and was.technician_id == seen.value.technician_id
      and db.saved_job(seen.value.number) is some(saved)
      and saved == Job { ..was, technician_id: to_id, signatures: saved.signatures }
  }

  claim if (old db).is_valid() { db.is_valid() }  // This keeps the proof of `State.rules` short.

  (viewer, number) = (admit(user), seen.value.number)
  job = db.job_to(viewer, :hand_over, number)
  seen.check_unchanged(Charge(number, job), message: "This job has just changed hands. Look again.")
  if to_id == job.technician_id { fail calls.invalid("It's already that technician's job.") }
  member = tx.members.get(to_id) else fail calls.invalid(not_a_technician)
  if why_not_take_a_job(member) is some(reason) { fail calls.invalid(reason) }

  // A reviewer may have been made a technician since.
  if job.has_a_signature_from(to_id) {
    fail calls.invalid(
      "{name_of(db, to_id)} has signed for this job, and nobody signs for their own."
    )
  }

  supervisor_id = db.supervisors.get(to_id) else fail calls.invalid(
    "{name_of(db, to_id)} has no supervisor to sign for them. Ask the admin to name one."
  )

  post_news(edit db, edit tx, number)  // Any news that hasn't gone out yet is still hers.
  handed = job.handed_to(to_id, supervisor_id, now)
  db.save_job(viewer, now, number, handed, :handed_over(job.technician_id, to_id))
  db.skip_old_news(number, handed, now)
  post(edit db, edit tx, db.handover_letters(tx, viewer, number, job.technician_id, to_id))
}

const not_a_technician = "A job can only be handed to a leak technician."

fn why_not_take_a_job(member: Member) -> Text? {
  if roles.with_rank(member.role) is not :technician { return not_a_technician }
  if member.disabled { return "That technician's account is disabled." }

  // They can't sign in, and withdrawing the invitation would leave the job with nobody.
  if member.invited { return "That technician has yet to accept their invitation." }
  none
}
