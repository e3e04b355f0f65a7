// How a job may change. `State.rules` tests each of these on the job as it was and as it is.
// They share no helpers with the mutations, apart from the model of the network, so that one slip
// can't loosen both.
import ../share/footprint { Desk, desks_for }
import ../share/plan { Plan }
import ../share/role { Role }
import ../share/supply { is_dry }
import ../share/town { Street, Valve }
import ./job { Job, Signature }

// Who is making a change, and when.
pub data Actor { id: Text, role: Role, now: Moment }

pub fn signatures_are_genuine(was: Job, job: Job, actor: Actor, supervisor_id: Text?) -> Bool {
  job.signatures.all(signature => {
    was.signatures.has(signature)
      or (signature.person_id == actor.id
        and signature.at == actor.now
        and speaks_for(signature.desk, actor.role, supervisor_id == actor.id)
        and actor.id != job.technician_id
        and was.signatures.all(earlier => earlier.person_id != actor.id))
  })
}

pub table speaks_for(desk: Desk, role: Role, is_their_supervisor: Bool) -> Bool {
  :supervisor | :supervisor | true => true
  :liaison    | :liaison    | _    => true
  :fire       | :fire       | _    => true
  :control    | :control    | _    => true
  _           | _           | _    => false
}

// A job that's under way keeps its old permit while it asks for more time or a widening.
pub fn change_needs_new_signatures(was: Job, job: Job) -> Bool {
  job.last_asked == was.last_asked
    or (job.signatures.is_empty()
      and (job.permit is none or not job.shut.is_empty() or job.stage is :closing))
}

pub fn permit_is_signed_for(was: Job, job: Job) -> Bool {
  permit = job.permit else return true
  if job.permit == was.permit { return true }

  permit == was.last_asked
    and has_signed(job, :control)
    and desks_for(permit.valves).all(desk => desk is :control or has_signed(was, desk))
}

// The page shows `permit_signatures` as who approved the job. They're set when the control room
// signs, and then last exactly as long as that permit does.
pub fn permit_keeps_its_signatures(was: Job, job: Job) -> Bool {
  if has_signed(job, :control) and not has_signed(was, :control) {
    return job.permit == job.last_asked and job.permit_signatures == job.signatures
  }

  (job.permit == was.permit and job.permit_signatures == was.permit_signatures)
    or (job.permit is none and job.permit_signatures.is_empty())
}

fn has_signed(job: Job, desk: Desk) -> Bool { job.signatures.any(it => it.desk == desk) }

pub fn closes_only_as_approved(was: Job, job: Job, actor: Actor) -> Bool {
  job.shut.all(valve => {
    if was.shut.has(valve) { return true }
    permit = was.permit else return false
    permit.valves.has(valve) and permit.period.has(actor.now) and actor.id == job.technician_id
  })
}

pub fn is_held_up_by_faults(was: Job, job: Job, faulty: [Valve]) -> Bool {
  job.shut.all(valve => was.shut.has(valve))
    or (was.permit is some(permit) and permit.valves.all(valve => not faulty.has(valve)))
}

pub fn closes_nothing_while_widening(was: Job, job: Job) -> Bool {
  not wants_other_valves(was) or job.shut.all(valve => was.shut.has(valve))
}

// Whether a widening has been asked for, and nothing but the time could have ended it.
pub fn wants_other_valves(job: Job) -> Bool {
  job.permit is some(permit)
    and permit.valves != job.last_asked.valves
    and job.objection is none
    and not job.is_taken_back
    and job.stage is :turning | :closing
}

// A signature for more time may cover one, since that approves no new valve.
pub fn signs_for_no_faulty_valve(was: Job, job: Job, faulty: [Valve]) -> Bool {
  job.signatures.all(signature => was.signatures.has(signature))
    or (was.permit is some(permit) and permit.valves == job.last_asked.valves)
    or job.last_asked.valves.all(valve => not faulty.has(valve))
}

pub fn reopens_one_at_a_time(was: Job, job: Job, actor: Actor) -> Bool {
  may_reopen = actor.id == job.technician_id or actor.role is :control
  was.shut.all(valve => {
    job.shut.has(valve)
      or (may_reopen and was.shut.all(other => other == valve or job.shut.has(other)))
  })
}

// Reopening begins when it's called for, or else with the first valve that's confirmed open. The
// one that she's closing doesn't count, since it may not shut.
pub fn reopening_is_final(was: Job, job: Job) -> Bool {
  unconfirmed = if was.stage is :turning and job.stage is :closing { was.shut.last() } else { none }
  has_begun = was.stage is :reopening
    or job.stage is :reopening
    or was.shut.any(valve => not job.shut.has(valve) and valve != unconfirmed)
  not has_begun
    or (job.stage is :reopening | :finished(_) and job.shut.all(valve => was.shut.has(valve)))
}

pub fn ends_with_all_open(_was: Job, job: Job) -> Bool {
  job.shut.is_empty() or job.stage is not :finished(_) | :withdrawn
}

pub fn changes_hands_by_right(was: Job, job: Job, actor: Actor) -> Bool {
  job.technician_id == was.technician_id or actor.id == was.technician_id or actor.role is :control
}

// Whatever may still be approved for its new technician has no supervisor's signature but his own.
pub fn goes_to_his_own_supervisor(was: Job, job: Job, actor: Actor, supervisor_id: Text?) -> Bool {
  if job.technician_id == was.technician_id { return true }
  his_own = supervisor_id else return false
  not may_yet_be_approved(job, actor.now)
    or job.signatures.all(it => it.desk is not :supervisor or it.person_id == his_own)
}

pub fn may_yet_be_approved(job: Job, now: Moment) -> Bool {
  not has_signed(job, :control) and now < job.last_asked.period.end
}

// The only signature that it may lose is one that the rule above won't let it keep.
pub fn changes_hands_as_it_stands(was: Job, job: Job, actor: Actor, supervisor_id: Text?) -> Bool {
  signatures = was.signatures.filter(it => {
    not (may_yet_be_approved(was, actor.now)
      and it.desk is :supervisor
      and supervisor_id != it.person_id)
  })

  job.technician_id == was.technician_id
    or job == Job { ..was, technician_id: job.technician_id, signatures }
}

// ## What's true of every saved job (invariants.stet)

// Other jobs only keep clear of a shut valve if it's on the permit of a job that hasn't ended.
pub fn keeps_to_its_permit(job: Job) -> Bool {
  permit = job.permit else return job.shut.is_empty()
  (permit.valves == job.last_asked.valves or is_a_widening(job, permit))
    and job.shut.all(valve => permit.valves.has(valve))
    and (job.shut.is_empty() or job.stage is :turning | :closing | :reopening)
}

// Were it approved, the job would keep every valve that it has shut, and all of its footprint.
fn is_a_widening(job: Job, permit: Plan) -> Bool {
  job.stage is not :planning
    and job.last_asked.period.start == permit.period.start
    and job.last_asked.period.end >= permit.period.end
    and cuts_off_as_much(job.last_asked.valves, permit.valves)
    and (not wants_other_valves(job) or job.shut.all(valve => job.last_asked.valves.has(valve)))
}

pub fn cuts_off_as_much(valves: [Valve], earlier: [Valve]) -> Bool {
  Street.all.all(street => is_dry(street, valves) or not is_dry(street, earlier))
}

pub fn is_properly_signed(job: Job) -> Bool {
  if not has_separate_signers(job.signatures, job.technician_id) { return false }
  permit = job.permit else return job.permit_signatures.is_empty()
  has_separate_signers(job.permit_signatures, job.technician_id)
    and desks_for(permit.valves).all(desk => job.permit_signatures.any(it => it.desk == desk))
    and job.permit_signatures.last()?.desk == some(:control)
}

fn has_separate_signers(signatures: [Signature], technician_id: Str) -> Bool {
  signatures.all(one => {
    one.person_id != technician_id
      and signatures.all(other => one.person_id != other.person_id or one == other)
  })
}
