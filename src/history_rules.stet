// What each line of a job's history has to mean. Like job_rules.stet, this checks the mutations, so
// it shares no helpers with them, apart from the model of the network.
import ../share/event { Event }
import ../share/footprint { desks_for }
import ../share/town { Valve }
import ./job { Job, Signature }
import ./job_rules { Actor, speaks_for, wants_other_valves }

// Whether the event is all that happened to the job, which is none before it's requested.
pub fn tells_the_change(event: Event, earlier: Job?, job: Job, actor: Actor) -> Bool {
  was = earlier
    else return event is :requested(plan, note)
      and job == Job { technician_id: actor.id, last_asked: plan, note }

  match event {
    :requested(_, _) => false
    :changed(plan, note) => was.stage is :planning
      and job == Job { technician_id: was.technician_id, last_asked: plan, note }
    :noted(note) => note != was.note and job == Job { ..was, note }
    :signed(desk) => is_signing(was, job, Signature { desk, person_id: actor.id, at: actor.now })
    :sent_back(desk, reason) => job.objection is some(objection)
      and objection.desk == desk
      and objection.person_id == actor.id
      and objection.reason == reason
      and job == Job { ..was, signatures: [], objection }
    :withdrawn(_) => was.stage is :planning and job == Job { ..was, stage: :withdrawn }
    :began_closing(valve) => not was.shut.has(valve)
      and job == Job { ..was, stage: :turning, shut: was.shut + [valve] }
    :closed(valve) => was.stage is :turning
      and was.shut.last() == valve
      and job == Job { ..was, stage: :closing }
    :reported_faulty(valve) => was.stage is :turning
      and was.shut.last() == valve
      and job == Job { ..was, stage: :closing, shut: was.shut.filter(it => it != valve) }
    :asked_for_time(until) => was.permit is some(permit)
      and job.last_asked.valves
        == (if is_widening(was, actor) { was.last_asked.valves } else { permit.valves })
      and job.last_asked.period.start == permit.period.start
      and job.last_asked.period.end == until
      and job == Job {
        ..was,
        last_asked: job.last_asked,
        signatures: [],
        objection: none,
        is_taken_back: false,
      }
    :asked_to_widen(plan) => was.stage is :closing
      and actor.now < plan.period.end
      and job
        == Job { ..was, last_asked: plan, signatures: [], objection: none, is_taken_back: false }
    :took_back_widening => is_widening(was, actor)
      and job == Job { ..was, signatures: [], is_taken_back: true }
    :handed_over(from, to) => from == was.technician_id
      and to != from
      and job == Job { ..was, technician_id: to, signatures: job.signatures }
    :began_reopening => was.stage is not :reopening and job == Job { ..was, stage: :reopening }
    :reopened(valve) | :seen_open(valve, _) => was.shut.has(valve)
      and job == Job { ..was, stage: :reopening, shut: was.shut.filter(it => it != valve) }
    :finished(finding) => was.stage is not :planning
      and job == Job { ..was, stage: :finished(finding) }
  }
}

fn is_widening(job: Job, actor: Actor) -> Bool {
  wants_other_valves(job) and actor.now < job.last_asked.period.end
}

fn is_signing(was: Job, job: Job, signature: Signature) -> Bool {
  signatures = was.signatures + [signature]
  if signature.desk is not :control { return job == Job { ..was, signatures } }
  job == Job { ..was, signatures, permit: was.last_asked, permit_signatures: signatures }
}

// Whichever event takes a valve off the record, someone has to have seen that valve open.
pub fn opens_only_what_was_seen(event: Event, was: Job, job: Job, actor: Actor) -> Bool {
  actor.id == was.technician_id
    or was.shut.all(
      valve => job.shut.has(valve) or (event is :seen_open(seen, _) and seen == valve)
    )
}

pub fn asks_for_no_faulty_valve(event: Event, faulty: [Valve]) -> Bool {
  match event {
    :requested(plan, _) | :changed(plan, _) | :asked_to_widen(plan) =>
      plan.valves.all(valve => not faulty.has(valve))
    else => true
  }
}

// Every change to a job is one of these events, so this is all of who may do what to one.
pub fn is_theirs_to_do(event: Event, job: Job, actor: Actor, supervisor_id: Text?) -> Bool {
  is_own = actor.id == job.technician_id
  match event {
    :requested(_, _) | :changed(_, _) | :asked_for_time(_) | :asked_to_widen(_) =>
      is_own and actor.role is :technician and supervisor_id is not none
    :noted(_) | :began_closing(_) | :closed(_) | :took_back_widening =>
      is_own and actor.role is :technician
    :reported_faulty(_) => is_own and actor.role is not :newcomer
    :signed(desk) | :sent_back(desk, _) => not is_own
      and speaks_for(desk, actor.role, supervisor_id == actor.id)
      and desks_for(job.last_asked.valves).has(desk)
    :handed_over(from, _) =>
      actor.role is :control or (actor.id == from and actor.role is not :newcomer)
    :withdrawn(_) | :began_reopening | :reopened(_) | :seen_open(_, _) | :finished(_) =>
      actor.role is :control or (is_own and actor.role is not :newcomer)
  }
}
