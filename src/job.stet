// A job is one shutoff, from its request until its last valve is open again.
import calls
import server/store
import ../share/clashes { Hold }
import ../share/footprint { Desk, desks_for }
import ../share/outages { Closure, Outage, outages_in }
import ../share/plan { Note, Plan, Reason }
import ../share/step { Finding, Step }
import ../share/supply { dry_streets, is_dry }
import ../share/town { Street, Valve }
import ../share/wording { valve_names }

pub data Signature { desk: Desk, person_id: Text, at: Moment }
pub data Objection { desk: Desk, person_id: Text, reason: Reason }

pub type Stage =
  | planning  // No valve has been touched.
  | turning   // The last valve in `shut` has yet to be confirmed.
  | closing
  | reopening
  | finished(Finding)
  | withdrawn

pub data Job {
  technician_id: Text,
  last_asked: Plan,  // It stays here even if it's sent back or dropped, while the permit goes on.
  note: Note,
  signatures: List<Signature> = [],  // for `last_asked`
  objection: Objection? = none,      // why `last_asked` was sent back
  permit: Plan? = none,              // what the control room has approved
  permit_signatures: List<Signature> = [],
  stage: Stage = :planning,
  shut: List<Valve> = [],
  is_taken_back: Bool = false,  // whether `last_asked` is a widening that she no longer wants
}

pub Job is store.Row { last_asked as "plan" }

pub const has_ended = "This job has ended."

pub const out_of_step =
  "This job has moved on since your screen showed that. Check what it says now."

pub fn Job.is_ended(self) -> Bool { @stage is :finished(_) | :withdrawn }
pub fn Job.has_begun(self) -> Bool { @stage is not :planning or not @shut.is_empty() }

pub fn Job.is_overrunning(self, now: Moment) -> Bool {
  not @shut.is_empty() and @permit is some(permit) and permit.period.end <= now
}

// From its first valve until its last is reopened. If that first one was reported faulty, it's
// under way with nothing shut. So this is wider than *at work*, which is for a job that has a valve
// shut.
pub fn Job.is_under_way(self) -> Bool { not @shut.is_empty() or @stage is :closing }

// Whether its reopening is over, so that all that's left is to finish it.
fn Job.is_reopened(self) -> Bool { @stage is :reopening and @shut.is_empty() }

// Whether its valves are open again, and it may close none. That's also so if its time ran out when
// a fault had left it with nothing shut, though more time would then let it go on.
pub fn Job.is_open_again(self, now: Moment) -> Bool {
  is_out_of_time = @permit is some(permit) and permit.period.end <= now
  @is_reopened() or (@stage is :closing and @shut.is_empty() and is_out_of_time)
}

// What other jobs are keeping dry of its footprint, once its own valves are open again.
pub fn Job.still_dry(self, closures: [Closure], now: Moment) -> List<Outage> {
  permit = @permit else return []
  if @is_open_again(now) { outages_in(dry_streets(permit.valves), closures) } else { [] }
}

// The plan that the job goes by: what's approved, or until then what's asked for.
pub fn Job.standing(self) -> Plan { @permit else @last_asked }

// The plan that a reviewer sees, and those who have signed for it. That's the standing one, unless
// more time or a widening is in review.
pub fn Job.for_review(self, now: Moment) -> (Plan, List<Signature>) {
  if @permit is some(permit) and not @is_in_review(now) { return (permit, @permit_signatures) }
  (@last_asked, @signatures)
}

// What `last_asked` is for. More time or a widening that has been approved is then the shutoff.
pub type Purpose = shutoff | more_time | widening

pub fn Job.purpose(self) -> Purpose {
  if @asked_to_widen() { return :widening }
  if @permit is some(permit) and permit != @last_asked { :more_time } else { :shutoff }
}

pub fn Job.asking_for(self, plan: Plan) -> Job {
  Job { ..self, last_asked: plan, signatures: [], objection: none, is_taken_back: false }
}

// What's approved or has lapsed keeps its signatures. Anything else is for his supervisor to sign.
pub fn Job.handed_to(self, technician_id: Str, supervisor_id: Str, now: Moment) -> Job {
  is_settled = @is_signed_by(:control) or @last_asked.period.end <= now
  signatures = @signatures.filter(
    it => is_settled or it.desk is not :supervisor or it.person_id == supervisor_id
  )
  Job { ..self, technician_id, signatures }
}

// Whether the last thing that was asked for was a widening, and it hasn't been approved.
pub fn Job.asked_to_widen(self) -> Bool {
  @permit is some(permit) and permit.valves != @last_asked.valves
}

pub fn Job.awaits_widening(self, now: Moment) -> Bool {
  @asked_to_widen()
    and @stage is :turning | :closing
    and @objection is none
    and not @is_taken_back
    and now < @last_asked.period.end
}

pub fn Job.why_not_widen(self) -> Text? {
  match @stage {
    :planning => "The work hasn't begun. Change the request instead."
    :turning => "First confirm the valve that you're closing, or report that it won't shut."
    :closing => none
    :reopening => "Its reopening has begun, so this job can't be widened."
    :finished(_) | :withdrawn => has_ended
  }
}

// The faulty valves on its permit, unless it's past closing any.
pub fn Job.held_up_by(self, faulty: [Valve], now: Moment) -> List<Valve> {
  permit = @permit else return []
  may_go_on = @stage is :turning | :closing or (@stage is :planning and now < permit.period.end)
  if may_go_on { permit.valves.filter(valve => faulty.has(valve)) } else { [] }
}

// The faulty valves that its request asks for. A fault never stops more time.
pub fn Job.refused_for(self, faulty: [Valve]) -> List<Valve> {
  if @permit?.valves == some(@last_asked.valves) { return [] }
  @last_asked.valves.filter(valve => faulty.has(valve))
}

pub fn Job.is_stopped_by(self, faulty: Valve, now: Moment) -> Bool {
  not @held_up_by([faulty], now).is_empty()
    or (@is_in_review(now) and not @refused_for([faulty]).is_empty())
}

// The valves that count when its plan, or its permit, is checked for a clash.
pub fn Job.needed_valves(self, plan: Plan) -> List<Valve> {
  if @stage is :reopening { @shut } else { plan.valves }
}

fn Job.is_signed_by(self, desk: Desk) -> Bool {
  @signatures.any(signature => signature.desk == desk)
}

pub fn Job.has_a_signature_from(self, person_id: Str) -> Bool {
  @signatures.any(signature => signature.person_id == person_id)
    or @permit_signatures.any(signature => signature.person_id == person_id)
}

// The desks that have yet to sign, with the control room last.
fn Job.unsigned_desks(self) -> List<Desk> {
  desks_for(@last_asked.valves).filter(desk => not @is_signed_by(desk))
}

// The desks whose turn it is.
pub fn Job.waiting_for(self, now: Moment) -> List<Desk> {
  if not @is_in_review(now) { return [] }
  before_control = @unsigned_desks().filter(desk => desk is not :control)
  if before_control.is_empty() { [:control] } else { before_control }
}

pub fn Job.is_in_review(self, now: Moment) -> Bool { @why_not_in_review(now) is none }

pub type NotInReview = ended | reopened | sent_back | approved | lapsed | dropped

pub fn Job.why_not_in_review(self, now: Moment) -> NotInReview? {
  if @is_ended() { return :ended }
  if @is_reopened() { return :reopened }
  if @objection is not none { return :sent_back }
  if @is_signed_by(:control) { return :approved }
  if @last_asked.period.end <= now { return :lapsed }
  if @asked_to_widen() and not @awaits_widening(now) { return :dropped }
  none
}

// Why the person can't sign a request that's in review, or none if they can.
pub fn Job.signing_refusal(self, desk: Desk, person_id: Str) -> Text? {
  if @signatures.any(signature => signature.person_id == person_id) {
    return "You've already signed this request."
  }

  if @is_signed_by(desk) { return "A colleague has already signed for your desk." }
  if desk is :control and @unsigned_desks().any(other => other is not :control) {
    return "The control room signs last, and someone else has yet to sign."
  }

  none
}

// Whether, for all that's known now, the valve could be shut for this job at that moment. Approved
// work counts whether or not it has begun, but a valve that's open once reopening has begun stays
// open. An overrun has no known end.
pub spec fn Job.may_have_shut(self, valve: Valve, moment: Moment, now: Moment) -> Bool {
  permit = @permit else return false
  if @stage is :finished(_) | :withdrawn or moment < permit.period.start { return false }
  if permit.period.end <= now { return @shut.has(valve) }
  if moment >= permit.period.end { return false }
  if @stage is :reopening { @shut.has(valve) } else { permit.valves.has(valve) }
}

// Whether the job accounts for the street being dry. Its whole footprint is signed for until its
// approved end. After that, it only accounts for what its own shut valves cut off.
pub spec fn Job.accounts_for(self, street: Street, now: Moment) -> Bool {
  permit = @permit else return false
  if now < permit.period.end { is_dry(street, permit.valves) } else { is_dry(street, @shut) }
}

// What other jobs have to keep clear of.
pub fn Job.hold(self, number: Int, now: Moment) -> Hold? {
  // However late it gets, the clock never frees a valve that's still shut.
  claim every valve in @shut {
    if not @is_ended() and @permit?.valves.has(valve) == true {
      result is some(held) and held.valves.has(valve) and (if held.end is some(end) { now < end })
    }
  }

  // It holds all that it may have shut, at every moment from now on, and nothing else.
  claim every moment: Moment {
    every valve: Valve {
      if now <= moment {
        (result is some(held) and held.covers(moment) and held.valves.has(valve))
          == @may_have_shut(valve, moment, now)
      }
    }
  }

  claim if result is some(held) {
    held.number == number
      and every street: Street { held.signed_for.has(street) == @accounts_for(street, now) }
  }

  if @is_ended() or @is_reopened() { return none }
  permit = try @permit
  if now < permit.period.end {
    return Hold.of(number, permit, if @stage is :reopening { @shut } else { permit.valves })
  }

  if @shut.is_empty() { return none }
  Hold {
    number,
    valves: @shut,
    signed_for: dry_streets(@shut),
    start: permit.period.start,
    end: none,
  }
}

pub fn Job.next_step(self) -> Step? {
  permit = try @permit
  match @stage {
    :planning | :closing => {
      valve = permit.valves.first_where(it => not @shut.has(it)) else return :listen
      :go_to(valve)
    }
    :turning => :close(try @shut.last())
    :reopening => if @is_reopened() { :finish } else { :reopen }
    :finished(_) | :withdrawn => none
  }
}

pub fn Job.record_open(edit self, valve: Valve) {
  // Nothing about the time or the approvals can stop a reopening.
  claim succeeds == (old @shut).has(valve)
  claim every other: Valve {
    @shut.has(other) == ((old @shut).has(other) and other != valve)
  }

  if not @shut.has(valve) {
    fail calls.invalid("{valve.label()} isn't recorded shut for this job.")
  }

  @shut.retain(other => other != valve)
  @stage = :reopening
}

pub fn Job.check_all_open(self) {
  if not @shut.is_empty() {
    fail calls.invalid("Reopen {valve_names(@shut)} first. No job ends with a valve recorded shut.")
  }
}
