// Jobs as the page shows them.
import server/backend { Now, User }
import ../share/clashes { Clash, clash_for, Hold }
import ../share/event { Event }
import ../share/footprint { Desk, desks_for }
import ../share/outages { Closure, cut_off_together, Outage }
import ../share/plan { Note, Plan }
import ../share/status { Status }
import ../share/step { Finding }
import ../share/supply { dry_streets }
import ../share/town { Valve }
import ./account { name_of }
import ./handovers { Charge }
import ./job { Job, Purpose, Signature }
import ./requests { Request }
import ./state { admit, Entry, State, Viewer }

// job.stet says what `standing`, `for_review` and `purpose` mean.
pub data Summary {
  key number: Int,
  standing: Plan,
  for_review: Plan,
  purpose: Purpose,
  shut: List<Valve>,
  needed: List<Valve>,  // the valves of `for_review` that count in a clash
  technician: Text,
  status: Status,
  finding: Finding?,
  hold: Hold?,
  is_in_review: Bool,
  clash: Clash?,             // why it can't be approved, or can't start, as things stand
  refused_for: List<Valve>,  // the faulty valves in a request that's waiting
  held_up_by: List<Valve>,   // the faulty valves on its permit
  // What `standing` cuts off only with other jobs' valves, if it has no footprint to be named by.
  standing_together: List<Outage>,
  still_dry: List<Outage>,  // though its own valves are open
  waiting_for: List<Desk>,
  may_sign: Bool,
  to_do: ToDo?,
}

// What a job needs from the person who is looking at it.
pub type ToDo = review | change | work

pub data Stamp { name: Text, at: Moment }
pub data Approval { key desk: Desk, signed: Stamp? }
pub data Happening { stamp: Stamp, event: Event }

pub data Detail {
  summary: Summary,
  request: Request,
  for_review_together: List<Outage>,  // what `for_review` cuts off only with other jobs' valves
  charge: Charge,
  approvals: List<Approval>,  // of `for_review`
  objection: Text?,
  history: List<Happening>,
  technician_names: Map<Text, Text>,  // by id, for the handovers in `history`
  may_send_back: Bool,
  may_change: Bool,
  may_withdraw: Bool,
  may_hand_over: Bool,
  may_work: Bool,
}

// The jobs that haven't ended, in the order that they start.
export query open(user: User, now: Now, db: State) -> List<Summary> {
  viewer = admit(user)
  summarize_all(db, viewer, db.open_numbers(viewer), now)
    .sorted_by(summary => summary.standing.period.start)
}

pub data Withdrawal { key number: Int, standing: Plan, by: Text, reason: Note }

// The caller's jobs that someone else has withdrawn, each until its planned end.
export query withdrawals(user: User, now: Now, db: State) -> List<Withdrawal> {
  viewer = admit(user)
  db.withdrawn_numbers(viewer, now).filter_map(number => {
    entry = db.last_entry(viewer, number)
    :withdrawn(reason) = entry.event else panic("nothing happens to a job after it's withdrawn")
    if entry.person_id == viewer.id { return none }
    Withdrawal {
      number,
      standing: db.job(viewer, number).standing(),
      by: name_of(db, entry.person_id),
      reason,
    }
  })
}

const jobs_in_the_log = 500

export query recent(user: User, now: Now, db: State) -> List<Summary> {
  // The schedule is drawn from this, so it has every job that hasn't ended, however old.
  claim every number: Int {
    if succeeds and db.saved_job(number) is some(saved) and not saved.is_ended() {
      any summary in result { summary.number == number }
    }
  }

  viewer = admit(user)
  latest = db.latest_numbers(viewer, jobs_in_the_log)
  older = db.open_numbers(viewer).filter(number => not latest.has(number))
  summarize_all(db, viewer, latest + older, now)
}

export query detail(user: User, now: Now, db: State, number: Int) -> Detail {
  // The page credits the permit's signers, except while more time or a widening is in review.
  claim if succeeds and db.saved_job(number) is some(saved) {
    if saved.permit is some(permit) and not saved.is_in_review(now) {
      shows_signers(result.approvals, db, permit, saved.permit_signatures)
    } else {
      shows_signers(result.approvals, db, saved.last_asked, saved.signatures)
    }
  }

  viewer = admit(user)
  job = db.job(viewer, number)
  (for_review, signatures) = job.for_review(now)
  (network, entries) = (Network(db, viewer, now), db.history_of(viewer, number))
  Detail {
    summary: summarize(db, viewer, number, job, network, now),
    request: Request(number, job),
    for_review_together: together_with_others(number, job, for_review, network.holds, now),
    charge: Charge(number, job),
    approvals: desks_for(for_review.valves).map(desk => approval(db, signatures, desk)),
    objection: job.objection.map(
      it => "{name_of(db, it.person_id)} ({it.desk.title}): {it.reason}"
    ),
    history: entries.map(entry => Happening {
      stamp: Stamp { name: name_of(db, entry.person_id), at: entry.at },
      event: entry.event,
    }),
    technician_names: names_in_handovers(db, entries),
    may_send_back: db.desk_of(viewer, job) is not none and job.is_in_review(now),
    may_change: viewer.may(:advance, job) and not job.has_begun(),
    may_withdraw: viewer.may(:wind_up, job) and not job.has_begun(),
    may_hand_over: viewer.may(:hand_over, job),
    may_work: may_work(viewer, job, now),
  }
}

fn names_in_handovers(db: State, entries: [Entry]) -> Map<Text, Text> {
  var names = Map<Text, Text>()
  for entry in entries {
    :handed_over(from_id, to_id) = entry.event else continue
    names[from_id] = name_of(db, from_id)
    names[to_id] = name_of(db, to_id)
  }

  names
}

// There's a row for each desk that the plan needs. It's stamped if that desk has signed, with the
// signer's name and time.
spec fn shows_signers(rows: [Approval], db: State, plan: Plan, signatures: [Signature]) -> Bool {
  rows.map(row => row.desk) == desks_for(plan.valves) and every row in rows {
    match row.signed {
      some(stamp) => any signature in signatures {
        signature.desk == row.desk
          and signature.at == stamp.at
          and (db.names.row(signature.person_id) else "") == stamp.name
      }
      none => every signature in signatures { signature.desk != row.desk }
    }
  }
}

// What can get in any job's way. A list gathers it once.
data Network { holds: List<Hold>, faulty: List<Valve>, closures: List<Closure> }

fn Network.new(db: State, viewer: Viewer, now: Moment) -> Network {
  Network {
    holds: db.holds(viewer, now),
    faulty: db.faulty_valves(viewer),
    closures: db.closures(viewer),
  }
}

fn summarize_all(db: State, viewer: Viewer, numbers: [Int], now: Moment) -> List<Summary> {
  claim if succeeds { result.map(summary => summary.number) == numbers }

  network = Network(db, viewer, now)
  numbers.map(number => summarize(db, viewer, number, db.job(viewer, number), network, now))
}

fn summarize(
  db: State,
  viewer: Viewer,
  number: Int,
  job: Job,
  network: Network,
  now: Moment,
) -> Summary {
  proved require if db.is_valid() { db.are_as_recorded(network.closures) }
  claim result.number == number

  // Every list and every job's page gets its status from here.
  claim if succeeds and db.is_valid() and result.status is :restored { db.has_water_for(job) }

  clash = current_clash(db, viewer, number, job, network.holds, now)
  is_in_review = job.is_in_review(now)
  refused_for = if is_in_review { job.refused_for(network.faulty) } else { [] }
  is_blocked = clash is not none or not refused_for.is_empty()
  held_up_by = job.held_up_by(network.faulty, now)
  still_dry = job.still_dry(network.closures, now)
  status = status_of(
    job,
    now,
    is_blocked,
    has_a_fault: not held_up_by.is_empty(),
    has_water: still_dry.is_empty(),
  )
  may_sign = is_in_review
    and not is_blocked
    and db.desk_of(viewer, job) is some(desk)
    and job.signing_refusal(desk, viewer.id) is none
  (standing, for_review) = (job.standing(), job.for_review(now).0)
  Summary {
    number,
    standing,
    for_review,
    purpose: job.purpose(),
    shut: job.shut,
    needed: job.needed_valves(for_review),
    technician: name_of(db, job.technician_id),
    status,
    finding: if job.stage is :finished(finding) { finding } else { none },
    hold: job.hold(number, now),
    is_in_review,
    clash,
    refused_for,
    held_up_by,
    standing_together: if dry_streets(standing.valves).is_empty() {
      together_with_others(number, job, standing, network.holds, now)
    } else {
      []
    },
    still_dry,
    waiting_for: if is_blocked { [] } else { job.waiting_for(now) },
    may_sign,
    to_do: to_do(may_sign, is_own: viewer.is_crew_of(job), status: status),
  }
}

table to_do(may_sign: Bool, is_own: Bool, status: Status) -> ToDo? {
  true | _     | _                                 => :review
  _    | false | _                                 => none
  _    | _     | :sent_back or :refused or :lapsed => :change
  _    | _     | :in_review                        => none
  _    | _     | _                                 => :work
}

fn current_clash(
  db: State,
  viewer: Viewer,
  number: Int,
  job: Job,
  holds: [Hold],
  now: Moment,
) -> Clash? {
  if job.is_in_review(now) {
    others = holds.filter(hold => hold.number != number and hold.overlaps(job.last_asked.period))
    return clash_for(job.last_asked, job.needed_valves(job.last_asked), others, now)
  }

  permit = try job.permit
  if job.has_begun() or not permit.period.has(now) { return none }
  db.clash_on_the_ground(viewer, number, permit, now)
}

fn together_with_others(
  number: Int,
  job: Job,
  plan: Plan,
  holds: [Hold],
  now: Moment,
) -> List<Outage> {
  if job.is_ended() { return [] }
  if now < plan.period.end {
    others = holds.filter(hold => hold.number != number and hold.overlaps(plan.period))
    return cut_off_together(plan, job.needed_valves(plan), others, now)
  }

  // Once its time is over, only an overrun cuts anyone off.
  if job.shut.is_empty() { return [] }
  cut_off_together(
    plan,
    job.shut,
    holds.filter(hold => hold.number != number and hold.covers(now)),
    now,
  )
}

// Whether the screen for the street has anything for the viewer to do.
fn may_work(viewer: Viewer, job: Job, now: Moment) -> Bool {
  if job.has_begun() { return viewer.may(:wind_up, job) }
  viewer.may(:advance, job) and job.permit is some(permit) and now < permit.period.end
}

fn status_of(
  job: Job,
  now: Moment,
  is_blocked: Bool,
  has_a_fault: Bool,
  has_water: Bool,
) -> Status {
  if job.is_overrunning(now) { return :overrun }
  if has_a_fault { return :held_up }
  if job.is_open_again(now) {
    return if has_water { :restored } else { :valves_open }
  }

  match job.stage {
    :withdrawn => :withdrawn
    :finished(_) => :finished
    :reopening => :reopening
    :turning | :closing => if job.next_step() is some(:listen) { :isolated } else { :closing }
    :planning if job.objection is not none => :sent_back
    :planning if job.last_asked.period.end <= now => :lapsed
    :planning if job.permit is not none => if is_blocked { :held_up } else { :approved }
    :planning => if is_blocked { :refused } else { :in_review }
  }
}

fn approval(db: State, signatures: [Signature], desk: Desk) -> Approval {
  signature = signatures.first_where(it => it.desk == desk)
  Approval {
    desk,
    signed: signature.map(it => Stamp { name: name_of(db, it.person_id), at: it.at }),
  }
}
