// These tests break each rule in `State.rules` on purpose. The mutations never do, so nothing else
// would notice if a rule were weakened or removed.
import ../share/footprint { Desk }
import ../share/town { Valve }
import ./crew { around_v12, hour, mill_lane, plan_for, school_lane, tannery_row }
import ./job { Objection, Signature }

table role_of(person_id: Str) -> Role {
  "tess" or "theo" => :technician
  "sam" or "sue"   => :supervisor
  "cora"           => :control
  "ada"            => :admin
  else             => :newcomer
}

// Returns the name of the rule that the edit breaks, or "" if it's allowed.
fn broken_rule(before: State, person_id: Str, now: Moment, make_edit: fn(edit State)) -> Text {
  var after = copy before, tx = saved_state.fake_tx(person_id, now, roles.rank(role_of(person_id)))
  make_edit(edit after)
  saved_state.run_rules(before, after, edit tx)
  if tx.broken_rule is some(rule) { "{rule.text()}" } else { "" }
}

// Sam supervises Theo and Tess, whose job is number 1. Sue supervises Tom.
fn state_with(job: Job) -> State {
  var db = State {}
  db.supervisors.put("tess", "sam")
  db.supervisors.put("theo", "sam")
  db.supervisors.put("tom", "sue")
  force(edit db, 1, job, "tess")
  db
}

// Saves a job and a line of its history, with none of the mutations' checks. The rules on that line
// run last, so a test of another rule needn't give the event.
fn force(
  edit db: State,
  number: Int,
  job: Job,
  person_id: Str,
  at: Int = 9,
  event: Event = :noted(""),
) {
  db.jobs.put(number, job)
  entry = Entry { at: hour(at), person_id, event }
  db.history.insert((number, db.history.count_under(number)), entry)
}

fn broken_by(person_id: Str, was: Job, job: Job, at: Int = 9, event: Event = :noted("")) -> Text {
  broken_rule(state_with(was), person_id, hour(at), db => {
    force(edit db, 1, job, person_id, at, event)
  })
}

fn signed(signers: [(Desk, Str)]) -> Job {
  signatures = signers.map(((desk, person_id)) => Signature { desk, person_id, at: hour(9) })
  Job { technician_id: "tess", last_asked: plan_for(mill_lane), note: "", signatures }
}

fn requested() -> Job { signed([]) }
fn supervised() -> Job { signed([(:supervisor, "sam")]) }

fn approved() -> Job {
  job = signed([(:supervisor, "sam"), (:control, "cora")])
  Job { ..job, permit: job.last_asked, permit_signatures: job.signatures }
}

test "only an admin sets someone else's name, or names a supervisor" {
  expect broken_rule(State {}, each("tess", "ada"), hour(9), db => db.names.put("tess", "T")) == ""
  expect broken_rule(State {}, "cora", hour(9), db => db.names.put("tess", "T")).contains("name")
  expect broken_rule(State {}, "ada", hour(9), db => db.supervisors.put("tess", "sue")) == ""
  expect broken_rule(
    State {},
    each("tess", "sue"),
    hour(9),
    db => db.supervisors.put("tess", "sue"),
  ).contains("supervisor")
}

test "nobody requests a job in someone else's name" {
  event = Event.requested(plan_for(mill_lane), "")
  expect broken_rule(state_with(requested()), "tess", hour(9), db => {
    force(edit db, 2, requested(), "tess", event: event)
  }) == ""

  expect broken_rule(State {}, "theo", hour(9), db => force(edit db, 1, requested(), "theo"))
    .contains("else's name")
}

test "a signature is its signer's own, for their own desk" {
  rule = "signs only for their own desk"
  expect broken_by("sam", requested(), supervised(), event: :signed(:supervisor)) == ""
  expect broken_by(each("tess", "cora", "ada"), requested(), supervised()).contains(rule)
  expect broken_by("sam", requested(), supervised(), at: 10).contains(rule)
  expect broken_by("sue", requested(), signed([(:supervisor, "sue")])).contains(rule)
  expect broken_by("sam", requested(), signed([(:fire, "sam")])).contains(rule)
  expect broken_by("cora", signed([(:fire, "cora")]), signed([(:fire, "cora"), (:control, "cora")]))
    .contains(rule)

  own = Job { ..signed([(:control, "cora")]), technician_id: "cora" }
  expect broken_by("cora", Job { ..own, signatures: [] }, own).contains(rule)
}

test "signatures don't outlast a change of valves or time" {
  plan = each(plan_for([:v19]), plan_for(mill_lane, to: 12))
  expect broken_by(
    "tess",
    supervised(),
    Job { ..requested(), last_asked: plan },
    event: :changed(plan, ""),
  ) == ""
  expect broken_by("tess", supervised(), Job { ..supervised(), last_asked: plan })
    .contains("sends it back")
  expect broken_by("tess", approved(), Job { ..approved(), last_asked: plan, signatures: [] })
    .contains("sends it back")
  expect broken_by("cora", supervised(), Job { ..requested(), last_asked: plan })
    .contains("only its technician")
}

test "a permit needs every signature, with the control room's last" {
  rule = "every desk"
  expect broken_by("cora", supervised(), approved(), event: :signed(:control)) == ""
  expect broken_by("cora", supervised(), Job { ..supervised(), permit: approved().permit })
    .contains(rule)
  expect broken_by("sam", signed([(:control, "cora")]), approved()).contains(rule)
  expect broken_by("cora", supervised(), Job { ..approved(), permit: plan_for([:v19]) })
    .contains(rule)

  plan = plan_for(school_lane)
  expect broken_by(
    "cora",
    Job { ..supervised(), last_asked: plan },
    Job { ..approved(), last_asked: plan, permit: plan },
  ).contains(rule)
}

test "a permit names just those who signed for it, for as long as it lasts" {
  rule = "a permit names just those"
  others = signed([(:supervisor, "sue"), (:control, "cora")]).signatures
  forged = Job { ..approved(), permit_signatures: each(others, supervised().signatures, []) }
  expect broken_by("cora", each(supervised(), approved()), forged).contains(rule)

  left_over = Job { ..requested(), permit_signatures: approved().signatures }
  expect broken_by("tess", each(requested(), approved()), left_over).contains(rule)
}

test "every change is in the history, which is never edited" {
  before = state_with(requested())
  expect broken_rule(before, "sam", hour(9), db => db.jobs.put(1, supervised())).contains("history")
  expect broken_rule(before, "ada", hour(9), db => db.history.remove((1, 0))).contains("history")
  expect broken_rule(before, "ada", hour(9), db => db.jobs.remove(1)) != ""
}

test "a job that clashes isn't approved, and doesn't push the other aside" {
  var before = state_with(supervised())
  other = Job { ..approved(), last_asked: plan_for(tannery_row), permit: plan_for(tannery_row) }
  force(edit before, 2, other, "theo")
  expect broken_rule(before, "cora", hour(9), db => force(edit db, 1, approved(), "cora"))
    .contains("clashes")
  expect broken_rule(before, "cora", hour(9), db => {
    force(edit db, 2, Job { ..other, permit: none, permit_signatures: [] }, "cora")
    force(edit db, 1, approved(), "cora")
  }).contains("changes another")
}

test "a job that has ended never changes" {
  expect broken_by("tess", Job { ..approved(), stage: :withdrawn }, approved())
    .contains("has ended")
}

fn turning(shut: [Valve]) -> Job { Job { ..approved(), stage: :turning, shut } }
fn working(shut: [Valve]) -> Job { Job { ..approved(), stage: :closing, shut } }
fn reopening(shut: [Valve]) -> Job { Job { ..approved(), stage: :reopening, shut } }

test "only its technician closes a job's valves, and only those approved, in their time" {
  rule = "only approved valves"
  expect broken_by("tess", approved(), turning([:v9]), event: :began_closing(:v9)) == ""
  expect broken_by("tess", approved(), working([:v1])).contains(rule)
  expect broken_by("cora", approved(), working([:v9])).contains(rule)
  expect broken_by("tess", approved(), working([:v9]), at: each(8, 11)).contains(rule)
  expect broken_by("tess", supervised(), Job { ..supervised(), shut: [:v9] }).contains(rule)
}

test "no valve is closed while a job that it clashes with overruns" {
  var before = state_with(approved())
  late = plan_for([:v15], 7, 9)
  force(edit before, 2, Job { ..working([:v15]), last_asked: late, permit: late }, "theo")
  expect broken_rule(before, "tess", hour(9), db => force(edit db, 1, working([:v9]), "tess"))
    .contains("already shut")
}

test "more time is judged by all of a job's valves, until its reopening has begun" {
  (longer, later) = (plan_for(mill_lane, to: 12), plan_for(tannery_row, 11, 13))
  (job, is_fair) =
    each((reopening([:v9]), true), (reopening([:v14]), false), (working([:v9]), false))
  var before = state_with(Job { ..job, last_asked: longer, signatures: supervised().signatures })
  force(edit before, 2, Job { ..approved(), last_asked: later, permit: later }, "theo")
  rule = broken_rule(before, "cora", hour(9), db => {
    force(
      edit db,
      1,
      Job { ..job, last_asked: longer, permit: longer },
      "cora",
      event: :signed(:control),
    )
  })

  expect if is_fair { rule == "" } else { rule.contains("clashes") }
}

test "each reopening is confirmed, and no job ends before that" {
  (two_shut, rule) = (working([:v9, :v12]), "confirms each reopening")
  (person_id, event) = each(("tess", Event.reopened(:v12)), ("cora", Event.seen_open(:v12, "Theo")))
  expect broken_by(person_id, two_shut, reopening([:v9]), at: 20, event: event) == ""
  expect broken_by("theo", two_shut, reopening([:v9])).contains(rule)
  expect broken_by("tess", two_shut, reopening([])).contains(rule)
  ended = Job { ..two_shut, stage: each(:withdrawn, :finished(:no_leak)) }
  expect broken_by("tess", two_shut, ended).contains("no job ends")
}

test "anyone but its technician names a witness for the very valve that they record open" {
  (was, job) = (working([:v9, :v12]), reopening([:v9]))
  expect broken_by("cora", was, job, event: :reopened(:v12)).contains("without a witness")
  expect broken_by("cora", was, job, event: :seen_open(:v9, "Theo")).contains("just what happened")
}

test "a crew that's been called off can't close another valve, or go back to closing" {
  (called_off, rule) = (reopening([:v9]), "once reopening has begun")
  expect broken_by("cora", working([:v9]), called_off, event: :began_reopening) == ""
  expect broken_by("tess", each(called_off, working([:v9])), reopening([:v9, :v12])).contains(rule)
  resumed = Job { ..called_off, stage: each(:planning, :turning, :closing) }
  expect broken_by("tess", called_off, resumed).contains(rule)
  expect broken_by("tess", working([:v9, :v12]), working([:v9])).contains(rule)
}

test "a job doesn't lose its permit while it has a valve shut" {
  expect broken_by("cora", working([:v9]), Job {
    ..working([:v9]),
    permit: none,
    permit_signatures: [],
  }).contains("stays on its job's permit")
}

test "a line of history can't name the wrong person or time, or be out of its place" {
  (before, rule) = (state_with(requested()), "says who and when")
  honest = Entry { at: hour(9), person_id: "sam", event: :signed(:supervisor) }
  (position, entry) = each(
    (1, Entry { ..honest, person_id: "sue" }),
    (1, Entry { ..honest, at: hour(8) }),
    (2, honest),
  )
  expect broken_rule(before, "sam", hour(9), db => {
    db.jobs.put(1, supervised())
    db.history.insert((1, position), entry)
  }).contains(rule)
}

test "a line of history can't name the wrong valve, desk or finding, or leave something out" {
  (one_shut, two_shut) = (working([:v9]), working([:v9, :v12]))
  lies: List<(Str, Job, Job, Event)> = [
    ("tess", one_shut, turning([:v9, :v12]), :began_closing(:v14)),
    ("tess", turning([:v9, :v12]), two_shut, :closed(:v9)),
    ("tess", two_shut, reopening([:v9]), :reopened(:v9)),
    ("tess", two_shut, reopening([:v9]), :began_reopening),
    ("tess", reopening([:v9]), reopening([:v9]), :reopened(:v12)),
    (
      "tess",
      reopening([]),
      Job { ..approved(), stage: :finished(:leak_here) },
      :finished(:no_leak),
    ),
    ("sam", requested(), supervised(), :signed(:fire)),
    ("tess", requested(), theos(requested()), :noted("Yours")),
  ]
  for (person_id, was, job, event) in lies {
    expect broken_by(person_id, was, job, event: event).contains("says just what happened")
  }
}

test "people do to a job only what their role allows" {
  rule = "what their role allows"
  steps: List<(Job, Job, Event)> = [
    (approved(), Job { ..approved(), stage: :withdrawn }, :withdrawn("")),
    (working([:v9]), reopening([:v9]), :began_reopening),
    (reopening([]), Job { ..approved(), stage: :finished(:unknown) }, :finished(:unknown)),
  ]
  for (was, job, event) in steps {
    for person_id in ["tess", "cora"] { expect broken_by(person_id, was, job, event: event) == "" }
    for person_id in ["theo", "sam", "ada"] {
      expect broken_by(person_id, was, job, event: event).contains(rule)
    }
  }

  expect broken_by("cora", turning([:v9]), working([:v9]), event: :closed(:v9)).contains(rule)

  objection = Objection { desk: :supervisor, person_id: "sue", reason: "No" }
  sent_back = Job { ..requested(), objection }
  expect broken_by("sue", requested(), sent_back, event: :sent_back(:supervisor, "No"))
    .contains(rule)

  unsupervised = Job { ..requested(), technician_id: "theo" }
  expect broken_rule(State {}, "theo", hour(9), db => {
    force(edit db, 1, unsupervised, "theo", event: :requested(unsupervised.last_asked, ""))
  }).contains(rule)
}

test "nobody asks for signatures again without a supervisor to give the first" {
  longer = plan_for(mill_lane, to: 12)
  askings: List<(Job, Job, Event)> = [
    (approved(), Job { ..requested(), last_asked: longer }, :changed(longer, "")),
    (
      working([:v9]),
      Job { ..working([:v9]), last_asked: longer, signatures: [] },
      :asked_for_time(hour(12)),
    ),
  ]
  for (was, job, event) in askings {
    expect broken_by("tess", was, job, event: event) == ""
    var unsupervised = state_with(was)
    unsupervised.supervisors.remove("tess")
    expect broken_rule(
      unsupervised,
      "tess",
      hour(9),
      db => force(edit db, 1, job, "tess", 9, event),
    ).contains("what their role allows")
  }
}

// ## Faulty valves

const v12_fault = Fault {
  valve: :v12,
  job_number: 1,
  report: Deed { person_id: "tess", at: hour(9) },
}

fn with_v12_faulty(job: Job) -> State {
  var db = state_with(job)
  db.faults.put(1, v12_fault)
  db
}

test "a valve is marked faulty just when the technician who is closing it reports it" {
  (before, rule) = (state_with(turning([:v9, :v12])), "who is closing a valve reports it")
  (fault, broken) = each(
    (some(v12_fault), ""),
    (none, "is marked faulty"),
    (some(Fault { ..v12_fault, valve: :v9 }), rule),
    (some(Fault { ..v12_fault, job_number: 2 }), rule),
    (some(Fault { ..v12_fault, report: Deed { person_id: "theo", at: hour(9) } }), rule),
    (some(Fault { ..v12_fault, repair: v12_fault.report }), rule),
  )
  found = broken_rule(before, "tess", hour(9), db => {
    force(edit db, 1, working([:v9]), "tess", event: :reported_faulty(:v12))
    if fault is some(row) { db.faults.put(1, row) }
  })

  expect if broken == "" { found == "" } else { found.contains(broken) }
  expect broken_rule(before, "tess", hour(9), db => db.faults.put(1, v12_fault)).contains(rule)
}

test "a report frees only the valve that she's closing, and only she makes it" {
  (was, job) = (turning([:v9, :v12]), working([:v9]))
  expect broken_by("tess", was, working([:v12]), event: :reported_faulty(:v9))
    .contains("once reopening has begun")
  expect broken_by("tess", was, job, event: :closed(:v12)).contains("just what happened")
  expect broken_by("cora", was, job, event: :reported_faulty(:v12)).contains("their role allows")
}

test "only the control room repairs a fault, and its record is never edited" {
  (before, rule) = (with_v12_faulty(approved()), "when the control room repairs it")
  by_cora = Fault { ..v12_fault, repair: Deed { person_id: "cora", at: hour(10) } }
  by_sam = Fault { ..v12_fault, repair: Deed { person_id: "sam", at: hour(10) } }
  expect broken_rule(before, "cora", hour(10), db => db.faults.put(1, by_cora)) == ""
  expect broken_rule(before, "sam", hour(10), db => db.faults.put(1, by_sam)).contains(rule)
  expect broken_rule(before, "cora", hour(10), db => db.faults.remove(1)).contains(rule)
  for forged in [by_sam, Fault { ..by_cora, valve: :v9 }] {
    expect broken_rule(before, "cora", hour(10), db => db.faults.put(1, forged)).contains(rule)
  }
}

test "a job that includes a faulty valve closes none of the others either" {
  expect broken_rule(with_v12_faulty(approved()), "tess", hour(9), db => {
    force(edit db, 1, turning([:v9]), "tess", event: :began_closing(:v9))
  }).contains("closes none")
}

test "a faulty valve isn't asked for or signed for, but for more time" {
  longer = plan_for(mill_lane, to: 12)
  expect broken_rule(with_v12_faulty(requested()), "tess", hour(9), db => {
    force(
      edit db,
      1,
      Job { ..requested(), last_asked: longer },
      "tess",
      event: :changed(longer, ""),
    )
  }).contains("nobody asks for a faulty")

  (was, broken) = each(
    (requested(), "nobody signs for a faulty valve, but for more time"),
    (Job { ..working([:v9]), last_asked: longer, signatures: [] }, ""),
  )
  expect broken_rule(with_v12_faulty(was), "sam", hour(9), db => {
    job = Job { ..was, signatures: supervised().signatures }
    force(edit db, 1, job, "sam", event: :signed(:supervisor))
  }) == broken
}

// ## Widening

fn widening() -> Job {
  Job { ..working([:v9]), last_asked: plan_for(around_v12), signatures: [] }
}

test "only its technician widens a job, between closures, and takes that back" {
  asking = Event.asked_to_widen(widening().last_asked)
  expect broken_by("tess", working([:v9]), widening(), event: asking) == ""
  expect broken_by("cora", working([:v9]), widening(), event: asking)
    .contains("only its technician")
  expect broken_by("tess", turning([:v9]), Job { ..widening(), stage: :turning }, event: asking)
    .contains("just what happened")

  dropped = Job { ..widening(), is_taken_back: true }
  expect broken_by("tess", widening(), dropped, event: :took_back_widening) == ""
  expect broken_by("cora", widening(), dropped, event: :took_back_widening).contains("role allows")
}

test "a job closes nothing while its widening waits, and no added valve if that's dropped" {
  dropped = Job { ..widening(), is_taken_back: true }
  (was, valve, broken) = each(
    (widening(), Valve.v14, "a job closes nothing while its widening waits"),
    (dropped, Valve.v14, ""),
    (dropped, Valve.v10, "only approved valves are closed, in the approved time"),
  )
  job = Job { ..was, stage: :turning, shut: [:v9, valve] }
  expect broken_by("tess", was, job, event: :began_closing(valve)) == broken
}

test "a widening isn't approved by just the desks that the old footprint needed" {
  was = Job { ..widening(), signatures: supervised().signatures }
  job = Job { ..was, signatures: approved().signatures, permit: was.last_asked }
  expect broken_by("cora", was, job, event: :signed(:control)).contains("every desk")
}

// ## Handovers

fn theos(job: Job) -> Job { Job { ..job, technician_id: "theo" } }

test "only its technician or the control room hands a job over" {
  (was, event) = (each(requested(), turning([:v9])), Event.handed_over("tess", "theo"))
  expect broken_by(each("tess", "cora"), was, theos(was), event: event) == ""
  expect broken_by(each("theo", "sam", "ada"), was, theos(was), event: event)
    .contains("hands a job over")

  expect broken_by("theo", was, Job { ..theos(was), note: "Mine" }, event: :noted("Mine"))
    .contains("hands a job over")

  roleless = Job { ..was, technician_id: "nina" }
  expect broken_by("nina", roleless, theos(was), event: :handed_over("nina", "theo"))
    .contains("their role allows")
}

test "a handover records no valve open, and drops no signature of his own supervisor's" {
  (was, job) = each(
    (working([:v9]), reopening([])),
    (turning([:v9]), working([:v9])),
    (supervised(), requested()),
  )
  expect broken_by("cora", was, theos(job), event: :handed_over("tess", "theo"))
    .contains("changes nothing else")
}

test "a job doesn't go to a technician with no supervisor, or in review with someone else's" {
  (was, to, at, is_fair) = each(
    (requested(), "tom", 9, true),
    (supervised(), "theo", 9, true),
    (approved(), "tom", 9, true),
    (supervised(), "tom", 11, true),
    (supervised(), "tom", 9, false),
    (Job { ..widening(), signatures: supervised().signatures }, "tom", 9, false),
    (requested(), "ty", 9, false),
    (approved(), "ty", 9, false),
  )
  broken = broken_by("cora", was, Job { ..was, technician_id: to }, at, :handed_over("tess", to))
  expect if is_fair { broken == "" } else { broken.contains("his own supervisor") }
}

test "a handover to another supervisor's technician drops that desk's signature, and no other" {
  asked = Job {
    ..signed([(:supervisor, "sam"), (:fire, "finn")]),
    last_asked: plan_for(school_lane),
  }

  (was, kept, at, is_fair) = each(
    (asked, signed([(:fire, "finn")]), 9, true),
    (asked, requested(), 9, false),
    (asked, signed([(:fire, "finn")]), 11, false),
    (approved(), signed([(:control, "cora")]), 9, false),
  )
  job = Job { ..was, technician_id: "tom", signatures: kept.signatures }
  broken = broken_by("cora", was, job, at, :handed_over("tess", "tom"))
  expect if is_fair { broken == "" } else { broken.contains("changes nothing else") }
}

test "a handover's line of history names just whom the job came from and went to" {
  (job, event) = each(
    (theos(approved()), Event.handed_over("tom", "theo")),
    (theos(approved()), Event.handed_over("tess", "tom")),
    (theos(approved()), Event.noted("")),
    (approved(), Event.handed_over("tess", "tess")),
  )
  expect broken_by("cora", approved(), job, event: event).contains("just what happened")
}

// ## The rows that a release would start on

fn would_start_on(jobs: [Job]) -> Bool {
  var db = State {}
  for i, job in jobs { db.jobs.put(i + 1, job) }
  db.has_valid_jobs()
}

test "a start refuses a job that has strayed from its permit" {
  expect would_start_on([requested(), supervised(), approved(), working([:v9])])
  strayed = each(
    working([:v1]),
    Job { ..supervised(), stage: :closing, shut: [:v9] },
    Job { ..working([:v9]), stage: :withdrawn },
    Job { ..working([:v9]), last_asked: plan_for([:v9]) },
  )
  expect not would_start_on([requested(), strayed])
}

test "a start refuses a widening that would lose a shut valve, a street or some time" {
  expect would_start_on([widening()])
  plan = each(
    plan_for([:v4, :v7, :v10, :v13, :v14]),
    plan_for([:v9, :v14]),
    plan_for(around_v12, to: 10),
    plan_for(around_v12, from: 10),
  )
  expect not would_start_on([Job { ..widening(), last_asked: plan }])
}

test "a start refuses a permit that isn't properly signed" {
  bad = each(
    signed([(:control, "cora")]),
    signed([(:control, "cora"), (:supervisor, "sam")]),
    signed([(:supervisor, "cora"), (:control, "cora")]),
    signed([(:supervisor, "tess"), (:control, "cora")]),
  )
  expect not would_start_on([Job { ..approved(), permit_signatures: bad.signatures }])
}

// A job that all four desks have signed for, with all of its valves shut.
fn isolating(valves: [Valve]) -> Job {
  job = signed([(:supervisor, "sam"), (:liaison, "lia"), (:fire, "finn"), (:control, "cora")])
  plan = plan_for(valves)
  Job {
    ..job,
    last_asked: plan,
    permit: plan,
    permit_signatures: job.signatures,
    stage: :closing,
    shut: valves,
  }
}

test "a start refuses jobs that share a valve, or that cut off a street that neither signed for" {
  expect would_start_on([isolating(mill_lane), isolating([:v19])])
  expect would_start_on([isolating([:v14, :v15])])
  expect not would_start_on([isolating([:v14]), isolating([:v15])])
  expect not would_start_on([isolating([:v19]), isolating([:v3, :v19])])
}
