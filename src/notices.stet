// Decides who should hear about a job, since a technician may be standing in the road while nobody
// is watching the page. Each job is looked at after it changes, when its time runs out, and when
// the admin changes who does what.
part of state

pub data Notice { person_id: Text, number: Int, topic: Topic }
pub Notice is Json { is_saved = true }

pub fn Notice.letter(self) -> Letter {
  Letter { person_id: @person_id, number: @number, news: "Job {@number} {@topic.news}" }
}

pub table Topic | news: Str {
  review        | "is waiting for your signature"
  approved      | "is approved"
  sent_back     | "has been sent back"
  overrun       | "is overrunning, with valves still shut"
  withdrawn     | "has been withdrawn"
}

// `told` has the notices that applied to `last_asked` at the last look, so that none is sent twice.
pub data Watch { next_look: Moment?, last_asked: Plan, told: List<Notice> = [] }
pub Watch is store.Row { last_asked as "plan" }

pub data WatchIndexes { due: store.Due }

pub WatchIndexes is store.Indexes<Int, Watch> {
  fn add_keys(edit self, _number: Int, watch: Watch) { @due.add(watch.next_look) }
}

fn State.look_soon(edit self, number: Int, plan: Plan, now: Moment) {
  // A new plan needs new answers, but asking for more time doesn't make an overrun a new one.
  earlier = @watches.get(number) else Watch { next_look: none, last_asked: plan }
  told = earlier.told.filter(notice => earlier.last_asked == plan or notice.topic is :overrun)
  @watches.put(number, Watch { next_look: now, last_asked: plan, told })
}

// Call this whenever someone may have come to a desk.
pub fn State.look_at_every_job(edit self, now: Moment) {
  for number in @watches.all().keys() {
    _ = @watches.update(number, watch => { watch.next_look = now })
  }
}

pub fn State.looks_due(self) -> store.Times<Int> { @watches.times(it => it.due) }

// Returns the notices that haven't been sent yet, and sets the time of the next look.
pub fn State.take_notices(
  edit self,
  number: Int,
  staff: [members.Member],
  now: Moment,
) -> List<Notice> {
  job = @jobs.get(number) else panic("only a job is watched")
  told = @watches.get(number)?.told else []
  current = staff.flat_map(member => {
    role = roles.with_rank(member.role)
    if role is :newcomer { return [] }
    viewer = Viewer { id: member.id, role }
    topics = Topic.all.filter(topic => @should_hear(viewer, topic, number, job, now))
    topics.map(topic => Notice { person_id: member.id, number, topic })
  })

  if job.is_ended() {
    @watches.remove(number)
  } else {
    next_look = if job.permit is some(permit) and now < permit.period.end {
      permit.period.end
    } else {
      none
    }

    @watches.put(number, Watch { next_look, last_asked: job.last_asked, told: current })
  }

  current.filter(notice => not told.has(notice))
}

fn State.should_hear(
  self,
  viewer: Viewer,
  topic: Topic,
  number: Int,
  job: Job,
  now: Moment,
) -> Bool {
  (desk, is_own) = (@desk_of(viewer, job), viewer.is_crew_of(job))
  has_signed = job.permit_signatures.any(signature => signature.person_id == viewer.id)
  match topic {
    :review => desk is some(theirs) and job.waiting_for(now).has(theirs)
    :approved => is_own and job.permit == job.last_asked
    :sent_back => is_own and job.objection is not none
    :overrun => job.is_overrunning(now) and (is_own or has_signed or is_needed_by_permit(desk, job))
    :withdrawn => job.stage is :withdrawn
      and (viewer.id == job.technician_id or job.signatures.any(it => it.person_id == viewer.id))
      and viewer.id != @last_entry(viewer, number).person_id
  }
}

// A widening that hasn't been approved may need more desks than the job does.
fn is_needed_by_permit(desk: Desk?, job: Job) -> Bool {
  desk is some(theirs) and job.permit is some(permit) and desks_for(permit.valves).has(theirs)
}

// ## Faults
// Who hears of one is settled when it's reported, so there's nothing to watch.

pub data FaultNotice { person_id: Text, valve: Valve }
pub FaultNotice is Json { is_saved = true }

// There's one for each person, however many of their jobs it stops.
pub fn State.fault_notices(
  self,
  reporter: Viewer,
  valve: Valve,
  staff: [members.Member],
  now: Moment,
) -> List<FaultNotice> {
  stopped = @jobs.all_by(it => it.open).values().filter(job => job.is_stopped_by(valve, now))
  staff.filter_map(member => {
    role = roles.with_rank(member.role)
    if role is :newcomer or member.id == reporter.id { return none }
    viewer = Viewer { id: member.id, role }
    should_hear = viewer.may_repair() or stopped.any(job => viewer.is_crew_of(job))
    if should_hear { FaultNotice { person_id: member.id, valve } } else { none }
  })
}

// ## Handovers

pub data HandoverNotice { person_id: Text, number: Int, to: Text }
pub HandoverNotice is Json { is_saved = true }

pub fn HandoverNotice.letter(self) -> Letter {
  Letter { person_id: @person_id, number: @number, news: handover_news(@number, @to) }
}

// Its new technician only hears what happens from now on, so what's true already counts as told.
pub fn State.skip_old_news(edit self, number: Int, job: Job, now: Moment) {
  viewer = Viewer { id: job.technician_id, role: :technician }
  topics = Topic.all.filter(topic => @should_hear(viewer, topic, number, job, now))
  _ = @watches.update(number, watch => {
    watch.told.extend(topics.map(topic => Notice { person_id: viewer.id, number, topic }))
  })
}

// ## Keeping them in order
// A queue tries its jobs in any order. So only one letter to a person about a job is ever queued,
// and later ones wait in line behind it.

pub data Letter { person_id: Text, number: Int, news: Text }
pub Letter is Json { is_saved = true }

// There's a line for just as long as one of its letters is queued.
pub data Line { waiting: List<Text> = [] }

// Returns whether the letter is first, and so has to be queued.
pub fn State.join_line(edit self, letter: Letter) -> Bool {
  key = (letter.person_id, letter.number)
  if @lines.update(key, line => line.waiting.push(letter.news)) { return false }
  @lines.put(key, Line {})
  true
}

// Returns the letter to queue next, if there is one.
pub fn State.leave_line(edit self, letter: Letter) -> Letter? {
  key = (letter.person_id, letter.number)
  waiting = @lines.get(key)?.waiting else panic("a letter that's queued has a line")
  if waiting.is_empty() {
    @lines.remove(key)
    return none
  }

  @lines.put(key, Line { waiting: waiting[1..] })
  Letter { ..letter, news: waiting[0] }
}
