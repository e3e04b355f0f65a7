// Who hears what by mail, since a technician may be standing in the road while nobody is watching
// the page. notice_mail.stet sends what's picked here.
part of state

// One sentence about a job, for one person.
pub data Letter { person_id: Text, number: Int, news: Text }
pub Letter is Json { is_saved = true }

// Everyone who can be mailed news. That leaves out whoever is disabled, or has no role.
fn readers(tx: saved_state.Tx) -> List<Viewer> {
  tx.members.list().items.filter_map(member => {
    role = roles.with_rank(member.role)
    if member.disabled or role is :newcomer { none } else { Viewer { id: member.id, role } }
  })
}

// ## How a job stands
// Each job is looked at after it changes, when its time runs out, and when the admin changes who
// does what.

pub data Notice { person_id: Text, number: Int, topic: Topic }
pub Notice is Json { is_saved = true }  // only so that earlier_mail.stet can read its old queue

pub fn Notice.letter(self) -> Letter {
  Letter { person_id: @person_id, number: @number, news: "Job {@number} {@topic.news}" }
}

pub table Topic | news: Str {
  review        | "is waiting for your signature"
  approved      | "is approved"
  sent_back     | "has been sent back"
  overrun       | "is overrunning, with valves still shut"
  withdrawn     | "has been withdrawn"
}

// `told` has the notices that applied to `last_asked` at the last look, so that none is sent twice.
pub data Watch { next_look: Moment?, last_asked: Plan, told: List<Notice> = [] }
pub Watch is store.Row { last_asked as "plan" }

pub data WatchIndexes { due: store.Due }

pub WatchIndexes is store.Indexes<Int, Watch> {
  fn add_keys(edit self, _number: Int, watch: Watch) { @due.add(watch.next_look) }
}

fn State.look_soon(edit self, number: Int, plan: Plan, now: Moment) {
  // A new plan needs new answers, but asking for more time doesn't make an overrun a new one.
  earlier = @watches.get(number) else Watch { next_look: none, last_asked: plan }
  told = earlier.told.filter(notice => earlier.last_asked == plan or notice.topic is :overrun)
  @watches.put(number, Watch { next_look: now, last_asked: plan, told })
}

// Call this whenever someone may have come to a desk.
pub fn State.look_at_every_job(edit self, now: Moment) {
  for number in @watches.all().keys() {
    _ = @watches.update(number, watch => { watch.next_look = now })
  }
}

pub fn State.looks_due(self) -> store.Times<Int> { @watches.times(it => it.due) }

// Returns the news that hasn't been sent yet, and sets the time of the next look.
pub fn State.look_at(edit self, tx: saved_state.Tx, number: Int) -> List<Letter> {
  job = @jobs.get(number) else panic("only a job is watched")
  told = @watches.get(number)?.told else []
  current = readers(tx).flat_map(reader => @notices_for(reader, number, job, tx.now))
  if job.is_ended() {
    @watches.remove(number)
  } else {
    next_look = if job.permit is some(permit) and tx.now < permit.period.end {
      permit.period.end
    } else {
      none
    }

    @watches.put(number, Watch { next_look, last_asked: job.last_asked, told: current })
  }

  current.filter(notice => not told.has(notice)).map(notice => notice.letter())
}

fn State.notices_for(self, reader: Viewer, number: Int, job: Job, now: Moment) -> List<Notice> {
  topics = Topic.all.filter(topic => @should_hear(reader, topic, number, job, now))
  topics.map(topic => Notice { person_id: reader.id, number, topic })
}

fn State.should_hear(
  self,
  viewer: Viewer,
  topic: Topic,
  number: Int,
  job: Job,
  now: Moment,
) -> Bool {
  (desk, is_own) = (@desk_of(viewer, job), viewer.is_crew_of(job))
  has_signed = job.permit_signatures.any(signature => signature.person_id == viewer.id)
  match topic {
    :review => desk is some(theirs) and job.waiting_for(now).has(theirs)
    :approved => is_own and job.permit == job.last_asked
    :sent_back => is_own and job.objection is not none
    :overrun => job.is_overrunning(now) and (is_own or has_signed or is_needed_by_permit(desk, job))
    :withdrawn => job.stage is :withdrawn
      and (viewer.id == job.technician_id or job.signatures.any(it => it.person_id == viewer.id))
      and viewer.id != @last_entry(viewer, number).person_id
  }
}

// A widening that hasn't been approved may need more desks than the job does.
fn is_needed_by_permit(desk: Desk?, job: Job) -> Bool {
  desk is some(theirs) and job.permit is some(permit) and desks_for(permit.valves).has(theirs)
}

// ## Faults
// Who hears of one is settled when it's reported, so there's nothing to watch.

pub data FaultNotice { person_id: Text, valve: Valve }
pub FaultNotice is Json { is_saved = true }

// There's one for each person, however many of their jobs it stops.
pub fn State.fault_notices(
  self,
  tx: saved_state.Tx,
  reporter: Viewer,
  valve: Valve,
) -> List<FaultNotice> {
  stopped = @jobs.all_by(it => it.open).values().filter(job => job.is_stopped_by(valve, tx.now))
  readers(tx)
    .filter(reader => reader.id != reporter.id)
    .filter(reader => reader.may_repair() or stopped.any(job => reader.is_crew_of(job)))
    .map(reader => FaultNotice { person_id: reader.id, valve })
}

// ## Handovers

// Each of the two technicians hears, unless they made the handover.
pub fn State.handover_letters(
  self,
  tx: saved_state.Tx,
  giver: Viewer,
  number: Int,
  from_id: Str,
  to_id: Str,
) -> List<Letter> {
  news = handover_news(number, name_of(self, to_id))
  readers(tx)
    .filter(reader => reader.id != giver.id and (reader.id == from_id or reader.id == to_id))
    .map(reader => Letter { person_id: reader.id, number, news })
}

// Its new technician only hears what happens from now on, so what's true already counts as told.
pub fn State.skip_old_news(edit self, number: Int, job: Job, now: Moment) {
  old_news = @notices_for(Viewer { id: job.technician_id, role: :technician }, number, job, now)
  _ = @watches.update(number, watch => watch.told.extend(old_news))
}
