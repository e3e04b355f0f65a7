// Two technicians work generated jobs on the real server, beside a plain model that says which of
// their calls have to be accepted. The proofs mostly say what's refused, so this is the other half.
import calls { ExportCall }
import server/scenarios { TestClient, wait }
import ../share/supply { dry_streets }
import ../share/town { Street, Valve }
import ./crew { Crew, handing, hour, plan_for, seen_by, signing }
import ./faults
import ./jobs
import ./main { play }
import ./overruns
import ./requests
import ./valves
import ./widenings

with scenarios

// These are around the two bridges, so jobs often clash.
const busy_valves: List<Valve> = [:v9, :v10, :v11, :v14, :v15, :v16]

type Pick = Int where 0 <= it <= 5
type Slot = Int where 0 <= it <= 3

type Move =
  | close
  | overrun
  | reopen
  | call_off
  | extend
  | end
  | report
  | repair
  | widen
  | sign
  | take_back
  | hand_over

// A turn moves one of the open jobs. If its slot has none, it asks for a new one.
data Turn { slot: Slot, move: Move, picks: [Pick; 2], is_later: Bool, is_theo: Bool }

type PlainTurn = Turn
  where it.move is not :report | :repair | :widen | :sign | :take_back | :hand_over

data Wanted { valves: List<Valve>, to: Int }

// An approved job, with its times in hours.
data Work {
  number: Int,
  is_theos: Bool,
  valves: List<Valve>,
  from: Int,
  to: Int,
  shut: List<Valve> = [],
  has_begun: Bool = false,
  is_reopening: Bool = false,
  wanted: Wanted? = none,  // a widening
}

data Closure { valves: List<Valve> = [], signed_for: List<Street> = [] }

// The job as it would be if its widening were approved, unless none is waiting.
fn Work.widened(self, now: Int) -> Work? {
  wanted = try @wanted
  if @is_reopening or wanted.to <= now { return none }
  Work { ..self, valves: wanted.valves, to: wanted.to, wanted: none }
}

// What the job may do in its approved time.
fn Work.closure(self) -> Closure {
  Closure { valves: if @is_reopening { @shut } else { @valves }, signed_for: dry_streets(@valves) }
}

fn Work.closure_at(self, at: Int, now: Int) -> Closure {
  if now >= @to {
    return Closure { valves: @shut, signed_for: dry_streets(@shut) }
  }

  if @from <= at < @to { @closure() } else { Closure {} }
}

// Tries every choice of the closures that might be in place together.
fn are_harmless(closures: [Closure]) -> Bool {
  for choice in 0..(1 << closures.size) {
    var shut = List<Valve>(), signed_for = dry_streets([])
    for i, closure in closures {
      if (choice >> i) & 1 == 0 { continue }
      shut.extend(closure.valves)
      signed_for.extend(closure.signed_for)
    }

    if Set.of(shut).size < shut.size { return false }
    if not dry_streets(shut).all(street => signed_for.has(street)) { return false }
  }

  true
}

// Returns none if an overrun has already put the others at odds, where the model has no opinion.
fn fits_beside(others: List<Closure>, wanted: Closure) -> Bool? {
  if are_harmless(others) { are_harmless(others + [wanted]) } else { none }
}

fn is_accepted<T: Owned>(person: TestClient, call: ExportCall<T>, expected: Bool?) -> Bool {
  status = person.post_call(call).status()
  expect status < 500
  if expected is some(should_work) { expect (status == 200) == should_work }
  status == 200
}

data Day {
  crew: Crew,
  now: Int = 9,
  open: List<Work> = [],
  job_count: Int = 0,
  faulty: List<Valve> = [],
}

fn Day.technician(self, is_theo: Bool) -> TestClient {
  if is_theo { @crew.theo } else { @crew.tess }
}

fn name_for(is_theo: Bool) -> Text {
  if is_theo { "Theo" } else { "Tess" }
}

fn Day.has_room_for(self, work: Work) -> Bool? {
  var verdict: Bool? = true
  for at in max(@now, work.from)..work.to {
    fits = fits_beside(@open.map(other => other.closure_at(at, @now)), work.closure())
    if fits == false { return false }
    if fits is none { verdict = none }
  }

  verdict
}

fn Day.has_a_fault(self, work: Work) -> Bool { work.valves.any(valve => @faulty.has(valve)) }

fn Day.may_approve(self, work: Work) -> Bool? {
  if @has_a_fault(work) { false } else { @has_room_for(work) }
}

fn Day.may_widen(self, work: Work, wider: Work) -> Bool? {
  is_fair = work.has_begun
    and not work.is_reopening
    and wider.valves != work.valves
    and work.shut.all(valve => wider.valves.has(valve))
    and dry_streets(work.valves).all(street => dry_streets(wider.valves).has(street))
    and @now < wider.to
    and wider.to - wider.from <= 24
  if is_fair { @may_approve(wider) } else { false }
}

fn Day.may_close(self, work: Work) -> Bool? {
  if @has_a_fault(work) or work.widened(@now) is not none { return false }
  if work.is_reopening or @now < work.from or @now >= work.to { return false }
  at_work = @open.filter(other => not other.shut.is_empty())
  fits_beside(at_work.map(other => other.closure_at(@now, @now)), work.closure())
}

fn Day.request(edit self, turn: Turn) {
  from = @now + Int(turn.is_later)
  work = Work {
    number: @job_count + 1,
    is_theos: turn.is_theo,
    valves: busy_valves.filter(valve => turn.picks.any(pick => busy_valves[pick] == valve)),
    from,
    to: from + 1,
  }

  asking = Server.requests.submit(plan_for(work.valves, work.from, work.to), "")
  if not is_accepted(@technician(work.is_theos), asking, @may_approve(work)) { return }
  @crew.approve(work.number)
  @job_count += 1
  @open.push(work)
}

// The job is out of `open` meanwhile. Returns whether it has ended.
fn Day.make(edit self, turn: Turn, edit work: Work) -> Bool {
  (move, number, technician) = (turn.move, work.number, @technician(work.is_theos))
  match move {
    :close | :overrun => {
      for valve in work.valves.filter(it => not work.shut.has(it)) {
        if is_accepted(technician, Server.valves.begin_closing(number, valve), @may_close(work)) {
          technician.send(Server.valves.confirm_closed(number, valve))
          work.shut.push(valve)
          work.has_begun = true
        }

        if move is :close { break }
      }

      if move is :overrun {
        wait(1h)
        @now += 1
      }
    }
    :reopen => if work.shut.pop() is some(valve) {
      technician.send(Server.valves.confirm_open(number, valve))
      work.is_reopening = true
    }
    :call_off => if work.has_begun {
      @crew.cora.send(Server.valves.begin_reopening(number))
      work.is_reopening = true
    }
    :extend if work.widened(@now) is some(wider) => {
      longer = Work { ..wider, to: wider.to + 1 }
      expected = if longer.to - longer.from <= 24 { @has_room_for(longer) } else { false }
      if is_accepted(technician, Server.overruns.ask_for_time(number, hour(longer.to)), expected) {
        work.wanted = Wanted { valves: longer.valves, to: longer.to }
      }
    }
    :extend => {
      longer = Work { ..work, to: max(@now, work.to) + 1, wanted: none }
      is_under_way = not work.shut.is_empty() or (work.has_begun and not work.is_reopening)
      may_ask = is_under_way and longer.to - longer.from <= 24
      asking = Server.overruns.ask_for_time(number, hour(longer.to))
      if is_accepted(technician, asking, if may_ask { @has_room_for(longer) } else { false }) {
        @crew.approve(number)
        work = longer
      }
    }
    :report => if work.valves.first_where(it => not work.shut.has(it)) is some(valve) {
      if is_accepted(technician, Server.valves.begin_closing(number, valve), @may_close(work)) {
        technician.send(Server.faults.report(number, valve))
        @faulty.push(valve)
        work.has_begun = true
      }
    }
    :repair => if @crew.cora.send(Server.faults.unrepaired()).last() is some(report) {
      @crew.cora.send(Server.faults.mark_repaired(report.number))
      _ = @faulty.pop()
    }
    :widen => {
      kept = if turn.is_theo { work.shut } else { work.valves.filter(it => not @faulty.has(it)) }
      wider = Work {
        ..work,
        valves: busy_valves.filter(it => kept.has(it) or turn.picks.any(i => busy_valves[i] == it)),
        to: if turn.is_later { max(@now, work.to) + 1 } else { work.to },
      }

      asking = Server.widenings.ask(number, wider.valves, hour(wider.to))
      if is_accepted(technician, asking, @may_widen(work, wider)) {
        work.wanted = Wanted { valves: wider.valves, to: wider.to }
      }
    }
    :sign => {
      wider = work.widened(@now)
      expected = if wider is some(waiting) { @may_approve(waiting) } else { false }
      if is_accepted(@crew.sam, signing(@crew.sam, number), expected) {
        @crew.approve(number)
        work = wider else never
      }
    }
    :take_back => {
      is_waiting = work.widened(@now) is not none
      if is_accepted(technician, Server.widenings.take_back(number), is_waiting) {
        work.wanted = none
      }
    }
    :hand_over => {
      (giver, may_give) = match turn.picks[0] {
        0 | 1 => (copy technician, true)
        2 | 3 => (copy @crew.cora, true)
        4 => (@technician(not work.is_theos), false)
        else => (copy @crew.sam, false)
      }

      is_theos = if turn.picks[1] == 5 { work.is_theos } else { not work.is_theos }
      call = handing(@crew, number, name_for(is_theos))
      if is_accepted(giver, call, may_give and is_theos != work.is_theos) {
        work.is_theos = is_theos
        for valve in work.valves {
          _ = is_accepted(technician, Server.valves.begin_closing(number, valve), false)
          _ = is_accepted(technician, Server.valves.confirm_open(number, valve), false)
        }
      }
    }
    :end => {
      ending = if work.has_begun {
        Server.valves.finish(number, :unknown)
      } else {
        Server.requests.withdraw(seen_by(technician, number), "")
      }

      return is_accepted(technician, ending, work.shut.is_empty())
    }
  }

  false
}

fn Day.expect_agreement_and_no_harm(self) {
  shown = @crew.cora.send(Server.jobs.open()).sorted_by(job => job.number)
  expect shown.map(job => (job.number, job.standing, job.shut))
    == @open.map(work => (work.number, plan_for(work.valves, work.from, work.to), work.shut))
  expect shown.map(job => job.technician) == @open.map(work => name_for(work.is_theos))

  at_work = @open.filter(work => not work.shut.is_empty())
  shut = at_work.flat_map(work => work.shut)
  signed_for = at_work.flat_map(work => dry_streets(work.valves))
  expect dry_streets(shut).all(street => signed_for.has(street)) and Set.of(shut).size == shut.size
  expect @crew.cora.send(Server.faults.unrepaired()).map(report => report.valve) == @faulty
  expect not shut.any(valve => @faulty.has(valve))
}

fn play_day(turns: [Turn]) {
  play(() => {
    var day = Day { crew: Crew() }
    for turn in turns {
      if turn.slot < day.open.size {
        var work = day.open.remove(turn.slot)
        has_ended = day.make(turn, edit work)
        if not has_ended { day.open.insert(turn.slot, work) }
      } else {
        day.request(turn)
      }

      day.expect_agreement_and_no_harm()
    }
  })
}

test "two crews' calls are accepted just when a plain model finds them fair" (
  turns: [PlainTurn; 24],
) {
  set_time_limit(5m)
  play_day(turns)
}

// Few generated days get this far with a job while its time is still running.
test "the model also agrees on days that begin with a job that's part reopened" (
  picks: [Pick; 2],
  is_called_off: Bool,
  turns: [PlainTurn; 10],
) {
  set_time_limit(5m)
  first = Turn { slot: 0, move: :close, picks, is_later: false, is_theo: false }
  moves: List<Move> = if is_called_off { [:close, :call_off] } else { [:close, :close, :reopen] }
  play_day([first] + moves.map(move => Turn { ..first, move }) + turns)
}

// These begin with a widening, since few generated days would reach one.
test "the model agrees on days with faults and widenings" (
  picks: [Pick; 2],
  start: Move,
  widening: Turn,
  turns: [Turn; 16],
) {
  set_time_limit(5m)
  first = Turn { slot: 0, move: :close, picks, is_later: false, is_theo: false }
  moves: List<Move> = match start {
    :report | :repair => [:report]
    :widen | :sign | :take_back => [:close, :report]
    :overrun => [:overrun]
    else => [:close]
  }

  opening = moves.map(move => Turn { ..first, move }) + [Turn { ..widening, slot: 0, move: :widen }]
  play_day([first] + opening + turns.map(turn => Turn { ..turn, slot: turn.slot % 2 }))
}

test "the model agrees on days when a handover is tried after every step" (
  picks: [Pick; 2],
  turns: [Turn; 8],
) {
  set_time_limit(5m)
  first = Turn { slot: 0, move: :close, picks, is_later: false, is_theo: false }
  opening: List<Turn> = [first, first]
  play_day((opening + turns).flat_map(turn => {
    step = Turn { ..turn, slot: turn.slot % 2 }
    [step, Turn { ..step, move: :hand_over }]
  }))
}
