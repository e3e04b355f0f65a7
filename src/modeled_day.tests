// Two technicians work generated jobs on the real server, beside a plain model that says which of
// their calls have to be accepted. The proofs mostly say what's refused, so this is the other half.
import calls { ExportCall }
import server/scenarios { TestClient, wait }
import ../share/supply { dry_streets }
import ../share/town { Street, Valve }
import ./crew { Crew, hour, plan_for, seen_by }
import ./jobs
import ./main { play }
import ./overruns
import ./requests
import ./valves

with scenarios

// These are around the two bridges, so jobs often clash.
const busy_valves: List<Valve> = [:v9, :v10, :v11, :v14, :v15, :v16]

type Pick = Int where 0 <= it <= 5
type Slot = Int where 0 <= it <= 3
type Move = close | overrun | reopen | call_off | extend | end

// A turn moves one of the open jobs. If its slot has none, it asks for a new one.
data Turn { slot: Slot, move: Move, picks: [Pick; 2], is_later: Bool, is_theo: Bool }

// An approved job, with its times in hours.
data Work {
  number: Int,
  technician: TestClient,
  valves: List<Valve>,
  from: Int,
  to: Int,
  shut: List<Valve> = [],
  is_reopening: Bool = false,
}

data Closure { valves: List<Valve> = [], signed_for: List<Street> = [] }

// What the job may do in its approved time.
fn Work.closure(self) -> Closure {
  Closure { valves: if @is_reopening { @shut } else { @valves }, signed_for: dry_streets(@valves) }
}

fn Work.closure_at(self, at: Int, now: Int) -> Closure {
  if now >= @to {
    return Closure { valves: @shut, signed_for: dry_streets(@shut) }
  }

  if @from <= at < @to { @closure() } else { Closure {} }
}

// Tries every choice of the closures that might be in place together.
fn are_harmless(closures: [Closure]) -> Bool {
  for choice in 0..(1 << closures.size) {
    var shut = List<Valve>(), signed_for = dry_streets([])
    for i, closure in closures {
      if (choice >> i) & 1 == 0 { continue }
      shut.extend(closure.valves)
      signed_for.extend(closure.signed_for)
    }

    if Set.of(shut).size < shut.size { return false }
    if not dry_streets(shut).all(street => signed_for.has(street)) { return false }
  }

  true
}

// Returns none if an overrun has already put the others at odds, where the model has no opinion.
fn fits_beside(others: List<Closure>, wanted: Closure) -> Bool? {
  if are_harmless(others) { are_harmless(others + [wanted]) } else { none }
}

fn is_accepted<T: Owned>(person: TestClient, call: ExportCall<T>, expected: Bool?) -> Bool {
  status = person.post_call(call).status()
  expect status < 500
  if expected is some(should_work) { expect (status == 200) == should_work }
  status == 200
}

data Day { crew: Crew, now: Int = 9, open: List<Work> = [], job_count: Int = 0 }

fn Day.has_room_for(self, work: Work) -> Bool? {
  var verdict: Bool? = true
  for at in max(@now, work.from)..work.to {
    fits = fits_beside(@open.map(other => other.closure_at(at, @now)), work.closure())
    if fits == false { return false }
    if fits is none { verdict = none }
  }

  verdict
}

fn Day.may_close(self, work: Work) -> Bool? {
  if work.is_reopening or @now < work.from or @now >= work.to { return false }
  at_work = @open.filter(other => not other.shut.is_empty())
  fits_beside(at_work.map(other => other.closure_at(@now, @now)), work.closure())
}

fn Day.request(edit self, turn: Turn) {
  from = @now + Int(turn.is_later)
  work = Work {
    number: @job_count + 1,
    technician: if turn.is_theo { @crew.theo } else { @crew.tess },
    valves: busy_valves.filter(valve => turn.picks.any(pick => busy_valves[pick] == valve)),
    from,
    to: from + 1,
  }

  asking = Server.requests.submit(plan_for(work.valves, work.from, work.to), "")
  if not is_accepted(work.technician, asking, @has_room_for(work)) { return }
  @crew.approve(work.number)
  @job_count += 1
  @open.push(work)
}

// The job is out of `open` meanwhile. Returns whether it has ended.
fn Day.make(edit self, move: Move, edit work: Work) -> Bool {
  (number, technician) = (work.number, copy work.technician)
  match move {
    :close | :overrun => {
      for valve in work.valves.filter(it => not work.shut.has(it)) {
        if is_accepted(technician, Server.valves.begin_closing(number, valve), @may_close(work)) {
          technician.send(Server.valves.confirm_closed(number, valve))
          work.shut.push(valve)
        }

        if move is :close { break }
      }

      if move is :overrun {
        wait(1h)
        @now += 1
      }
    }
    :reopen => if work.shut.pop() is some(valve) {
      technician.send(Server.valves.confirm_open(number, valve))
      work.is_reopening = true
    }
    :call_off => if not work.shut.is_empty() {
      @crew.cora.send(Server.valves.begin_reopening(number))
      work.is_reopening = true
    }
    :extend => {
      longer = Work { ..work, to: max(@now, work.to) + 1 }
      may_ask = not work.shut.is_empty() and longer.to - longer.from <= 24
      asking = Server.overruns.ask_for_time(number, hour(longer.to))
      if is_accepted(technician, asking, if may_ask { @has_room_for(longer) } else { false }) {
        @crew.approve(number)
        work = longer
      }
    }
    :end => {
      ending = if work.is_reopening {
        Server.valves.finish(number, :unknown)
      } else {
        Server.requests.withdraw(seen_by(technician, number), "")
      }

      return is_accepted(technician, ending, work.shut.is_empty())
    }
  }

  false
}

fn Day.expect_agreement_and_no_harm(self) {
  shown = @crew.cora.send(Server.jobs.open()).sorted_by(job => job.request.number)
  expect shown.map(job => (job.request.number, job.plan, job.shut))
    == @open.map(work => (work.number, plan_for(work.valves, work.from, work.to), work.shut))

  at_work = @open.filter(work => not work.shut.is_empty())
  shut = at_work.flat_map(work => work.shut)
  signed_for = at_work.flat_map(work => dry_streets(work.valves))
  expect dry_streets(shut).all(street => signed_for.has(street)) and Set.of(shut).size == shut.size
}

fn play_day(turns: [Turn]) {
  play(() => {
    var day = Day { crew: Crew() }
    for turn in turns {
      if turn.slot < day.open.size {
        var work = day.open.remove(turn.slot)
        has_ended = day.make(turn.move, edit work)
        if not has_ended { day.open.insert(turn.slot, work) }
      } else {
        day.request(turn)
      }

      day.expect_agreement_and_no_harm()
    }
  })
}

test "two crews' calls are accepted just when a plain model finds them fair" (turns: [Turn; 24]) {
  set_time_limit(5m)
  play_day(turns)
}

// Few generated days get this far with a job while its time is still running.
test "the model also agrees on days that begin with a job that's part reopened" (
  picks: [Pick; 2],
  is_called_off: Bool,
  turns: [Turn; 10],
) {
  set_time_limit(5m)
  first = Turn { slot: 0, move: :close, picks, is_later: false, is_theo: false }
  moves: List<Move> = if is_called_off { [:close, :call_off] } else { [:close, :close, :reopen] }
  play_day([first] + moves.map(move => Turn { ..first, move }) + turns)
}
