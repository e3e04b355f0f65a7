// Whether a plan can go ahead beside other crews' work. The page asks as a technician taps, and the
// server asks again before it saves anything.
import ./plan { Period, Plan }
import ./supply { dry_streets, is_dry }
import ./town { Street, Valve }
import ./wording { listed, properties, street_names, valve_names }

// Valves that another job may have shut, the streets that it may leave dry, and when. An overrun
// has no end.
pub data Hold {
  number: Int,
  valves: List<Valve>,
  signed_for: List<Street>,
  start: Moment,
  end: Moment?,
}

// Here and below, `valves` are those of the plan that its job still needs. The plan's whole
// footprint is signed for, however few they are.
pub fn Hold.of(number: Int, plan: Plan, valves: [Valve]) -> Hold {
  Period { start, end } = plan.period
  Hold { number, valves, signed_for: dry_streets(plan.valves), start, end }
}

pub fn Hold.covers(self, moment: Moment) -> Bool { @start <= moment and @ends_after(moment) }

pub fn Hold.overlaps(self, period: Period) -> Bool {
  @start < period.end and @ends_after(period.start)
}

fn Hold.ends_after(self, moment: Moment) -> Bool {
  if @end is some(end) { moment < end } else { true }
}

// The other jobs that are in the way, the streets that nobody signed for, and the valves that two
// crews would both be turning.
pub data Clash { jobs: List<Hold>, streets: List<Street>, valves: List<Valve> }

// Returns the first clash in what's left of the plan's time.
pub fn clash_for(plan: Plan, valves: [Valve], holds: [Hold], now: Moment) -> Clash? {
  signed_for = dry_streets(plan.valves)
  moments_to_test(plan.period, holds, now)
    .filter_map(moment => clash_among(valves, holds_at(moment, holds), signed_for: signed_for))
    .first()
}

// Work only gets busier when a job starts, so those are the moments that matter.
pub fn moments_to_test(period: Period, holds: [Hold], now: Moment) -> List<Moment> {
  first = max(period.start, now)
  var moments = holds.map(hold => hold.start).filter(start => first < start and start < period.end)
  moments.push(first)
  moments.sorted()
}

pub fn holds_at(moment: Moment, holds: [Hold]) -> List<Hold> {
  holds.filter(hold => hold.covers(moment))
}

// Returns the clash, if there is one, with jobs that are all at work together. What `valves` cut
// off alone is always signed for, and `signed_for` can add to that.
pub fn clash_among(valves: [Valve], others: [Hold], signed_for: [Street] = []) -> Clash? {
  claim (result is none)
    == (not (any street: Street {
      not signed_for.has(street) and is_stranded(street, valves, others)
    }) and every other in others { not shares_a_valve(other, valves) })

  streets = stranded_streets(valves, signed_for, others)
  sharing = others.filter(other => shares_a_valve(other, valves))
  if not streets.is_empty() {
    return Clash { jobs: jobs_to_blame(valves, signed_for, others), streets, valves: [] }
  }

  if sharing.is_empty() { return none }
  shared = valves.filter(valve => sharing.any(other => other.valves.has(valve)))
  Clash { jobs: sharing, streets: [], valves: shared }
}

pub fn shares_a_valve(other: Hold, valves: [Valve]) -> Bool {
  valves.any(valve => other.valves.has(valve))
}

fn stranded_streets(valves: [Valve], signed_for: [Street], others: [Hold]) -> List<Street> {
  Street.all.filter(street => not signed_for.has(street) and is_stranded(street, valves, others))
}

// Whether closing `valves` could leave the street dry, though they don't cut it off alone, and no
// other job that's at work signed for it.
//
// A job that signed for the street is no excuse, since it may start late or finish early. So the
// worst case is that all the jobs that didn't sign for it are at work, and none of those that did.
pub fn is_stranded(street: Street, valves: [Valve], others: [Hold]) -> Bool {
  shut = worst_case(street, valves, others)

  // An overrun can put two other jobs at odds, which isn't held against work across town.
  is_extra(street, valves, shut)
    and valves.any(
      valve => is_extra(valve.one_side, valves, shut) or is_extra(valve.other_side, valves, shut)
    )
}

pub fn worst_case(street: Street, valves: [Valve], others: [Hold]) -> List<Valve> {
  claim every valve: Valve {
    result.has(valve)
      == (valves.has(valve)
        or any other in others { other.valves.has(valve) and not other.signed_for.has(street) })
  }

  unaware = others.filter(other => not other.signed_for.has(street))
  Valve.all.filter(valve => valves.has(valve) or unaware.any(other => other.valves.has(valve)))
}

// Whether `shut` cuts off a street that `valves` alone wouldn't.
pub fn is_extra(street: Street, valves: [Valve], shut: [Valve]) -> Bool {
  is_dry(street, shut) and not is_dry(street, valves)
}

pub fn Clash.explanation(self) -> Text {
  jobs = listed(
    @jobs.map(
      job => "job {job.number}{if job.end is none { " (which is overrunning)" } else { "" }}"
    )
  )
  if @streets.is_empty() {
    "This needs {valve_names(@valves)} at the same time as {jobs}, and a valve can have only one crew."
  } else {
    "Together with {jobs}, this would cut off {properties(@streets)} that nobody signed for, in {street_names(@streets)}."
  }
}

// Leaves out each job that makes no difference, so that a refusal names only those that do.
fn jobs_to_blame(valves: [Valve], signed_for: [Street], others: [Hold]) -> List<Hold> {
  streets = stranded_streets(valves, signed_for, others)
  var needed: List<Hold> = copy others
  for other in others {
    rest = needed.filter(hold => hold != other)
    if stranded_streets(valves, signed_for, rest) == streets { needed = rest }
  }

  needed
}
