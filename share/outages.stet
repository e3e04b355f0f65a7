// Which streets are dry because of other jobs' valves, and for which of those jobs.
import ./clashes { Hold, holds_at, moments_to_test }
import ./plan { Plan }
import ./supply { dry_streets, is_dry }
import ./town { Street, Valve }

// The valves that a job has shut, or that it holds.
pub data Closure { number: Int, valves: List<Valve> }

pub data Outage { street: Street, jobs: List<Int> }

pub fn valves_of(closures: [Closure]) -> List<Valve> {
  claim every valve: Valve {
    result.has(valve) == any closure in closures { closure.valves.has(valve) }
  }

  Valve.all.filter(valve => closures.any(closure => closure.valves.has(valve)))
}

// Those of the streets that the closures leave dry.
pub fn outages_in(streets: [Street], closures: [Closure]) -> List<Outage> {
  claim result.is_empty() == every street in streets { not is_dry(street, valves_of(closures)) }

  shut = valves_of(closures)
  streets
    .filter(street => is_dry(street, shut))
    .map(street => Outage { street, jobs: jobs_keeping_dry(street, closures) })
}

// Each of these helps to cut the street off, and it has water once they've all reopened.
fn jobs_keeping_dry(street: Street, closures: [Closure]) -> List<Int> {
  var rest: List<Closure> = copy closures
  while is_dry(street, valves_of(rest)) {
    needed = needed_to_cut_off(street, rest)
    rest.retain(closure => not needed.has(closure))
  }

  closures.filter(closure => not rest.has(closure)).map(closure => closure.number)
}

// The streets beyond a plan's footprint that `valves` cut off together with what other jobs hold,
// in what's left of its time. Each comes with those jobs.
pub fn cut_off_together(plan: Plan, valves: [Valve], holds: [Hold], now: Moment) -> List<Outage> {
  if holds.is_empty() { return [] }
  starts = moments_to_test(plan.period, holds, now)
  ends = holds.filter_map(hold => hold.end).filter(end => now < end and plan.period.has(end))
  footprint = dry_streets(plan.valves)
  var partners = Map<Street, Set<Int>>()
  for moment in Set.of(starts + ends) {
    others =
      holds_at(moment, holds).map(hold => Closure { number: hold.number, valves: hold.valves })
    for street in dry_streets(valves + valves_of(others)) {
      if footprint.has(street) { continue }
      for partner in partners_in(street, valves, others) {
        partners.get_or_insert(street, Set()).add(partner.number)
      }
    }
  }

  Street.all.filter_map(street => Outage {
    street,
    jobs: (try partners.get(street)).keys().sorted(),
  })
}

// The jobs that cut the street off with `valves`, and wouldn't without. One that cuts it off alone
// doesn't hide them, since it may start late or finish early.
fn partners_in(street: Street, valves: [Valve], others: [Closure]) -> List<Closure> {
  rest = others.filter(other => not is_dry(street, other.valves))
  shut = valves_of(rest)
  if is_dry(street, shut) or not is_dry(street, valves + shut) { return [] }
  needed_to_cut_off(street, rest, beside: valves)
}

// What a job's shut valves cut off alone, and any other dry street that opening them would supply.
pub fn dry_because_of(valves: [Valve], closures: [Closure]) -> List<Street> {
  shut = valves_of(closures)
  still_dry = dry_streets(shut.filter(valve => not valves.has(valve)))
  dry_streets(shut).filter(street => is_dry(street, valves) or not still_dry.has(street))
}

// Leaves out each closure that makes no difference.
fn needed_to_cut_off(street: Street, closures: [Closure], beside: [Valve] = []) -> List<Closure> {
  var needed: List<Closure> = copy closures
  for closure in closures {
    rest = needed.filter(other => other != closure)
    if is_dry(street, beside + valves_of(rest)) { needed = rest }
  }

  needed
}

// The streets that each set of jobs cuts off, so that one sentence can name them all.
pub fn by_jobs(outages: [Outage]) -> Map<List<Int>, List<Street>> {
  var streets = Map<List<Int>, List<Street>>()
  for outage in outages { streets.get_or_insert(outage.jobs, []).push(outage.street) }
  streets
}
