// Which streets are dry because of other jobs' valves, and for which of those jobs.
import ./supply { is_dry }
import ./town { Street, Valve }

// The valves that a job has shut.
pub data Closure { number: Int, valves: List<Valve> }

pub data Outage { street: Street, jobs: List<Int> }

pub fn valves_of(closures: [Closure]) -> List<Valve> {
  claim every valve: Valve {
    result.has(valve) == any closure in closures { closure.valves.has(valve) }
  }

  Valve.all.filter(valve => closures.any(closure => closure.valves.has(valve)))
}

// Those of the streets that the closures leave dry.
pub fn outages_in(streets: [Street], closures: [Closure]) -> List<Outage> {
  claim result.is_empty() == every street in streets { not is_dry(street, valves_of(closures)) }

  shut = valves_of(closures)
  streets
    .filter(street => is_dry(street, shut))
    .map(street => Outage { street, jobs: jobs_keeping_dry(street, closures) })
}

// Each of these helps to cut the street off, and it has water once they've all reopened.
fn jobs_keeping_dry(street: Street, closures: [Closure]) -> List<Int> {
  var rest: List<Closure> = copy closures
  while is_dry(street, valves_of(rest)) {
    needed = needed_to_cut_off(street, rest)
    rest.retain(closure => not needed.has(closure))
  }

  closures.filter(closure => not rest.has(closure)).map(closure => closure.number)
}

// Leaves out each closure that makes no difference.
fn needed_to_cut_off(street: Street, closures: [Closure]) -> List<Closure> {
  var needed: List<Closure> = copy closures
  for closure in closures {
    rest = needed.filter(other => other != closure)
    if is_dry(street, valves_of(rest)) { needed = rest }
  }

  needed
}

// The streets that each set of jobs cuts off, so that one sentence can name them all.
pub fn by_jobs(outages: [Outage]) -> Map<List<Int>, List<Street>> {
  var streets = Map<List<Int>, List<Street>>()
  for outage in outages { streets.get_or_insert(outage.jobs, []).push(outage.street) }
  streets
}
