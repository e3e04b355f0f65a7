// Phrases that both the page and the server's refusals use.
import ./footprint { property_count }
import ./outages { by_jobs, Outage }
import ./supply { dry_streets }
import ./town { Street, Valve }

pub fn listed(items: [Text]) -> Text {
  last = items.last() else return ""
  if items.size == 1 { last } else { "{items[..items.size - 1].join(", ")} and {last}" }
}

pub fn street_names(streets: [Street]) -> Text { listed(streets.map(street => Text(street.title))) }
pub fn valve_names(valves: [Valve]) -> Text { listed(valves.map(valve => valve.label())) }

pub fn job_names(numbers: [Int]) -> Text { listed(numbers.map(number => "job {number}")) }

pub fn properties(streets: [Street]) -> Text {
  property_count(streets).with_noun("property", "properties")
}

fn are_faulty(valves: [Valve]) -> Text {
  "{valve_names(valves)} {if valves.size == 1 { "is" } else { "are" }} faulty"
}

pub fn fault_refusal(faulty: [Valve]) -> Text { "{are_faulty(faulty)}, and can't be closed." }

pub fn fault_hold_up(faulty: [Valve]) -> Text {
  "{are_faulty(faulty)}, so this job can't close any valve."
}

pub fn turner_warning(valve: Valve) -> Text {
  "{valve.label()} is recorded open. If you shut it, ring the control room now."
}

pub fn handover_news(number: Int, to: Str) -> Text { "Job {number} has been handed to {to}" }

pub fn still_dry_news(outages: [Outage]) -> Text {
  by_jobs(outages)
    .map((jobs, streets) => {
      "{street_names(streets)} {if streets.size == 1 { "is" } else { "are" }} still dry for {job_names(jobs)}."
    })
    .join(" ")
}

// A job goes by its footprint, or if it has none, by what it cuts off together with other jobs.
pub fn streets_of(valves: [Valve], together: [Outage]) -> List<Street> {
  dry = dry_streets(valves)
  if dry.is_empty() { together.map(outage => outage.street) } else { dry }
}

pub fn job_title(valves: [Valve], together: [Outage]) -> Text {
  dry = dry_streets(valves)
  if not dry.is_empty() { return in_brief(dry) }
  if together.is_empty() { return "{valve_names(valves)}, nobody cut off" }
  partners = Set.of(together.flat_map(outage => outage.jobs)).keys().sorted()
  "{in_brief(streets_of(valves, together))}, together with {job_names(partners)}"
}

fn in_brief(streets: [Street]) -> Text {
  if streets.size <= 2 { return street_names(streets) }
  "{streets[0].title} and {streets.size - 1} more streets"
}

expect job_title([:v3], []) == "V3, nobody cut off"
expect job_title([:v14, :v15], []) == "Ferry Road and 4 more streets"
expect valve_names([:v3]) == "V3" and valve_names([:v3, :v1, :v2]) == "V3, V1 and V2"
