// What the page suggests once a faulty valve holds up a job that's under way.
import ../../share/footprint { desks_for, places_on }
import ../../share/plan { Valves }
import ../../share/supply { dry_streets }
import ../../share/town { Street, Valve }
import ../../share/widening { suggested_valves }
import ../../share/wording { listed, properties, street_names, valve_names }
import ../../src/fieldwork { Fieldwork }

pub type Suggestion = use(Valves) | none_would_do | none_needed

// Returns none if no fault holds the job up.
pub fn suggestion_for(work: Fieldwork) -> Suggestion? {
  permit = try work.permit
  if not permit.valves.any(valve => work.faulty.has(valve)) { return none }
  valves = suggested_valves(permit.valves, work.shut, work.faulty) else return :none_would_do
  :use(Valves.of(valves) else return :none_needed)
}

pub view SuggestionText(suggestion: Suggestion, without_water: [Street]) {
  <div class="suggestion">
    match suggestion {
      :use(valves) => {
        <h2>"Suggested: {valve_names(valves)}"</h2>
        <p>{footprint_text(valves, without_water)}</p>
        <p>"To sign: {listed(desks_for(valves).map(desk => desk.title.lower_ascii()))}."</p>
      }
      :none_would_do => {
        <h2>"No valves would do"</h2>
        <p>"These streets can't be cut off until the repair."</p>
      }
      :none_needed => {
        <h2>"There's nothing to suggest"</h2>
        <p>"This job cuts nobody off, and has nothing shut."</p>
      }
    }
  </div>
}

// It includes her shut valves, which may have more dry than their footprint.
fn footprint_text(valves: [Valve], without_water: [Street]) -> Text {
  footprint = dry_streets(valves)
  dry = Street.all.filter(street => footprint.has(street) or without_water.has(street))
  if dry.is_empty() { return "That cuts nobody off." }
  hydrants = places_on(dry).count(place => place.kind is :hydrant)
  also = if hydrants == 0 { "" } else { " and {hydrants.with_noun("hydrant", "hydrants")}" }
  "That cuts off {street_names(dry)}: {properties(dry)}{also}."
}
