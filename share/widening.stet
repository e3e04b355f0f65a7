// Which valves a job that's under way may ask for, in place of those that are approved.
import ./supply { dry_streets, is_dry }
import ./town { Street, Valve }
import ./wording { street_names, valve_names }

// Returns why `valves` aren't a widening of `approved`, or none if they are.
pub fn widening_refusal(approved: [Valve], shut: [Valve], valves: [Valve]) -> Text? {
  claim (result is none)
    == (valves != approved
      and (every valve in shut { valves.has(valve) })
      and every street: Street {
        if is_dry(street, approved) { is_dry(street, valves) }
      })

  if valves == approved { return "Those are the valves that are already approved." }
  left_out = shut.filter(valve => not valves.has(valve))
  if not left_out.is_empty() {
    return "It has to include {valve_names(left_out)}, which you've shut."
  }

  dry = dry_streets(valves)
  left_wet = dry_streets(approved).filter(street => not dry.has(street))
  if left_wet.is_empty() { none } else { "It has to cut off {street_names(left_wet)}." }
}
