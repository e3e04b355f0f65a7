// Which valves a job that's under way may ask for, in place of those that are approved.
import ./supply { dry_streets, is_dry, is_on_edge }
import ./town { Street, Valve }
import ./wording { street_names, valve_names }

// Returns why `valves` aren't a widening of `approved`, or none if they are.
pub fn widening_refusal(approved: [Valve], shut: [Valve], valves: [Valve]) -> Text? {
  claim (result is none)
    == (valves != approved
      and (every valve in shut { valves.has(valve) })
      and every street: Street {
        if is_dry(street, approved) { is_dry(street, valves) }
      })

  if valves == approved { return "Those are the valves that are already approved." }
  left_out = shut.filter(valve => not valves.has(valve))
  if not left_out.is_empty() {
    return "It has to include {valve_names(left_out)}, which you've shut."
  }

  dry = dry_streets(valves)
  left_wet = dry_streets(approved).filter(street => not dry.has(street))
  if left_wet.is_empty() { none } else { "It has to cut off {street_names(left_wet)}." }
}

// The valves that get around the faulty ones with the fewest properties dry, and then the fewest
// valves. Returns none if no valves would do.
pub fn suggested_valves(approved: [Valve], shut: [Valve], faulty: [Valve]) -> List<Valve>? {
  // Water gets through a faulty valve, so if one side of it has to be dry, so does the other.
  var area = dry_streets(approved)
  loop {
    leak = faulty.first_where(valve => is_on_edge(valve, area)) else break
    area.push(if area.has(leak.one_side) { leak.other_side } else { leak.one_side })
  }

  if area.any(street => street.is_source) { return none }

  // Whatever is fed only through that area goes dry too, and needs no valve between the two.
  dry = dry_streets(shut + valves_around(area))
  shut + valves_around(dry).filter(valve => not shut.has(valve))
}

fn valves_around(area: [Street]) -> List<Valve> {
  Valve.all.filter(valve => is_on_edge(valve, area))
}
