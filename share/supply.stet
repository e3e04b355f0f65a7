// Which streets have water while some valves are shut.
import ./town { Street, Valve }

// The streets that go dry, in the town's order.
pub fn dry_streets(shut: [Valve]) -> List<Street> {
  claim every street: Street { result.has(street) == is_dry(street, shut) }

  wet = supplied(shut)
  Street.all.filter(street => not wet.has(street))
}

pub fn is_dry(street: Street, shut: [Valve]) -> Bool { not supplied(shut).has(street) }

// Follows the water out from its sources, and lists the streets in the order that it reaches them.
pub fn supplied(shut: [Valve]) -> List<Street> {
  // The water gets everywhere that it can, and nowhere else.
  claim every street: Street {
    if street.is_source { result.has(street) }
  }

  claim every valve: Valve { shut.has(valve) or not is_on_edge(valve, result) }
  claim every i in 0..result.size { is_fed(result[i], result[..i], shut) }
  claim terminates
  claim never panics

  var wet = Street.all.filter(street => street.is_source)
  loop {
    // A list that's this small can't run out of room, so proofs know that the call returns.
    invariant wet.size + count_outside(wet) <= 2 * Street.all.size
    decreases count_outside(wet)

    way_out = Valve.all.first_where(valve => not shut.has(valve) and is_on_edge(valve, wet))
    valve = way_out else return wet
    reached = if wet.has(valve.one_side) { valve.other_side } else { valve.one_side }
    proof one_fewer_outside(wet, reached)
    wet.push(reached)
  }
}

spec fn count_outside(area: [Street]) -> Int { Street.all.count(street => not area.has(street)) }

proof fn one_fewer_outside(area: [Street], added: Street) {
  require not area.has(added)
  claim count_outside(area + [added]) == count_outside(area) - 1

  count_differs_at(
    Street.all,
    Int(added),
    it => not area.has(it),
    it => not (area + [added]).has(it),
  )
}

// Whether the valve has the area on just one of its sides.
pub fn is_on_edge(valve: Valve, area: [Street]) -> Bool {
  area.has(valve.one_side) != area.has(valve.other_side)
}

// A street is fed if it's a source, or if an open valve joins it to one that has water.
pub spec fn is_fed(street: Street, wet: [Street], shut: [Valve]) -> Bool {
  street.is_source or any valve: Valve { not shut.has(valve) and joins(valve, street, wet) }
}

pub spec fn joins(valve: Valve, street: Street, area: [Street]) -> Bool {
  (valve.one_side == street and area.has(valve.other_side))
    or (valve.other_side == street and area.has(valve.one_side))
}
