// Who loses supply when some streets go dry, and so who has to sign.
import ./places { Kind, Place, places }
import ./supply { is_dry, supplied }
import ./town { Street, Valve }

pub table Desk | title: Str {
  supervisor   | "Supervisor"
  liaison      | "Customer liaison"
  fire         | "Fire service"
  control      | "Control room"
}

pub fn places_on(streets: [Street]) -> List<Place> {
  places.filter(place => streets.has(place.street))
}

pub fn property_count(streets: [Street]) -> Int {
  places_on(streets).count(place => place.kind is not :hydrant)
}

// Who has to sign for closing these valves.
pub fn desks_for(valves: [Valve]) -> List<Desk> {
  claim result.has(:supervisor) and result.last() == :control
  claim result.has(:liaison) == (cuts_off(valves, :school) or cuts_off(valves, :care_home))
  claim result.has(:fire) == cuts_off(valves, :hydrant)

  var desks: List<Desk> = [:supervisor]
  if cuts_off(valves, :school) or cuts_off(valves, :care_home) { desks.push(:liaison) }
  if cuts_off(valves, :hydrant) { desks.push(:fire) }
  desks.push(:control)
  desks
}

pub fn cuts_off(valves: [Valve], kind: Kind) -> Bool {
  claim result == any place in places { place.kind == kind and is_dry(place.street, valves) }

  wet = supplied(valves)
  places.any(place => place.kind == kind and not wet.has(place.street))
}
