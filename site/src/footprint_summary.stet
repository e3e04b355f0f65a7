// Says in words who loses supply.
import ../../share/footprint { places_on }
import ../../share/outages { by_jobs, Outage }
import ../../share/places { Kind }
import ../../share/town { Street }
import ../../share/wording { job_names, street_names }

pub view FootprintSummary(dry: [Street], together: [Outage]) {
  if not dry.is_empty() {
    <p>{street_names(dry)}</p>
    <Tally streets={dry}/>
  } else if together.is_empty() {
    <p class="muted">"Nobody. Water still reaches every street by another way."</p>
  }
  for jobs, streets in by_jobs(together) key job_names(jobs) {
    <p>
      <strong>"Together with {job_names(jobs)}, this cuts off {street_names(streets)}."</strong>
    </p>
    <Tally streets={streets}/>
  }
}

view Tally(streets: [Street]) {
  live affected = places_on(streets)

  <ul class="tally">
    for kind in Kind.all {
      of_kind = @affected.filter(place => place.kind == kind)
      if of_kind.is_empty() { continue }
      <li>
        <strong>{of_kind.size.with_noun(kind.one, kind.many)}</strong>
        if kind is not :home | :business { ": {of_kind.map(place => place.name).join(", ")}" }
      </li>
    }
  </ul>
}
