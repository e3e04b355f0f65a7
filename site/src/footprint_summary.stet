// Says in words who loses supply.
import ../../share/footprint { places_on }
import ../../share/places { Kind }
import ../../share/town { Street }
import ../../share/wording { street_names }

pub view FootprintSummary(dry: [Street]) {
  live affected = places_on(dry)

  if dry.is_empty() {
    <p class="muted">"Nobody. Water still reaches every street by another way."</p>
    return
  }
  <p>{street_names(dry)}</p>
  <ul class="tally">
    for kind in Kind.all {
      of_kind = @affected.filter(place => place.kind == kind)
      if of_kind.is_empty() { continue }
      <li>
        <strong>{of_kind.size.with_noun(kind.one, kind.many)}</strong>
        if kind is not :home | :business { ": {of_kind.map(place => place.name).join(", ")}" }
      </li>
    }
  </ul>
}
