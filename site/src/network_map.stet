// The network diagram, with every property that's dry shaded.
import extra/zoomable { Zoomable }
import ../../share/clashes { Hold }
import ../../share/footprint { places_on }
import ../../share/places { Place }
import ../../share/supply { dry_streets }
import ../../share/town { Street, Valve }
import ./map_layout { name_position, pipes, valve_position }

table Shade | meaning: Str {
  wet       | "Has water"
  dry       | "Without water"
  others    | "Another crew's"
  unsigned  | "Cut off only in combination"
}

// `shut` are the valves that the screen is about, and `others` are the other jobs to show. The
// `footprint` is what `shut` cuts off, unless it's given.
pub view NetworkMap(
  shut: [Valve],
  faulty: [Valve],
  footprint: List<Street>? = none,
  others: List<Hold> = [],
  is_live: Bool = false,
  is_tappable: Bool = false,
  on.tap: Valve,
) {
  live other_valves = others.flat_map(hold => hold.valves)
  live dry = footprint else dry_streets(shut)
  live dry_for_others = others.flat_map(hold => hold.signed_for)
  live dry_together = dry_streets(@other_valves + shut)

  fn shade_of(street: Street) -> Shade {
    if @dry.has(street) { return :dry }
    if @dry_for_others.has(street) { return :others }
    if @dry_together.has(street) { :unsigned } else { :wet }
  }

  <figure class="map">
    <Zoomable label="Network diagram" most={4.0}>
      <svg viewBox="0 0 760 1060" role="group" aria-label="The mains of Wendlebrook">
        <Scenery/>
        for street in Street.all {
          <StreetDrawing street={street} shade={shade_of(street)}/>
        }
        <Sources/>
        for valve in Valve.all {
          <ValveMark
            valve={valve}
            is_shut={shut.has(valve)}
            is_others={@other_valves.has(valve)}
            is_faulty={faulty.has(valve)}
            is_tappable={is_tappable}
            on.tap={on.tap(valve)}
          />
        }
      </svg>
    </Zoomable>
    <figcaption>
      for shade in Shade.all if shade is :wet | :dry or not others.is_empty() {
        <span class="key {shade.name}">{shade.meaning}</span>
      }
      <span class="key shut">
        {if is_live { "Shut now" } else { "This job's valves" }}
      </span>
      if not faulty.is_empty() { <span class="key faulty">"Faulty valve"</span> }
      <span class="key hydrant">"Hydrant"</span>
    </figcaption>
  </figure>
}

view Scenery() {
  <g aria-hidden="true">
    <path class="river" d="M-40 700 C120 660 220 720 380 688 S620 650 800 690"/>
    <text class="river-name" x="380" y="694" transform="rotate(-9 380 688)">"River Wendle"</text>
    <rect class="bridge" x="42" y="648" width="36" height="76" rx="6"/>
    <rect class="bridge" x="682" y="636" width="36" height="76" rx="6"/>
  </g>
}

view Sources() {
  <g class="source" aria-hidden="true">
    <rect x="104" y="20" width="140" height="56" rx="28"/>
    <path d="M134 50 q10 -12 20 0 t20 0 t20 0 t20 0"/>
    <rect x="670" y="20" width="60" height="52" rx="10"/>
    <path d="M682 48 q9 -11 18 0 t18 0"/>
  </g>
}

view StreetDrawing(street: Street, shade: Shade) {
  (x, y) = name_position(street)

  <g class="street {shade.name}">
    <path class="road" d={pipes(street)}/>
    <path class="pipe" d={pipes(street)}/>
    for i, place in places_on([street]) key i { <PlaceDrawing place={place}/> }
    <text class="street-name" x={x} y={y}>{street.title}</text>
  </g>
}

view PlaceDrawing(place: Place) {
  <g class="place {place.kind.name}" transform="translate({place.x} {place.y})" aria-hidden="true">
    match place.kind {
      :home => <path class="walls" d="M-12 12 V-3 L0 -13 L12 -3 V12 Z"/>
      :business => <path class="walls" d="M-12 12 V-11 H12 V12 Z M-12 -3 H12"/>
      :hydrant => {
        <rect class="plate" x="-12" y="-13" width="24" height="26" rx="4"/>
        <text y="7">"H"</text>
      }
      :school | :care_home => {
        <rect class="walls" x="-60" y="-21" width="120" height="42" rx="6"/>
        <text class="kind" y="-2">{place.kind.one}</text>
        <text class="name" y="14">{place.name}</text>
      }
    }
  </g>
}

// The unseen circle makes the target wide enough for a gloved finger.
view ValveMark(
  valve: Valve,
  is_shut: Bool,
  is_others: Bool,
  is_faulty: Bool,
  is_tappable: Bool,
  on.tap,
) {
  (x, y) = valve_position(valve)

  <g class="valve" class.shut={is_shut} class.held={is_others} transform="translate({x} {y})">
    <circle class="wheel" r="28"/>
    <text y="7">{valve.label()}</text>
    if is_faulty {
      <g class="fault-sign" role="img" aria-label="{valve.label()} is faulty">
        <path d="M0 -62 L24 -20 H-24 Z"/>
        <path d="M0 -47 V-37 M0 -28 V-27.5"/>
      </g>
    }
    if is_tappable {
      <circle
        class="target"
        r="48"
        role="button"
        tabindex="0"
        aria-label="Valve {valve.label()}"
        aria-pressed={is_shut}
        on.click={on.tap()}
        on.keydown.enter={on.tap()}
        on.keydown.space={on.tap()}
      />
    }
  </g>
}
