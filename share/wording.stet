// Phrases that both the page and the server's refusals use.
import ./footprint { property_count }
import ./town { Street, Valve }

pub fn listed(items: [Text]) -> Text {
  last = items.last() else return ""
  if items.size == 1 { last } else { "{items[..items.size - 1].join(", ")} and {last}" }
}

pub fn street_names(streets: [Street]) -> Text { listed(streets.map(street => Text(street.title))) }
pub fn valve_names(valves: [Valve]) -> Text { listed(valves.map(valve => valve.label())) }

pub fn properties(streets: [Street]) -> Text {
  property_count(streets).with_noun("property", "properties")
}

expect valve_names([:v3]) == "V3" and valve_names([:v3, :v1, :v2]) == "V3, V1 and V2"
