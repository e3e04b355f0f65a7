// All that draws water from Wendlebrook's mains, and where it is on the diagram.
import ./town { Street }

pub table Kind | one: Str    | many: Str {
  home         | "home"      | "homes"
  business     | "business"  | "businesses"
  school       | "school"    | "schools"
  care_home    | "care home" | "care homes"
  hydrant      | "hydrant"   | "hydrants"
}

// Homes and businesses have no name.
pub data Place { kind: Kind, street: Street, x: Int, y: Int, name: Text = "" }

pub const places: List<Place> = named_places() + homes_and_businesses()

fn named_places() -> List<Place> {
  [
    Place { kind: :school, street: :school_lane, x: 145, y: 320, name: "St Anne's Primary" },
    Place { kind: :school, street: :meadow_walk, x: 610, y: 1010, name: "Meadow Nursery" },
    Place { kind: :care_home, street: :orchard_way, x: 608, y: 320, name: "Orchard House" },
    Place { kind: :care_home, street: :wharf_street, x: 610, y: 760, name: "Riverside Lodge" },
    Place { kind: :hydrant, street: :church_street, x: 568, y: 190, name: "H1" },
    Place { kind: :hydrant, street: :school_lane, x: 180, y: 360, name: "H2" },
    Place { kind: :hydrant, street: :market_place, x: 376, y: 360, name: "H3" },
    Place { kind: :hydrant, street: :high_street, x: 408, y: 530, name: "H4" },
    Place { kind: :hydrant, street: :ferry_road, x: 212, y: 800, name: "H5" },
    Place { kind: :hydrant, street: :wharf_street, x: 508, y: 800, name: "H6" },
  ]
}

fn homes_and_businesses() -> List<Place> {
  along(:beacon_hill, 100, 190, "hhhhhhh", "hhhhhhh")
    + along(:church_street, 392, 190, "hhhhhhhhh", "b hhhhhhh")
    + along(:school_lane, 100, 360, "    h", "hhhhh")
    + along(:market_place, 328, 360, "bbb b", " bbbb")
    + along(:orchard_way, 556, 360, "", "hhhh")
    + along(:mill_lane, 100, 530, "hhhhh", "hhhhh")
    + along(:high_street, 328, 530, " bbbb", "bbhhh")
    + along(:tannery_row, 556, 530, "hhhh", "hhbb")
    + along(:ferry_road, 100, 800, "hhhhhhhb", "hhhhhhhh")
    + along(:wharf_street, 428, 800, "bbhh", "hhhhhhhh")
    + along(:willow_drive, 100, 970, "hhhh", "hhhh")
    + along(:heron_close, 288, 970, "hhhh", "hhh")
    + along(:meadow_walk, 492, 970, "hhhhhh", "hh")
}

// The buildings on both sides of a street, from west to east. Each letter is a plot, with `h` for a
// home and `b` for a business.
fn along(street: Street, x: Int, y: Int, north: Str, south: Str) -> List<Place> {
  terrace(street, x, y - setback, north) + terrace(street, x, y + setback, south)
}

const setback = 34
const plot_width = 32

fn terrace(street: Street, x: Int, y: Int, plots: Str) -> List<Place> {
  var built = List<Place>()
  for i, plot in plots.bytes {
    if plot == ' ' { continue }
    kind = if plot == 'b' { Kind.business } else { Kind.home }
    built.push(Place { kind, street, x: x + i * plot_width, y })
  }

  built
}
