// The water mains of Wendlebrook, an invented town. Each street has one stretch of main, and each
// valve joins two of those. The five streets south of the river are fed only over two bridges.

pub const time_zone = "Europe/London"
pub const summer_time = "BST"
pub const winter_time = "GMT"

pub table Street | title: Str         | is_source: Bool {
  reservoir_main | "Reservoir main"   | true
  tower_main     | "Water tower main" | true
  beacon_hill    | "Beacon Hill"      | false
  church_street  | "Church Street"    | false
  school_lane    | "School Lane"      | false
  market_place   | "Market Place"     | false
  orchard_way    | "Orchard Way"      | false
  mill_lane      | "Mill Lane"        | false
  high_street    | "High Street"      | false
  tannery_row    | "Tannery Row"      | false
  ferry_road     | "Ferry Road"       | false
  wharf_street   | "Wharf Street"     | false
  willow_drive   | "Willow Drive"     | false
  heron_close    | "Heron Close"      | false
  meadow_walk    | "Meadow Walk"      | false
}

// `turns` is how many turns of the key take the valve from open to shut.
pub table Valve | one_side: Street | other_side: Street | turns: Int | cover: Str {
  v1            | :reservoir_main  | :beacon_hill       | 26         | "Verge by the reservoir gate"
  v2            | :tower_main      | :church_street     | 26         | "Verge below the water tower"
  v3            | :beacon_hill     | :church_street     | 19         | "In the road by the war memorial"
  v4            | :beacon_hill     | :school_lane       | 19         | "Footpath at the foot of Beacon Steps"
  v5            | :church_street   | :market_place      | 13         | "Cobbles in Bell Passage"
  v6            | :church_street   | :orchard_way       | 19         | "Footpath by the vicarage wall"
  v7            | :school_lane     | :market_place      | 13         | "Beside the zebra crossing"
  v8            | :market_place    | :orchard_way       | 13         | "Behind the bus shelter"
  v9            | :school_lane     | :mill_lane         | 19         | "Verge by the allotment gate"
  v10           | :market_place    | :high_street       | 13         | "Paving outside the library"
  v11           | :orchard_way     | :tannery_row       | 19         | "Footpath by the post box"
  v12           | :mill_lane       | :high_street       | 13         | "In the road by the old pump"
  v13           | :high_street     | :tannery_row       | 13         | "Entrance to the car park"
  v14           | :mill_lane       | :ferry_road        | 19         | "North end of Mill Bridge"
  v15           | :tannery_row     | :wharf_street      | 19         | "North end of Tannery Bridge"
  v16           | :ferry_road      | :wharf_street      | 13         | "Top of the slipway"
  v17           | :ferry_road      | :willow_drive      | 10         | "Verge under the big willow"
  v18           | :wharf_street    | :meadow_walk       | 10         | "Footpath by the playing field"
  v19           | :willow_drive    | :heron_close       | 10         | "Corner by the grit bin"
}

pub fn Valve.label(self) -> Text { @name.upper_ascii() }

expect Valve.v14.label() == "V14"
