// Where the mains and the valves are drawn, on a diagram that's 760 wide and 1060 high.
import ../../share/town { Street, Valve }

// An SVG path, which ends at each of the street's valves.
pub table pipes(street: Street) -> Literal {
  :reservoir_main => "M110 48 H60 V115"
  :tower_main     => "M700 48 V115"
  :beacon_hill    => "M60 115 V275 M60 190 H340"
  :church_street  => "M700 115 V275 M340 190 H700 M424 190 V275"
  :school_lane    => "M60 275 V445 M60 360 H278"
  :market_place   => "M278 360 H506 M424 275 V360 M328 360 V445"
  :orchard_way    => "M700 275 V445 M506 360 H700"
  :mill_lane      => "M60 445 V615 M60 530 H278"
  :high_street    => "M278 530 H506 M328 445 V530"
  :tannery_row    => "M700 445 V615 M506 530 H700"
  :ferry_road     => "M60 615 V885 M60 800 H376"
  :wharf_street   => "M700 615 V885 M376 800 H700"
  :willow_drive   => "M60 885 V970 H242"
  :heron_close    => "M242 970 H396"
  :meadow_walk    => "M700 885 V970 H480"
}

pub table name_position(street: Street) -> (Int, Int) {
  :reservoir_main => (330, 54)
  :tower_main     => (570, 54)
  :beacon_hill    => (196, 134)
  :church_street  => (520, 134)
  :school_lane    => (180, 432)
  :market_place   => (430, 432)
  :orchard_way    => (598, 432)
  :mill_lane      => (164, 602)
  :high_street    => (392, 602)
  :tannery_row    => (598, 602)
  :ferry_road     => (212, 872)
  :wharf_street   => (540, 872)
  :willow_drive   => (148, 1042)
  :heron_close    => (326, 1042)
  :meadow_walk    => (560, 914)
}

pub table valve_position(valve: Valve) -> (Int, Int) {
  :v1  => (60, 115)
  :v2  => (700, 115)
  :v3  => (340, 190)
  :v4  => (60, 275)
  :v5  => (424, 275)
  :v6  => (700, 275)
  :v7  => (278, 360)
  :v8  => (506, 360)
  :v9  => (60, 445)
  :v10 => (328, 445)
  :v11 => (700, 445)
  :v12 => (278, 530)
  :v13 => (506, 530)
  :v14 => (60, 615)
  :v15 => (700, 615)
  :v16 => (376, 800)
  :v17 => (60, 885)
  :v18 => (700, 885)
  :v19 => (242, 970)
}
