test "with every valve open, the whole town has water" { expect dry_streets([]).is_empty() }

test "a street on a loop goes dry only when all of its valves are shut" {
  expect dry_streets([:v9, :v12]).is_empty()  // It's still fed backward, over Mill Bridge.
  expect dry_streets([:v9, :v12, :v14]) == [:mill_lane]
}

test "a valve on a dead end cuts off all that's beyond it" {
  expect dry_streets([:v19]) == [:heron_close]
  expect dry_streets([:v17]) == [:willow_drive, :heron_close]
}

test "either bridge can feed the south bank, but it needs one" {
  expect dry_streets([each(Valve.v14, Valve.v15)]).is_empty()
  expect dry_streets([:v14, :v15])
    == [:ferry_road, :wharf_street, :willow_drive, :heron_close, :meadow_walk]
}

test "either source can feed the town, but it needs one" {
  expect dry_streets([each(Valve.v1, Valve.v2)]).is_empty()
  expect dry_streets([:v1, :v2]).size == 13
}
