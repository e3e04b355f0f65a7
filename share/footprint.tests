test "homes alone, or nobody at all, need the supervisor and the control room" {
  expect desks_for([:v9, :v12, :v14]) == [:supervisor, :control]
  expect desks_for([:v3]) == [:supervisor, :control]
}

test "a school or a care home brings in customer liaison" {
  expect desks_for([:v18]) == [:supervisor, :liaison, :control]
  expect desks_for([:v6, :v8, :v11]) == [:supervisor, :liaison, :control]
}

test "a hydrant brings in the fire service" {
  expect desks_for([:v10, :v12, :v13]) == [:supervisor, :fire, :control]
  expect desks_for([:v4, :v7, :v9]) == [:supervisor, :liaison, :fire, :control]
}

test "a school counts as a property, and a hydrant doesn't" {
  expect property_count([:school_lane]) == 7
  expect property_count([]) == 0
}
