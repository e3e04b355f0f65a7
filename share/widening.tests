import ./footprint { desks_for, property_count }

const mill_lane: List<Valve> = [:v9, :v12, :v14]

test "the suggestion goes around whichever of Mill Lane's valves is faulty" {
  cases: List<(List<Valve>, Valve, List<Valve>, Int)> = [
    ([], :v9, [:v4, :v7, :v12, :v14], 17),
    ([:v9], :v12, [:v9, :v10, :v13, :v14], 19),
    ([:v14], :v12, [:v14, :v9, :v10, :v13], 19),
    ([:v9, :v12], :v14, [:v9, :v12, :v16], 41),
  ]
  for (shut, faulty, suggested, count) in cases {
    expect suggested_valves(mill_lane, shut, [faulty]) == some(suggested)
    expect property_count(dry_streets(suggested)) == count
  }

  expect desks_for([:v9, :v12, :v16]) == [:supervisor, :fire, :control]
  expect desks_for([:v4, :v7, :v12, :v14]) == [:supervisor, :liaison, :fire, :control]
}

test "no valves would do if a source can't be shut off" {
  expect suggested_valves([:v1, :v3, :v4], [], [:v1]) is none
  expect suggested_valves(mill_lane, [], [:v9, :v4, :v1]) is none
}

test "a job that cuts nobody off needs just what it has shut" {
  expect suggested_valves([:v3, :v5], [:v3], [:v5]) == some([:v3])
  expect suggested_valves([:v3], [], [:v3])?.is_empty() == true
}

// ## A slow model, which tries every choice of valves. A choice is a number, with a bit for each.

fn choice_of(valves: [Valve]) -> Int {
  Valve.all.filter(valve => valves.has(valve)).sum(valve => 1 << Int(valve))
}

// Has a bit for each street that water reaches.
fn wet_with(choice: Int, sources: Int, ends: [Int]) -> Int {
  var wet = sources, earlier = 0
  while wet != earlier {
    earlier = wet
    for i, sides in ends {
      if (choice >> i) & 1 == 0 and wet & sides != 0 { wet |= sides }
    }
  }

  wet
}

fn best_choices(approved: [Valve], shut: [Valve], faulty: [Valve]) -> List<Int> {
  ends = Valve.all.map(valve => (1 << Int(valve.one_side)) | (1 << Int(valve.other_side)))
  sources = Street.all.filter(street => street.is_source).sum(street => 1 << Int(street))
  counts = Street.all.map(street => property_count([street]))
  (kept, barred) = (choice_of(shut), choice_of(faulty))
  may_be_wet = wet_with(choice_of(approved), sources, ends)

  var best = List<Int>(), least = (Int.max_value(), 0)
  for choice in 0..(1 << Valve.all.size) {
    if choice & kept != kept or choice & barred != 0 { continue }
    wet = wet_with(choice, sources, ends)
    if wet & ~may_be_wet != 0 { continue }
    cost = (
      Street.all.sum(street => if (wet >> Int(street)) & 1 == 0 { counts[Int(street)] } else { 0 }),
      Valve.all.count(valve => (choice >> Int(valve)) & 1 == 1),
    )
    if cost < least { best.clear() }
    if cost <= least {
      best.push(choice)
      least = cost
    }
  }

  best
}

type Few = Int where 0 <= it <= 3

test "the suggestion is the one best choice, and is accepted as a widening" (
  streets: [Street; 2],
  spare: Valve,
  shut_count: Few,
  other_faults: [Valve; 2],
) {
  set_time_limit(5m)
  approved = Valve.all
    .filter(valve => {
      valve == spare or streets.has(valve.one_side) != streets.has(valve.other_side)
    })
    .reversed()
  at = shut_count % approved.size
  shut = approved[..at]
  faulty = other_faults.filter(valve => not shut.has(valve)) + [approved[at]]

  suggestion = suggested_valves(approved, shut, faulty)
  expect best_choices(approved, shut, faulty)
    == if suggestion is some(valves) { [choice_of(valves)] } else { [] }
  if suggestion is some(valves) {
    expect widening_refusal(approved, shut, valves) is none
    expect valves == shut + Valve.all.filter(valve => valves.has(valve) and not shut.has(valve))
  }
}
