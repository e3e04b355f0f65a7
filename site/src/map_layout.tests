// The points that a path of M, H and V commands passes through.
fn corners(path: Str) -> List<(Int, Int)> {
  var points = List<(Int, Int)>(), x = 0, y = 0
  for word in path.split(' ') {
    number = word.to_int() else (word[1..].to_int() else never)
    if word[0] is 'M' | 'H' { x = number } else { y = number }
    if word[0] != 'M' { points.push((x, y)) }
  }

  points
}

test "each valve is drawn between the two streets that it joins, and on no other" {
  for valve in Valve.all {
    for street in Street.all {
      is_joined = street == valve.one_side or street == valve.other_side
      expect corners(pipes(street)).has(valve_position(valve)) == is_joined
    }
  }
}
