type Minutes = Int where 1 <= it <= 1440

test "a sketch comes back from the address as it was" (taps: [Valve; 3], at: u32, length: Minutes) {
  start = Moment.epoch() + 1s * Int(at)
  tapped = taps[..each(0, 3)]
  valves = Valve.all.filter(valve => tapped.has(valve)).reversed()
  sketch = Sketch { valves, period: Period { start, end: start + 1m * length } }
  expect Sketch.decode(sketch.encoded()) == sketch
}

test "an address that isn't a sketch is ignored" {
  expect Sketch.decode(each("", "v9", "v99_0_1", "v9.v9_0_1", "v9_1_1", "v9_0_86400001", "v9_0_x"))
    is none
}
