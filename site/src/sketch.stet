// A plan that's being made. It's kept in the address, so that it's still there after Back or a
// reload.
import ../../share/plan { has_no_repeats, longest_shutoff, Period }
import ../../share/town { Valve }

pub data Sketch { valves: List<Valve>, period: Period }

// The valves, the start and the end, as in "v9.v12_1803891600000_1803898800000".
pub fn Sketch.encoded(self) -> Text {
  "{@valves.map(valve => valve.name).join(".")}_{@period.start.ms()}_{@period.end.ms()}"
}

pub fn Sketch.decode(text: Str) -> Sketch? {
  [names, from, to] = text.split('_').list() else return none
  var valves = List<Valve>()
  for name in names.split('.') {
    if not name.is_empty() { valves.push(try Valve.from_name(name)) }
  }

  start = try Moment.checked_from_ms(try from.to_int())
  end = try Moment.checked_from_ms(try to.to_int())
  if not has_no_repeats(valves) or end <= start or end - start > longest_shutoff { return none }
  Sketch { valves, period: Period { start, end } }
}
