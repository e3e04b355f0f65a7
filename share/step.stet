import ./town { Valve }

// What a crew does next in the street.
pub type Step = go_to(Valve) | close(Valve) | listen | reopen | finish

pub const time_is_over = "The approved time is over, so no more valves may be closed."

pub table Finding | label: Str {
  leak_here       | "The leak is in this stretch"
  no_leak         | "No leak in this stretch"
  unknown         | "Couldn't tell"
}
