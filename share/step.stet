import ./town { Valve }

// What a crew does next in the street.
pub type Step = go_to(Valve) | close(Valve) | listen | reopen | finish

pub const time_is_over = "The approved time is over, so no more valves may be closed."

// The name of whoever saw a valve open, when it isn't the job's technician who records that.
pub type Witness = Text
  where not it.is_blank() and it.char_count() <= 100, "Enter a name of up to 100 characters."

pub table Finding | label: Str {
  leak_here       | "The leak is in this stretch"
  no_leak         | "No leak in this stretch"
  unknown         | "Couldn't tell"
}
