// What a technician asks for, and what an approval covers: some valves and a time.
import ./town { Valve }

pub const longest_shutoff = 24h

// It includes its start but not its end, so one job can begin as another ends.
pub data Period { start: Moment, end: Moment }
  where start < end and end - start <= longest_shutoff,
    "A shutoff has to end after it starts, and within 24 hours."

pub fn Period.length(self) -> Duration { @end - @start }
pub fn Period.has(self, moment: Moment) -> Bool { @start <= moment and moment < @end }

// They're closed in this order, and reopened in the opposite one.
pub type Valves = List<Valve>
  where not it.is_empty() and has_no_repeats(it), "Choose at least one valve, and each only once."

pub fn has_no_repeats(valves: [Valve]) -> Bool {
  valves.all(valve => valves.count(other => other == valve) == 1)
}

pub data Plan { valves: Valves, period: Period }

pub type Note = Text where it.char_count() <= 500, "Keep it to 500 characters."

pub type Reason = Text
  where not it.is_blank() and it.char_count() <= 500, "Give a reason, in up to 500 characters."
