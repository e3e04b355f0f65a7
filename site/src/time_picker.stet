// Picks a time with big buttons, so that nobody has to take a glove off to type.
import icons { Icon }
import time
import ../../share/plan { longest_shutoff, Period }
import ./town_clock { clock, day_of, last_quarter_hour, length_text, moment_at, time_of }

pub view TimePicker(period: Period, on.pick: Period) {
  live start = period.start
  live length = period.length()

  fn pick(from: Moment, lasting: Duration) { on.pick(Period { start: from, end: from + lasting }) }

  fn move_to(day: time.Date?, of_day: time.TimeOfDay?) {
    pick(moment_at(day else return, of_day else return) else return, @length)
  }

  fn days_from_now(count: Int, hour: Int) {
    move_to(day_of(Clock.now()).plus_days(count), time.TimeOfDay.of(hour, 0, 0))
  }

  <div class="presets">
    <button on.click={pick(last_quarter_hour(Clock.now()), @length)}>"Now"</button>
    <button on.click={days_from_now(0, 23)}>"Tonight"</button>
    <button on.click={days_from_now(1, 9)}>"Tomorrow"</button>
  </div>
  <Stepper
    label="Day"
    less="A day earlier"
    more="A day later"
    on.step={move_to(day_of(@start).plus_days(value), time_of(@start))}
  >
    <input
      type="date"
      aria-label="Day"
      value={day_of(@start)}
      on.change={move_to(value, time_of(@start))}
    />
  </Stepper>
  <Stepper
    label="From"
    less="Start earlier"
    more="Start later"
    on.step={pick(@start + 15m * value, @length)}
  >
    <input
      type="time"
      aria-label="From"
      value={time_of(@start)}
      on.change={move_to(day_of(@start), value)}
    />
  </Stepper>
  <Stepper
    label="For"
    less="Shorter"
    more="Longer"
    on.step={pick(@start, min(max(@length + 30m * value, 30m), longest_shutoff))}
  >
    <output>{length_text(@length)}</output>
  </Stepper>
}

// For a job that's under way, whose start stays.
pub view EndPicker(approved: Period, end: Moment, on.pick: Period) {
  fn pick(wanted: Moment) {
    latest = approved.start + longest_shutoff
    on.pick(Period { start: approved.start, end: min(max(wanted, approved.end), latest) })
  }

  <Stepper label="Until" less="End earlier" more="End later" on.step={pick(end + 30m * value)}>
    <output>{clock(end)}</output>
  </Stepper>
}

view Stepper(label: Str, less: Str, more: Str, children: view(), on.step: Int) {
  <div class="stepper">
    <span>{label}</span>
    <button aria-label={less} on.click={on.step(-1)}><Icon name={icons.minus}/></button>
    children()
    <button aria-label={more} on.click={on.step(1)}><Icon name={icons.plus}/></button>
  </div>
}
