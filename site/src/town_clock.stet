// Times are always the town's, on a 24-hour clock, wherever a device thinks that it is.
import locale
import time
import ../../share/plan { Period }
import ../../share/town { summer_time, time_zone, winter_time }

fn on_the_wall(moment: Moment) -> Moment {
  moment + (locale.utc_offset(moment, time_zone) else panic("every browser knows the town's zone"))
}

pub fn day_of(moment: Moment) -> time.Date { time.date(on_the_wall(moment)) }
pub fn time_of(moment: Moment) -> time.TimeOfDay { time.time_of_day(on_the_wall(moment)) }

pub fn moment_at(day: time.Date, of_day: time.TimeOfDay) -> Moment? {
  locale.moment_at(day, of_day, time_zone)
}

// "09:30", or "01:30 BST" in the hour that comes twice when the clocks go back.
pub fn clock(moment: Moment) -> Text {
  of_day = time_of(moment)
  text = "{of_day.hour.zero_pad(2)}:{of_day.minute.zero_pad(2)}"
  if time_of(moment + 1h) == of_day { return "{text} {summer_time}" }
  if time_of(moment - 1h) == of_day { "{text} {winter_time}" } else { text }
}

// "Mon 1 Mar"
pub fn day_name(day: time.Date) -> Text {
  weekdays = ["Mon", "Tue", "Wed", "Thu", "Fri", "Sat", "Sun"]
  weekday = weekdays[time.days_between(day.monday(), day)]
  "{weekday} {day.day} {locale.month_name(day.month, short: true)}"
}

// "Mon 1 Mar, 09:30"
pub fn day_and_clock(moment: Moment) -> Text { "{day_name(day_of(moment))}, {clock(moment)}" }

// "Mon 1 Mar, 09:30 to 11:00"
pub fn period_text(period: Period) -> Text {
  is_one_day = day_of(period.start) == day_of(period.end)
  end = if is_one_day { clock(period.end) } else { day_and_clock(period.end) }
  "{day_and_clock(period.start)} to {end}"
}

// "1 h 30 min"
pub fn length_text(length: Duration) -> Text {
  (hours, minutes) = (length.ms() / 3_600_000, length.ms() / 60_000 % 60)
  if hours == 0 { return "{minutes} min" }
  if minutes == 0 { "{hours} h" } else { "{hours} h {minutes} min" }
}

pub fn last_quarter_hour(moment: Moment) -> Moment {
  Moment.checked_from_ms(moment.ms() - moment.ms().floor_mod(15m.ms())) else moment
}
