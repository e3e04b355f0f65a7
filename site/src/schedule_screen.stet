// One day's work on a timeline, for finding a free slot, and the log of jobs.
import icons { Icon }
import time
import ../../share/wording { job_title }
import ../../src/jobs { Summary }
import ./job_log { JobLog }
import ./layout { Shell }
import ./town_clock { clock, day_name, day_of, time_of }

view ScheduleScreen() at "/jobs" in Shell {
  live recent = await Server.jobs.recent()
  var day = day_of(Clock.now())
  live that_day =
    @recent.filter(job => is_on(@day, job)).sorted_by(job => job.standing.period.start)

  fn step(days: Int) { @day = @day.plus_days(days) else return }

  <title>"Schedule"</title>
  <main class="flow">
    <header>
      <h1>"Schedule"</h1>
      <div class="row">
        <button class="icon" aria-label="The day before" on.click={step(-1)}>
          <Icon name={icons.chevron_left}/>
        </button>
        <strong class="day">{day_name(@day)}</strong>
        <button class="icon" aria-label="The day after" on.click={step(1)}>
          <Icon name={icons.chevron_right}/>
        </button>
      </div>
    </header>
    <div class="card timeline">
      <div class="hours" aria-hidden="true">
        for hour in [0, 6, 12, 18] { <span>"{hour.zero_pad(2)}:00"</span> }
      </div>
      for job in @that_day { <TimelineRow job={job} day={@day}/> }
      if @that_day.is_empty() { <p class="muted">"No work on this day."</p> }
    </div>
    <section><h2>"Job log"</h2><JobLog jobs={@recent}/></section>
  </main>
}

view TimelineRow(job: Summary, day: time.Date) {
  (number, period) = (job.number, job.standing.period)
  left = percent_through(day, period.start)
  right = if job.status is :overrun { 100.0 } else { percent_through(day, period.end) }

  <div class="who">
    <a href="/jobs/{number}">
      "Job {number}: {job_title(job.standing.valves, job.standing_together)}"
    </a>
    <small class="detail">
      "{clock(period.start)} to {clock(period.end)} · {job.status.label}"
    </small>
  </div>
  <div class="track">
    <div
      class="bar is-{job.status.tone}"
      class.endless={job.status is :overrun}
      style.left="{left}%"
      style.width="{right - left}%"
    ></div>
  </div>
}

fn is_on(day: time.Date, job: Summary) -> Bool {
  period = job.standing.period
  job.status is not :withdrawn | :sent_back | :lapsed
    and day_of(period.start) <= day
    and (day <= day_of(period.end - 1ms) or job.status is :overrun)
}

fn percent_through(day: time.Date, moment: Moment) -> F64 {
  if day_of(moment) < day { return 0.0 }
  if day < day_of(moment) { return 100.0 }
  100.0 * F64(time_of(moment).ms_since_midnight()) / F64(24h.ms())
}
