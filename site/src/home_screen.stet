// Today: what's waiting for this person, and the network as it stands.
import icons { Icon }
import ../../share/footprint { places_on, property_count }
import ../../share/supply { dry_streets }
import ../../share/wording {
  job_title, listed, properties, streets_of, turner_warning, valve_names,
}
import ../../src/account
import ../../src/faults
import ../../src/jobs { Summary, ToDo, Withdrawal }
import ../../src/turners
import ./faults_screen { FaultyValves }
import ./history { with_note }
import ./job_parts { StatusBadge }
import ./layout { Shell }
import ./network_map { NetworkMap }
import ./town_clock { day_and_clock, period_text }

view HomeScreen() at "/" in Shell {
  live me = await Server.account.me()
  live open_jobs = await Server.jobs.open()
  live withdrawals = await Server.jobs.withdrawals()
  live turner_warnings = await Server.turners.warnings()
  live reports = await Server.faults.unrepaired()
  live shut = @open_jobs.flat_map(job => job.shut)
  live mine = @open_jobs.filter(job => job.to_do is not none)
  live rest = @open_jobs.filter(job => job.to_do is none and job.status is not :lapsed)
  live waiting_count = @withdrawals.size + @mine.size

  <title>
    {if @waiting_count == 0 { "Today" } else { "({@waiting_count}) Today" }}
  </title>
  <main class="flow">
    <h1>"Today in Wendlebrook"</h1>
    for warning in @turner_warnings key (warning.number, warning.valve) {
      <a class="turner-warning" href="/jobs/{warning.number}">{turner_warning(warning.valve)}</a>
    }
    for job in @open_jobs {
      if job.status is :overrun { <OverrunAlert job={job}/> }
    }
    <div class="beside-map map-last">
      <div class="stack">
        if @me.role is :technician {
          <a class="button primary big" href="/request">
            <Icon name={icons.plus}/>"Request a shutoff"
          </a>
        }
        <JobList
          title="Waiting for you"
          withdrawals={@withdrawals}
          jobs={@mine}
          empty="Nothing needs you just now."
        />
        <FaultyValves reports={@reports}/>
        <JobList title="Other work" jobs={@rest} empty="Nothing else is planned or under way."/>
      </div>
      <div class="stack">
        dry = dry_streets(@shut)
        <dl class="figures">
          <div><dt>"Valves shut now"</dt><dd>"{@shut.size}"</dd></div>
          <div><dt>"Properties dry"</dt><dd>"{property_count(dry)}"</dd></div>
          <div>
            <dt>"Hydrants dry"</dt>
            <dd>"{places_on(dry).count(place => place.kind is :hydrant)}"</dd>
          </div>
        </dl>
        <NetworkMap shut={@shut} faulty={@reports.map(report => report.valve)} is_live={true}/>
      </div>
    </div>
  </main>
}

view OverrunAlert(job: Summary) {
  number = job.number

  <p class="alert danger">
    <span>
      <a href="/jobs/{number}">"Job {number} is overrunning."</a>
      " {job.technician} still has {valve_names(job.shut)} shut, and was due to finish on {day_and_clock(job.standing.period.end)}."
    </span>
  </p>
}

view JobList(title: Str, withdrawals: List<Withdrawal> = [], jobs: [Summary], empty: Str) {
  <section class="job-list" aria-label={title}>
    <h2>{title}</h2>
    if withdrawals.is_empty() and jobs.is_empty() { <p class="muted">{empty}</p> }
    for withdrawal in withdrawals { <WithdrawalCard withdrawal={withdrawal}/> }
    for job in jobs { <JobCard job={job}/> }
  </section>
}

view JobCard(job: Summary) {
  number = job.number

  <article class="card stack">
    <div class="row">
      <h3>
        <a href="/jobs/{number}">
          "Job {number}: {job_title(job.standing.valves, job.standing_together)}"
        </a>
      </h3>
      <span class="end"><StatusBadge status={job.status}/></span>
    </div>
    <p>
      {period_text(job.standing.period)}
      <small class="detail">
        "{job.technician} · {properties(streets_of(job.standing.valves, job.standing_together))}"
      </small>
      if not job.waiting_for.is_empty() {
        subject = match job.purpose {
          :shutoff => "Waiting for"
          :more_time => "More time is waiting for"
          :widening => "A widening is waiting for"
        }
        <small class="detail">
          "{subject} {listed(job.waiting_for.map(desk => desk.title.lower_ascii()))}"
        </small>
      } else if job.is_in_review and job.purpose is :widening {
        <small class="detail">"A widening is refused"</small>
      }
    </p>
    if job.to_do is some(to_do) { <ToDoLink number={number} to_do={to_do}/> }
  </article>
}

view WithdrawalCard(withdrawal: Withdrawal) {
  Withdrawal { number, standing, by, reason } = withdrawal

  <article class="card stack">
    <div class="row">
      <h3><a href="/jobs/{number}">"Job {number}: {job_title(standing.valves, [])}"</a></h3>
      <span class="end"><StatusBadge status={:withdrawn}/></span>
    </div>
    <p>{period_text(standing.period)}</p>
    <p class="alert warning">{with_note("{by} withdrew it", reason)}</p>
  </article>
}

view ToDoLink(number: Int, to_do: ToDo) {
  match to_do {
    :review => <a class="button" href="/jobs/{number}">"Review job {number}"</a>
    :change => <a class="button" href="/jobs/{number}">"Change or withdraw job {number}"</a>
    :work => <a class="button" href="/jobs/{number}/valves">"Go to job {number}'s valves"</a>
  }
}
