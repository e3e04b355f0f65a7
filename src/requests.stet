// Asking for a shutoff.
import calls
import server/backend { Now, User }
import ../share/plan { Note, Period, Plan }
import ./state { admit, State }

// A technician who chose "Now" may take a while to send the request.
const grace_for_a_past_start = 30m
const most_days_ahead = 90

// Says why the caller can't request a shutoff, before they've gone to the trouble of planning one.
export query why_not(user: User, db: State) -> Text? { db.request_refusal(admit(user)) }

// Returns the new job's number.
export mutation submit(user: User, now: Now, edit db: State, plan: Plan, note: Note) -> Int {
  viewer = admit(user)
  check_timely(plan.period, now)
  db.add_job(viewer, plan, note)
}

fn check_timely(period: Period, now: Moment) {
  if period.end <= now or period.start < now - grace_for_a_past_start {
    fail calls.invalid("That time has already passed. Choose a later one.")
  }

  if period.start > now + 24h * most_days_ahead {
    fail calls.invalid("A shutoff can be asked for up to {most_days_ahead} days ahead.")
  }
}
