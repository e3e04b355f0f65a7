// Who may be turning a valve. A *turner* was told to close one, and hasn't said since whether it's
// shut or open. With no signal, her phone goes on telling her to close it, even after a call-off or
// a handover. So whoever records the valve open is first shown its turners, and they're warned.
import server/backend { Now, User }
import ../share/town { Valve }
import ./account { name_of }
import ./job { Job }
import ./state { admit, State, Viewer }

pub data Turner { person_id: Text, valve: Valve }

// Replays the job's history. A handover passes the closure that's in hand to the new technician,
// and the old one stays a turner too.
pub fn turners_of(db: State, viewer: Viewer, number: Int) -> List<Turner> {
  var turning: Valve? = none, turners = List<Turner>()
  for entry in db.history_of(viewer, number) {
    turner = match entry.event {
      :began_closing(valve) => {
        turning = valve
        Turner { person_id: entry.person_id, valve }
      }
      :handed_over(_, to_id) if turning is some(valve) => Turner { person_id: to_id, valve }
      :closed(valve) | :reported_faulty(valve) | :reopened(valve) | :seen_open(valve, _) => {
        turning = none
        turners.retain(it => it != Turner { person_id: entry.person_id, valve })
        continue
      }
      :began_reopening => {
        turning = none
        continue
      }
      else => continue
    }

    if not turners.has(turner) { turners.push(turner) }
  }

  turners
}

// For each shut valve, the names of those besides the viewer who have to stop before it's recorded
// open. The job's technician always counts as one.
pub fn other_turners(
  db: State,
  viewer: Viewer,
  job: Job,
  turners: [Turner],
) -> Map<Valve, List<Text>> {
  Map.of(job.shut, valve => {
    var ids = turners.filter(it => it.valve == valve).map(it => it.person_id)
    if not ids.has(job.technician_id) { ids.push(job.technician_id) }
    (valve, ids.filter(id => id != viewer.id).map(id => name_of(db, id)))
  })
}

// The valves that someone else has recorded open, though the viewer may be turning them.
pub fn valves_to_warn_of(viewer: Viewer, job: Job, turners: [Turner]) -> List<Valve> {
  Valve.all.filter(
    valve => turners.has(Turner { person_id: viewer.id, valve }) and not job.shut.has(valve)
  )
}

pub data TurnerWarning { number: Int, valve: Valve }

const warning_stays_on_today = 24h

// The warnings from the caller's street screens that Today repeats, since she may have left those.
export query warnings(user: User, now: Now, db: State) -> List<TurnerWarning> {
  viewer = admit(user)
  var opened = Map<Int, List<Valve>>()
  for (number, valve) in db.opened_since(viewer, now - warning_stays_on_today) {
    opened.get_or_insert(number, []).push(valve)
  }

  opened.keys().flat_map(number => {
    valves_to_warn_of(viewer, db.job(viewer, number), turners_of(db, viewer, number))
      .filter(valve => opened[number].has(valve))
      .map(valve => TurnerWarning { number, valve })
  })
}
