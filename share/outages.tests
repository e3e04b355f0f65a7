import ./wording { still_dry_news }

fn numbered(jobs: [List<Valve>]) -> List<Closure> {
  List.filled_by(jobs.size, i => Closure { number: i + 1, valves: jobs[i] })
}

fn news(streets: [Street], jobs: [List<Valve>]) -> Text {
  still_dry_news(outages_in(streets, numbered(jobs)))
}

test "a dry street is put down to the jobs that are keeping it dry, and no others" {
  expect news([:meadow_walk], []) == "" and news([:meadow_walk], [[:v14], [:v19]]) == ""
  expect news([:meadow_walk], [[:v14], [:v18]]) == "Meadow Walk is still dry for job 2."
  expect news([:heron_close], [[:v14, :v15], [:v3], [:v19]])
    == "Heron Close is still dry for job 1 and job 3."
  expect news([:school_lane], [[:v4], [:v7, :v9]])
    == "School Lane is still dry for job 1 and job 2."
  expect news([:willow_drive, :heron_close, :meadow_walk], [[:v17], [:v18]])
    == "Willow Drive and Heron Close are still dry for job 1. Meadow Walk is still dry for job 2."
}

// Every choice of the closures, including none of them.
fn choices(closures: [Closure]) -> List<List<Closure>> {
  List.filled_by(
    1 << closures.size,
    bits => closures.filter(it => (bits >> (it.number - 1)) & 1 == 1),
  )
}

test "each job that's named helps to cut the street off, and the rest don't" (
  jobs: [[Valve; 2]; 5],
) {
  closures = numbered(jobs.map(valves => valves.map(valve => valve)))
  for outage in outages_in(Street.all, closures) {
    expect not is_dry(
      outage.street,
      valves_of(closures.filter(it => not outage.jobs.has(it.number))),
    )
    for number in outage.jobs {
      expect choices(closures).any(chosen => {
        is_dry(outage.street, valves_of(chosen))
          and not is_dry(outage.street, valves_of(chosen.filter(it => it.number != number)))
      })
    }
  }
}
