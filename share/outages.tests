import ./plan { Period }
import ./wording { still_dry_news }

fn numbered(jobs: [List<Valve>]) -> List<Closure> {
  List.filled_by(jobs.size, i => Closure { number: i + 1, valves: jobs[i] })
}

fn news(streets: [Street], jobs: [List<Valve>]) -> Text {
  still_dry_news(outages_in(streets, numbered(jobs)))
}

test "a dry street is put down to the jobs that are keeping it dry, and no others" {
  expect news([:meadow_walk], []) == "" and news([:meadow_walk], [[:v14], [:v19]]) == ""
  expect news([:meadow_walk], [[:v14], [:v18]]) == "Meadow Walk is still dry for job 2."
  expect news([:heron_close], [[:v14, :v15], [:v3], [:v19]])
    == "Heron Close is still dry for job 1 and job 3."
  expect news([:school_lane], [[:v4], [:v7, :v9]])
    == "School Lane is still dry for job 1 and job 2."
  expect news([:willow_drive, :heron_close, :meadow_walk], [[:v17], [:v18]])
    == "Willow Drive and Heron Close are still dry for job 1. Meadow Walk is still dry for job 2."
}

// Every choice of the closures, including none of them.
fn choices(closures: [Closure]) -> List<List<Closure>> {
  List.filled_by(
    1 << closures.size,
    bits => closures.filter(it => (bits >> (it.number - 1)) & 1 == 1),
  )
}

test "each job that's named helps to cut the street off, and the rest don't" (
  jobs: [[Valve; 2]; 5],
) {
  closures = numbered(jobs.map(valves => valves.map(valve => valve)))
  for outage in outages_in(Street.all, closures) {
    expect not is_dry(
      outage.street,
      valves_of(closures.filter(it => not outage.jobs.has(it.number))),
    )
    for number in outage.jobs {
      expect choices(closures).any(chosen => {
        is_dry(outage.street, valves_of(chosen))
          and not is_dry(outage.street, valves_of(chosen.filter(it => it.number != number)))
      })
    }
  }
}

// ## Together

fn hour(count: Int) -> Moment { Moment.from_ms(0) + 1h * count }

fn holding(number: Int, valves: [Valve], from: Int, to: Int) -> Hold {
  Hold { number, valves, signed_for: [], start: hour(from), end: hour(to) }
}

// The plan is from 09:00 to 13:00.
fn together(valves: List<Valve>, holds: [Hold]) -> List<(Street, List<Int>)> {
  plan = Plan { valves, period: Period { start: hour(9), end: hour(13) } }
  cut_off_together(plan, valves, holds, hour(8)).map(it => (it.street, it.jobs))
}

test "a street is cut off together only by jobs that hold their valves at one time" {
  expect together(
    [:v9],
    [holding(1, [:v4], 9, 11), holding(2, [:v7], 10, 12), holding(3, [:v3], 9, 13)],
  ) == [(:school_lane, [1, 2])]
  expect together([:v9], [holding(1, [:v4], 9, 11), holding(2, [:v7], 11, 12)]) == []
  expect together([:v7, :v9], [holding(1, [:v4], 8, 9), holding(2, [:v4], 13, 14)]) == []
  expect together([:v7, :v9], [holding(2, [:v4], 9, 10), holding(1, [:v4], 12, 14)])
    == [(:school_lane, [1, 2])]
}

test "another job's own footprint neither counts, nor hides what's cut off together" {
  town = holding(1, [:v1, :v2], 9, 13)
  expect together([:v7, :v9], [town]) == []
  expect together([:v7, :v9], [town, holding(2, [:v4], 9, 13)]) == [(:school_lane, [2])]

  // Jobs 1 and 2 have the south bank dry anyway, but only until 10:00.
  expect together([:v16], [holding(1, [:v15], 9, 10), holding(2, [:v14], 9, 13)]).map(it => it.0)
    == [:ferry_road, :willow_drive, :heron_close]
}
