import ./plan { Valves }
import ./supply { dry_streets }

fn hour(count: Int) -> Moment { Moment.epoch() + 1h * count }

fn plan_for(valves: [Valve], from: Int, to: Int) -> Plan {
  Plan { valves, period: Period { start: hour(from), end: hour(to) } }
}

fn hold(number: Int, valves: [Valve], from: Int = 9, to: Int = 11) -> Hold {
  Hold.of(number, plan_for(valves, from, to), valves)
}

// The clash for a job from 09:00 to 11:00.
fn clash(valves: [Valve], holds: [Hold], now: Int = 0) -> Clash? {
  clash_for(plan_for(valves, 9, 11), valves, holds, hour(now))
}

const south_bank: List<Street> = [
  :ferry_road, :wharf_street, :willow_drive, :heron_close, :meadow_walk,
]

test "two harmless closures cut off the south bank together, and a bystander isn't blamed" {
  expect clash([:v14], [hold(1, [:v3]), hold(2, [:v15])])
    == Clash { jobs: [hold(2, [:v15])], streets: south_bank, valves: [] }
}

test "three closures can clash when no two of them do" {
  expect clash([:v9], [hold(1, [each(Valve.v10, Valve.v11)])]) is none
  expect clash([:v9], [hold(1, [:v10]), hold(2, [:v11], from: 10)])?.jobs.map(job => job.number)
    == [1, 2]
  expect clash([:v9], [hold(1, [:v10], to: 10), hold(2, [:v11], from: 10)]) is none
}

test "a job can start as another ends, but not while that one overruns" {
  expect clash([:v14], [hold(1, [:v15], 7, 9), hold(2, [:v15], 11, 12)]) is none
  expect clash([:v14], [Hold { ..hold(1, [:v15], 7, 9), end: none }]) is not none
}

test "time that has already passed can't clash" {
  expect clash([:v14], [hold(1, [:v15], to: 10)], now: 10) is none
}

test "a third job's signatures are no excuse, since it may be withdrawn" {
  expect clash([:v14], [hold(1, [:v15]), hold(2, [:v18])])?.streets == south_bank
}

test "a clash between two other jobs doesn't stop work elsewhere" {
  expect clash([:v5, :v7, :v8, :v10], [hold(1, [:v14]), hold(2, [:v15])]) is none
}

test "two crews can't share a valve" {
  expect clash([:v3, :v19], [hold(4, [:v19])])?.explanation()
    == "This needs V19 at the same time as job 4, and a valve can have only one crew."
}

// ## A slow model, which tries every hour and every choice of the jobs that might be at work

type Hour = Int where 0 <= it <= 3
type Freed = Int where 0 <= it <= 2
data Wish { valves: [Valve; 3], freed: Freed, from: Hour, extra_hours: Hour }

// Each plan comes with the valves that it still needs.
fn is_safe(plans: [(Plan, List<Valve>)]) -> Bool {
  for at in 0..8 {
    for choice in 0..(1 << plans.size) {
      var shut = List<Valve>(), signed_for = List<Street>()
      for i, (plan, needed) in plans {
        if (choice >> i) & 1 == 0 or not plan.period.has(hour(at)) { continue }
        shut.extend(needed)
        signed_for.extend(dry_streets(plan.valves))
      }

      if Set.of(shut).size < shut.size or not dry_streets(shut).all(it => signed_for.has(it)) {
        return false
      }
    }
  }

  true
}

test "a plan is refused exactly when the model finds it unsafe" (wishes: [Wish; 6]) {
  var approved = List<(Plan, List<Valve>)>()
  for wish in wishes {
    valves = Valves.of(Valve.all.filter(it => wish.valves.has(it))) else never
    plan = plan_for(valves, wish.from, wish.from + wish.extra_hours + 1)
    needed = valves.filter(it => wish.valves[wish.freed..].has(it))
    holds = approved.map(((other, its_valves)) => Hold.of(0, other, its_valves))
    is_accepted = clash_for(plan, needed, holds, hour(0)) is none
    expect is_accepted == is_safe(approved + [(copy plan, copy needed)])
    if is_accepted { approved.push((plan, needed)) }
  }
}
