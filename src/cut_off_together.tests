// Freed valves can cut off streets that they wouldn't alone, and which another job signed for.
import test_tabs { BrowserTab, css }
import server/scenarios { becomes_true, wait }
import ../share/footprint { property_count }
import ../share/supply { dry_streets }
import ../share/town { Street, Valve }
import ./crew { around_v12, ask, close, Crew, hour, mill_lane, reopen, report_faulty, school_lane }
import ./jobs
import ./main { play }
import ./widenings

with scenarios

// Of School Lane's valves, Tess's job 1 has only V4 still shut.
fn with_v7_and_v9_freed() -> Crew {
  crew = Crew()
  close(crew.tess, crew.approved(crew.tess, school_lane), school_lane)
  reopen(crew.tess, 1, [:v9, :v7])
  crew
}

fn says_that_nobody_is_cut_off(tab: BrowserTab) -> Bool {
  screen = tab.screen()
  ["nobody cut off", "Water still reaches"].any(words => screen.contains(words))
    or tab.texts(css("strong, small, p"))
      .any(it => it.starts_with("0 prop") or it.contains(" 0 prop"))
}

fn expect_the_school_named(tab: BrowserTab) {
  expect tab.is_visible("Together with job 1, this cuts off School Lane.")
  expect tab.texts(css(".tally li")) == ["6 homes", "1 school: St Anne's Primary", "1 hydrant: H2"]
  expect not says_that_nobody_is_cut_off(tab)
}

test "his planner, his job's page and the lists name the school that he'd cut off" with test_tabs {
  play(() => {
    crew = with_v7_and_v9_freed()
    planner = crew.theo.open_tab("/request")
    for button in ["Valve V7", "Valve V9"] { planner.click(button) }
    expect_the_school_named(planner)
    expect planner.is_visible("7 properties would go dry")
    expect planner.texts(css(".desks li")) == ["Supervisor", "Control room"]

    _ = ask(crew.theo, [:v7, :v9], to: 13)
    expect_the_school_named(crew.sam.open_tab("/jobs/2"))
    for path in ["/", "/jobs", "/jobs/1", "/jobs/2"] {
      tab = crew.sam.open_tab(path)
      expect tab.is_visible("Job 2: School Lane, together with job 1")
      expect not says_that_nobody_is_cut_off(tab)
    }

    expect crew.sam.open_tab("/").is_visible("Theo · 7 properties")
    expect crew.sam.open_tab("/jobs").texts(css("tbody tr:first-child td")).has("7")
  })
}

test "his street screen counts the school until she reopens her valve" with test_tabs {
  play(() => {
    crew = with_v7_and_v9_freed()
    close(crew.theo, crew.approved(crew.theo, [:v7, :v9], to: 13), [:v7, :v9])
    expect crew.cora.send(Server.jobs.detail(2)).approvals.map(it => it.signed?.name else "")
      == ["Sam", "Cora"]
    theo = crew.theo.open_tab("/jobs/2/valves")
    expect theo.is_visible("7 properties without water")
    reopen(crew.tess, 1, [:v4])
    expect becomes_true(5s, () => theo.is_visible("0 properties without water"))
    expect crew.sam.open_tab("/jobs/2").is_visible("Job 2: V7 and V9, nobody cut off")
  })
}

test "crews that don't affect each other count just their own streets" with test_tabs {
  play(() => {
    crew = Crew()
    close(crew.tess, crew.approved(crew.tess, mill_lane), mill_lane)
    close(crew.theo, crew.approved(crew.theo, [:v19]), [:v19])
    expect crew.tess.open_tab("/jobs/1/valves").is_visible("10 properties without water")
    expect crew.theo.open_tab("/jobs/2/valves").is_visible("7 properties without water")
    expect not crew.sam.open_tab("/jobs/2").screen().contains("Together with")
  })
}

test "it only counts at the times when both hold their valves, as in an overrun" with test_tabs {
  play(() => {
    crew = with_v7_and_v9_freed()
    later = ask(crew.theo, [:v7, :v9], 11, 13)
    expect crew.sam.send(Server.jobs.detail(later)).summary.standing_together.is_empty()
    close(crew.theo, crew.approved(crew.theo, [:v7, :v9], to: 10), [:v7, :v9])
    wait(3h)
    expect_the_school_named(crew.sam.open_tab("/jobs/3"))
  })
}

test "a suggested widening doesn't say that his shut valves cut nobody off" with test_tabs {
  play(() => {
    crew = with_v7_and_v9_freed()
    close(crew.theo, crew.approved(crew.theo, [:v7, :v9, :v16]), [:v7, :v9])
    report_faulty(crew.theo, 2, :v16)
    expect crew.theo.open_tab("/jobs/2/widen")
      .is_visible("That cuts off School Lane: 7 properties and 1 hydrant.")
  })
}

test "while a widening waits, its page is about the new valves, and the lists the old"
    with test_tabs {
  play(() => {
    crew = with_v7_and_v9_freed()
    close(crew.theo, crew.approved(crew.theo, [:v7, :v9]), [:v7, :v9])
    crew.theo.send(Server.widenings.ask(2, [:v7, :v9, :v12, :v14], hour(11)))
    page = crew.sam.open_tab("/jobs/2")
    expect page.texts(css("h1")) == ["Job 2: Mill Lane"]
    expect page.is_visible("Together with job 1, this cuts off School Lane.")
    expect crew.sam.open_tab("/").is_visible("Job 2: School Lane, together with job 1")
  })
}

// ## Any freed valves

const first_jobs: List<List<Valve>> = [school_lane, mill_lane, around_v12, [:v14, :v15], [:v1, :v2]]

type FirstJob = Int where 0 <= it <= 4
type Fate = kept | taken | left_open

test "whoever goes dry when he shuts her freed valves was named beforehand, and is counted" (
  first: FirstJob,
  fates: [Fate; 4],
  adds_v19: Bool,
) with test_tabs {
  set_time_limit(5m)
  play(() => {
    (crew, hers) = (Crew(), first_jobs[first])
    close(crew.tess, crew.approved(crew.tess, hers), hers)

    // She keeps the first, and he takes the last.
    var kept: List<Valve> = [hers[0]], his: List<Valve> = if adds_v19 { [:v19] } else { [] }
    for i, valve in hers[1..] {
      fate = if valve == hers.last() { Fate.taken } else { fates[i] }
      if fate is :kept { kept.push(valve) } else { reopen(crew.tess, 1, [valve]) }
      if fate is :taken { his.push(valve) }
    }

    dry = dry_streets(kept + his)
      .filter(street => dry_streets(his).has(street) or not dry_streets(kept).has(street))
    page = crew.sam.open_tab("/jobs/{ask(crew.theo, his)}")
    told = page.texts(css(".stack > .card:first-child"))[0]
    expect Street.all.filter(street => told.contains(street.title)) == dry
    for tab in [page, crew.sam.open_tab("/")] {
      expect says_that_nobody_is_cut_off(tab) == dry.is_empty()
    }

    crew.approve(2)
    close(crew.theo, 2, his)
    expect crew.theo.open_tab("/jobs/2/valves")
      .is_visible("{property_count(dry)} properties without water")
  })
}
