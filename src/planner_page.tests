import test_tabs { css, open_blank_tab }
import time
import server/scenarios { wait }
import ./account { sign_in_by_form }
import ./crew { Crew, ask, mill_lane, plan_for, seen_by }
import ./main { play }

test "tapping valves shades who goes dry, and names who has to sign" with scenarios, test_tabs {
  play(() => {
    tab = Crew().tess.open_tab("/request")
    expect tab.is_disabled("Send for approval")
    for valve in ["V9", "V4"] { tab.click("Valve {valve}") }
    expect tab.is_visible("0 properties would go dry") and tab.count(css(".street.dry")) == 0
    expect tab.texts(css(".desks li")) == ["Supervisor", "Control room"]

    tab.click("Valve V7")
    expect tab.is_visible("7 properties would go dry") and tab.is_visible("V9 → V4 → V7")
    expect tab.texts(css(".street.dry .street-name")) == ["School Lane"]
    expect tab.count(css(".street.dry .walls")) == 7
    expect tab.texts(css(".valve.shut")) == ["V4", "V7", "V9"]
    expect tab.texts(css(".tally li"))
      == ["6 homes", "1 school: St Anne's Primary", "1 hydrant: H2"]
    expect tab.texts(css(".desks li"))
      == ["Supervisor", "Customer liaison", "Fire service", "Control room"]

    tab.press_in("Valve V4", "enter")
    expect tab.is_visible("V9 → V7") and tab.count(css(".street.dry")) == 0
  })
}

test "a time is picked without typing, and is the town's on any device" with scenarios, test_tabs {
  play(() => {
    (crew, tab) = (Crew(), open_blank_tab())
    tab.set_time_zone("Asia/Tokyo")
    tab.visit("/request")
    sign_in_by_form(tab, "tess", "a-password")
    expect tab.is_visible("Mon 1 Mar, 09:00 to 11:00")
    tab.click("Tonight")
    expect tab.is_visible("Mon 1 Mar, 23:00 to Tue 2 Mar, 01:00")
    for button in ["Tomorrow", "A day later", "Start later", "Shorter"] { tab.click(button) }
    expect tab.is_visible("Wed 3 Mar, 09:15 to 10:45") and tab.is_visible("1 h 30 min")

    // The clocks have gone forward by then.
    tab.type(css("input[type=date]"), "2027-04-01")
    expect tab.is_visible("Thu 1 Apr, 09:15 to 10:45")
    for button in ["Valve V19", "Send for approval"] { tab.click(button) }
    expect seen_by(crew.tess, 1).value.last_asked.period.start == time.parse("2027-04-01T08:15:00Z")
  })
}

test "a time that has passed is explained, and the valves stay chosen" with scenarios, test_tabs {
  play(() => {
    tab = Crew().tess.open_tab("/request")
    for button in ["Valve V19", "A day earlier", "Send for approval"] { tab.click(button) }
    expect tab.is_visible("That time has already passed. Choose a later one.")
    expect tab.texts(css(".valve.shut")) == ["V19"]
  })
}

test "a clash shows as she taps, and goes when she picks another time" with scenarios, test_tabs {
  play(() => {
    crew = Crew()
    _ = crew.approved(crew.theo, mill_lane)
    tab = crew.tess.open_tab("/request")
    tab.click("Valve V15")
    expect tab.is_visible("Clashes with other work") and tab.is_disabled("Send for approval")
    expect tab.count(css(".street.unsigned .walls")) == 53
    expect tab.texts(css(".valve.held")) == ["V9", "V12", "V14"]

    tab.click("Tonight")
    expect tab.count(css(".street:not(.wet)")) == 0 and tab.is_enabled("Send for approval")
  })
}

test "the night that the clocks go back, a time says which 01:30 it is" with scenarios, test_tabs {
  play(() => {
    tab = Crew().tess.open_tab("/request")
    tab.type(css("input[type=date]"), "2027-10-31")
    tab.type(css("input[type=time]"), "00:30")
    expect tab.texts(css(".period")) == ["Sun 31 Oct, 00:30 to 01:30 GMT"]
    for _ in 0..2 { tab.click("Shorter") }
    expect tab.texts(css(".period")) == ["Sun 31 Oct, 00:30 to 01:30 BST"]
  })
}

test "no two moments read the same, even as the clocks change" with scenarios, test_tabs {
  play(() => {
    tab = Crew().tess.open_tab("/request")
    tab.type(css("input[type=date]"), each("2027-03-28", "2027-10-31"))
    tab.type(css("input[type=time]"), "00:00")
    var starts = Set<Text>()
    for count in 1..=14 {
      starts.add(tab.texts(css(".period"))[0].cut_text(" to ").0)
      expect starts.size == count
      tab.click("Start later")
    }
  })
}

test "on a phone, nothing about another crew's job is cut off" with scenarios, test_tabs {
  play(() => {
    crew = Crew()
    _ = crew.approved(crew.theo, [:v1, :v2, :v3, :v4, :v5], 9, 30)
    tab = crew.tess.open_tab("/request")
    tab.resize(360, 640)
    expect tab.has_text(css(".neighbors"), "09:00 to Tue 2 Mar, 06:00")
    expect not tab.overflows_horizontally(css(".neighbors :is(li, div, a, small)"))
  })
}

test "her taps and her time are still there after a look at another crew's job"
    with scenarios, test_tabs {
  play(() => {
    crew = Crew()
    _ = crew.approved(crew.theo, mill_lane)
    tab = crew.tess.open_tab("/request")
    for button in ["Valve V15", "Valve V11", "Longer", "Job 1: Mill Lane"] { tab.click(button) }
    tab.back()
    expect tab.is_visible("V15 → V11") and tab.is_visible("Mon 1 Mar, 09:00 to 11:30")
  })
}

test "however she leaves the planner and returns, she sends the plan that she left"
    with scenarios, test_tabs {
  set_time_limit(2m)
  play(() => {
    crew = Crew()
    _ = ask(crew.tess, [:v19])
    is_new = each(true, false)
    tab = crew.tess.open_tab(if is_new { "/request" } else { "/jobs/1/change" })
    if not is_new { tab.click("Clear") }
    tab.type(css("input[type=date]"), "2027-03-02")
    for button in ["Valve V17", "Valve V3", "A day later", "Longer", "Longer"] { tab.click(button) }
    tab.type("Note for the reviewers (optional)", "Loud.")
    if each(true, false) {
      tab.reload()
    } else {
      tab.click("Schedule")
      tab.back()
    }

    wait(2s)
    tab.click("Send for approval")
    sent = seen_by(crew.tess, if is_new { 2 } else { 1 }).value
    expect sent.last_asked == plan_for([:v17, :v3], 57, 60) and sent.note == "Loud."
  })
}
