// After a handover, whoever may be turning a valve isn't always the job's technician.
import test_tabs { BrowserTab, css }
import server/scenarios { wait }
import ./crew { at_v12, Crew, handing, mill_lane, seen_open, shut_for, tom_and_sue }
import ./faults
import ./fieldwork
import ./main { play }
import ./turners
import ./valves

with scenarios

const about_tess = "Tess was sent to close V12, and may not know to stop."

// Tess pressed "I'm at V12". Cora has since handed the job to Theo, and called it off.
fn called_off(has_confirmed: Bool) -> Crew {
  crew = at_v12(minute: 30)
  if has_confirmed { crew.tess.send(Server.valves.confirm_closed(1, :v12)) }
  crew.cora.send(handing(crew, 1, "theo"))
  crew.cora.send(Server.valves.begin_reopening(1))
  crew
}

fn confirmation(tab: BrowserTab) -> Text { tab.texts(css(".witness label"))[0] }

test "the control room confirms that whoever was sent to the valve has been told to stop"
    with test_tabs {
  play(() => {
    has_confirmed = each(false, true)
    crew = called_off(has_confirmed)
    cora = crew.cora.open_tab("/jobs/1/valves")
    expect confirmation(cora)
      == if has_confirmed {
        "Theo has been told to stop"
      } else {
        "Tess and Theo have been told to stop"
      }

    cora.type("Who saw V12 open?", "Ann")
    cora.click("Record V12 open")
    expect shut_for(crew, 1) == [:v9, :v12]

    cora.click(confirmation(cora))
    cora.click("Record V12 open")
    expect shut_for(crew, 1) == [:v9] and confirmation(cora) == "Theo has been told to stop"
  })
}

test "his own reopening names her, and takes one press" with test_tabs {
  play(() => {
    has_confirmed = each(false, true)
    theo = called_off(has_confirmed).theo.open_tab("/jobs/1/valves")
    expect theo.texts(css("h1")) == ["Open V12"]
    expect if has_confirmed {
      not theo.screen().contains("Tess")
    } else {
      theo.is_visible(about_tess)
    }

    wait(2s)
    theo.click("V12 is open")
    expect theo.texts(css("h1")) == ["Open V9"] and not theo.screen().contains("Tess")
  })
}

test "so does his report that the valve won't shut, which records it open too" with test_tabs {
  play(() => {
    crew = at_v12(minute: 30)
    crew.cora.send(handing(crew, 1, "theo"))
    theo = crew.theo.open_tab("/jobs/1/valves")
    theo.click("V12 won't shut")
    expect theo.is_visible(about_tess)
  })
}

test "a tick doesn't carry over to someone who has taken the job since" with test_tabs {
  play(() => {
    (crew, (tom, _)) = (called_off(false), tom_and_sue())
    cora = crew.cora.open_tab("/jobs/1/valves")
    cora.click("Tess and Theo have been told to stop")
    crew.theo.send(handing(crew, 1, "tom"))
    wait(3s)
    expect not cora.is_checked("Tess, Theo and Tom have been told to stop")
    expect tom.open_tab("/jobs/1/valves")
      .is_visible("Tess and Theo were sent to close V12, and may not know to stop.")
  })
}

// ## Any run of handovers

type Move = step | hand_on | hand_back | report

const names: List<Text> = ["Tess", "Theo", "Tom"]

test "everyone who's warned once a valve is recorded open was named to whoever recorded it" (
  moves: [Move; 7],
  is_by_cora: Bool,
) with test_tabs {
  set_time_limit(5m)
  play(() => {
    crew = Crew()
    people = [copy crew.tess, copy crew.theo, tom_and_sue().0]
    _ = crew.approved(crew.tess, mill_lane)
    var holder = 0
    crew.tess.send(Server.valves.begin_closing(1, :v9))
    for move in moves {
      match (move, people[holder].send(Server.fieldwork.for_job(1)).step) {
        (:hand_on | :hand_back, _) => {
          holder = (holder + if move is :hand_on { 1 } else { 2 }) % 3
          crew.cora.send(handing(crew, 1, names[holder]))
        }
        (:report, some(:close(valve))) => {
          people[holder].send(Server.faults.report(1, valve))
          fault = crew.cora.send(Server.faults.unrepaired())[0].number
          crew.cora.send(Server.faults.mark_repaired(fault))
        }
        (_, some(:close(valve))) => people[holder].send(Server.valves.confirm_closed(1, valve))
        (_, some(:go_to(valve))) => people[holder].send(Server.valves.begin_closing(1, valve))
        else => {}
      }
    }

    crew.cora.send(Server.valves.begin_reopening(1))
    opener = if is_by_cora { copy crew.cora } else { copy people[holder] }
    for valve in shut_for(crew, 1).reversed() {
      shown = opener.open_tab("/jobs/1/valves").texts(css("main"))[0]
      opener.send(
        if is_by_cora { seen_open(1, valve) } else { Server.valves.confirm_open(1, valve) }
      )
      for i, person in people {
        is_warned = person.send(Server.turners.warnings()).any(warning => warning.valve == valve)
        expect shown.contains(names[i]) == (is_warned or (is_by_cora and i == holder))
      }
    }
  })
}
