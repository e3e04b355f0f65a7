// After a handover, whoever may be turning a valve isn't always the job's technician.
import test_tabs { BrowserTab, css }
import server/scenarios { wait }
import ./crew { Crew, shut_for }
import ./handovers { handing, with_v9_shut }
import ./main { play }
import ./valves

with scenarios

const about_tess = "Tess was sent to close V12, and may not know to stop."

// Tess pressed "I'm at V12". Cora has since handed the job to Theo, and called it off.
fn called_off(has_confirmed: Bool) -> Crew {
  crew = with_v9_shut()
  crew.tess.send(Server.valves.begin_closing(1, :v12))
  if has_confirmed { crew.tess.send(Server.valves.confirm_closed(1, :v12)) }
  crew.cora.send(handing(crew, 1, "theo"))
  crew.cora.send(Server.valves.begin_reopening(1))
  crew
}

fn confirmation(tab: BrowserTab) -> Text { tab.texts(css(".witness label"))[0] }

test "the control room confirms that whoever was sent to the valve has been told to stop"
    with test_tabs {
  play(() => {
    has_confirmed = each(false, true)
    crew = called_off(has_confirmed)
    cora = crew.cora.open_tab("/jobs/1/valves")
    expect confirmation(cora)
      == if has_confirmed {
        "Theo has been told to stop"
      } else {
        "Tess and Theo have been told to stop"
      }

    cora.type("Who saw V12 open?", "Ann")
    cora.click("Record V12 open")
    expect shut_for(crew, 1) == [:v9, :v12]

    cora.click(confirmation(cora))
    cora.click("Record V12 open")
    expect shut_for(crew, 1) == [:v9] and confirmation(cora) == "Theo has been told to stop"
  })
}

test "his own reopening names her, and takes one press" with test_tabs {
  play(() => {
    has_confirmed = each(false, true)
    theo = called_off(has_confirmed).theo.open_tab("/jobs/1/valves")
    expect theo.texts(css("h1")) == ["Open V12"]
    expect if has_confirmed {
      not theo.screen().contains("Tess")
    } else {
      theo.is_visible(about_tess)
    }

    wait(2s)
    theo.click("V12 is open")
    expect theo.texts(css("h1")) == ["Open V9"] and not theo.screen().contains("Tess")
  })
}
