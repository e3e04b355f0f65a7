// Follows README.md's example, so change the two together.
import test_tabs { BrowserTab, css, open_tab }
import server/scenarios { checkpoint }
import ./account { mailed_code, sign_in_by_form }
import ./crew { read_and_press }
import ./main { play }

const staff = [("Tess", "Leak technician"), ("Sam", "Supervisor"), ("Cora", "Control room")]

fn become(tab: BrowserTab, name: Str) {
  for label in ["Your account", "Sign out"] { tab.click(label) }
  sign_in_by_form(tab, name, "a-password")
}

test "the README's example leads from an empty server to a finished shutoff"
    with scenarios, test_tabs {
  set_time_limit(2m)
  play(() => {
    (tab, since) = (open_tab("/"), checkpoint())
    sign_in_by_form(tab, "admin", "a-password")
    tab.click("People")
    for (name, role) in staff {
      tab.type("Their name", name)
      tab.type("Their email", "{name.lower_ascii()}@example.com")
      tab.type("Their role", role)
      tab.click("Invite")
    }

    tab.click("Set the role of tess@example.com")
    tab.type("Supervised by", "Sam")
    tab.click("Save")
    for (name, _) in staff {
      tab.visit("/reset#{mailed_code(name, since)}")
      tab.type("Password", "a-password")
      tab.click("Set password")
    }

    tab.click("Sign in with it")
    sign_in_by_form(tab, "tess", "a-password")
    for label in ["Request a shutoff", "Valve V19"] { tab.click(label) }
    expect tab.is_visible("7 properties would go dry")
    tab.click("Send for approval")
    for reviewer in ["sam", "cora"] {
      become(tab, reviewer)
      for label in ["Review job 1", "Approve"] { tab.click(label) }
    }

    become(tab, "tess")
    tab.click("Go to job 1's valves")
    read_and_press(tab, "Go to V19", "I'm at V19")
    read_and_press(tab, "Close V19", "V19 is shut")
    expect tab.is_visible("7 properties without water")
    read_and_press(tab, "All valves are shut", "Start reopening")
    read_and_press(tab, "Put the water back on?", "Yes, reopen")
    read_and_press(tab, "Open V19", "V19 is open")
    read_and_press(tab, "The water is back on", "No leak in this stretch")
    expect tab.is_visible("Finished") and tab.count(css(".history li")) == 8
  })
}
