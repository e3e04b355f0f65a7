// A street screen that she comes back to was drawn from an old reply, and her phone may have heard
// more since.
import test_tabs { BrowserTab, css }
import server/scenarios { becomes_true, wait }
import ./crew { Crew, handing, read_and_press, seen_open, with_v9_shut }
import ./faults
import ./main { play }
import ./valves

with scenarios

// Tess has shut V9, and pressed "I'm at V12".
fn phone_at_v12(crew: Crew) -> BrowserTab {
  tab = crew.tess.open_tab("/jobs/1/valves")
  read_and_press(tab, "Go to V12", "I'm at V12")
  wait(2s)
  expect tab.texts(css("h1")) == ["Close V12"]
  tab
}

fn call_off_and_finish(crew: Crew) {
  crew.cora.send(Server.valves.begin_reopening(1))
  crew.cora.send(seen_open(1, :v12))
  crew.cora.send(seen_open(1, :v9))
  crew.cora.send(Server.valves.finish(1, :unknown))
}

test "Back gives no step until the server has answered, and says why" with test_tabs {
  set_time_limit(2m)
  play(() => {
    (crew, is_finished, went_on) = (with_v9_shut(), each(false, true), each(false, true))
    tess = phone_at_v12(crew)
    tess.click("Job 1")
    if is_finished { call_off_and_finish(crew) } else { crew.cora.send(handing(crew, 1, "theo")) }
    news = if is_finished { "Finished" } else { "Theo" }
    expect becomes_true(5s, () => tess.has_text(css("main > header"), news))
    if went_on { tess.click("Today") }

    tess.set_network(:offline)
    if went_on { tess.back() }
    tess.back()
    for pause in [0s, 5s, 10m] {
      wait(pause)
      expect tess.texts(css("h1")) == ["Waiting for the server"]
      expect tess.is_visible("This job may have changed. Turn no valve yet, and check your signal.")
      expect tess.count(css(".in-the-street button")) == 0
    }

    tess.set_network(:ok)
    answer = if is_finished {
      "V12 is recorded open. If you shut it, ring the control room now."
    } else {
      "Job 1 has been handed to Theo."
    }

    expect becomes_true(10s, () => tess.texts(css("main")) == [answer])
  })
}

test "if nothing has changed and she has a signal, Back leads to her step" with test_tabs {
  play(() => {
    tess = phone_at_v12(with_v9_shut())
    tess.click("Job 1")
    tess.back()
    expect tess.texts(css("h1")) == ["Close V12"]
    read_and_press(tess, "Close V12", "V12 is shut")
    expect tess.texts(css("h1")) == ["Go to V14"]
  })
}

test "she keeps her place when her phone has been locked" with test_tabs {
  play(() => {
    tess = phone_at_v12(with_v9_shut())
    tess.click("V12 won't shut")
    tess.hide()
    wait(1m)
    tess.show()
    expect tess.texts(css("h1")) == ["Open V12"]
  })
}

test "a phone that's unlocked with no signal keeps its warning and its deadline" with test_tabs {
  play(() => {
    crew = with_v9_shut(minute: 0)
    tess = phone_at_v12(crew)
    crew.cora.send(Server.valves.begin_reopening(1))
    crew.cora.send(seen_open(1, :v12))
    warning = "V12 is recorded open. If you shut it, ring the control room now."
    expect becomes_true(5s, () => tess.texts(css("h1")) == [warning, "Open V9"])

    tess.hide()
    tess.set_network(:offline)
    tess.show()
    expect tess.texts(css("h1")) == [warning, "Waiting for the server"]
    expect tess.is_visible("Water on by 11:00")
    expect tess.texts(css(".in-the-street :is(a, button)")) == ["Job 1"]

    tess.set_network(:ok)
    expect becomes_true(10s, () => tess.texts(css("h1")) == [warning, "Open V9"])
  })
}

// ## Any way of coming back

type Move = follow_a_link | other_link | back | forward | switch_tabs | pause
type News = handed_over | called_off | finished | faulty

// `behind` and `ahead` count the screens that Back and Forward can reach.
data Tab { tab: BrowserTab, behind: Int = 0, ahead: Int = 0 }

// The tab in front is the one that she sees.
data Phone { front: Tab, other: Tab }

fn Phone.make(edit self, move: Move) {
  match move {
    :follow_a_link | :other_link => {
      var links = ["Job 1", "Go to the valves", "Go to job 1's valves", "Today", "Widen the job"]
      if move is :other_link { links.reverse() }
      link = links.first_where(it => @front.tab.count(css("a", text: it)) == 1) else return
      from = @front.tab.address()
      if not @front.tab.is_visible(link) { return }
      @front.tab.click(css("a", text: link))
      if @front.tab.address() != from {
        @front = Tab { tab: @front.tab, behind: @front.behind + 1 }
      }
    }
    :back => if @front.behind > 0 {
      @front.tab.back()
      @front = Tab { ..@front, behind: @front.behind - 1, ahead: @front.ahead + 1 }
    }
    :forward => if @front.ahead > 0 {
      @front.tab.forward()
      @front = Tab { ..@front, behind: @front.behind + 1, ahead: @front.ahead - 1 }
    }
    :switch_tabs => {
      @front.tab.hide()
      @other.tab.show()
      self = Phone { front: @other, other: @front }
    }
    :pause => wait(5s)
  }
}

fn Phone.says_to_close_v12(self) -> Bool {
  @front.tab.texts(css("h1")).has("Close V12") or @front.tab.texts(css("button")).has("V12 is shut")
}

test "wherever she goes, a phone that has shown that V12 isn't hers never says to close it" (
  before: [Move; 4],
  news: News,
  after: [Move; 2],
) with test_tabs {
  set_time_limit(5m)
  play(() => {
    crew = with_v9_shut()
    from_a_mail = crew.tess.open_tab("/jobs/1")
    from_a_mail.hide()
    var phone = Phone { front: Tab { tab: phone_at_v12(crew) }, other: Tab { tab: from_a_mail } }
    for move in before {
      phone.make(move)
      if phone.front.tab.address() == "/jobs/1/valves" { expect phone.says_to_close_v12() }
    }

    match news {
      :handed_over => crew.cora.send(handing(crew, 1, "theo"))
      :called_off => crew.cora.send(Server.valves.begin_reopening(1))
      :finished => call_off_and_finish(crew)
      :faulty => crew.tess.send(Server.faults.report(1, :v12))
    }

    wait(3s)  // Whichever screen is in front now shows that.
    phone.front.tab.set_network(:offline)
    every_screen = List.filled(6, Move.back) + List.filled(6, Move.forward)
    for move in after + every_screen + [:switch_tabs] + every_screen {
      phone.make(move)
      expect not phone.says_to_close_v12()
    }
  })
}

test "a street screen that was left in another tab gives no step either" with test_tabs {
  play(() => {
    crew = with_v9_shut()
    street = phone_at_v12(crew)
    street.hide()
    crew.cora.send(handing(crew, 1, "theo"))
    expect crew.tess.open_tab("/jobs/1").has_text(css("hgroup"), "Theo")
    street.set_network(:offline)
    street.show()
    expect street.texts(css("h1")) == ["Waiting for the server"]
  })
}

test "nor does a link to it, or a Back that has to wait, however long the signal is gone"
    with test_tabs {
  set_time_limit(2m)
  play(() => {
    (crew, is_by_link) = (with_v9_shut(), each(true, false))
    tess = phone_at_v12(crew)
    tess.click("Job 1")
    crew.cora.send(Server.valves.begin_reopening(1))
    wait(if is_by_link { 3s } else { 6m })  // After five minutes, Back waits as a link does.
    tess.set_network(:offline)
    if is_by_link { tess.click("Go to the valves") } else { tess.back() }
    for _ in 0..20 {
      expect not tess.texts(css("h1")).has("Close V12")
      wait(2s)
    }

    tess.set_network(:ok)
    expect becomes_true(10s, () => tess.texts(css("h1")) == ["Open V12"])
  })
}

test "nor does Back while the server's answer is on its way" with test_tabs {
  play(() => {
    crew = with_v9_shut()
    tess = phone_at_v12(crew)
    tess.click("Job 1")
    crew.cora.send(handing(crew, 1, "theo"))
    expect becomes_true(5s, () => tess.has_text(css("hgroup"), "Theo"))
    tess.set_network(:late_reply(2s), only: "fieldwork")
    tess.back()
    for _ in 0..30 {
      expect not tess.texts(css("h1")).has("Close V12")
      wait(100ms)
    }

    expect tess.texts(css("main")) == ["Job 1 has been handed to Theo."]
  })
}
