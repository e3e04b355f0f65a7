import test_tabs { BrowserTab, css }
import server/scenarios { becomes_true, checkpoint, kill, start, wait }
import ../share/role { Role }
import ./crew { ask, Crew, give_role, mail_to, plan_for, school_lane, seen_by, signing }
import ./jobs
import ./main { play }
import ./people { invited }
import ./requests
import ./reviews

with scenarios

const withdrawn = "Job 1 has been withdrawn."

fn waiting(tab: BrowserTab) -> List<Text> {
  tab.texts(css("[aria-label='Waiting for you'] :is(h3, .badge, p)"))
}

test "when the control room withdraws a job, its technician and its signers are mailed once" {
  play(() => {
    crew = Crew()
    job = crew.approved(crew.tess, school_lane, 14, 16)
    wait(1h)
    since = checkpoint()
    crew.cora.send(Server.requests.withdraw(seen_by(crew.cora, job), "Burst on Beacon Hill"))
    for _ in 0..2 {
      for name in ["tess", "sam", "lia", "finn"] { expect mail_to(name, since) == [withdrawn] }
      for name in ["cora", "theo"] { expect mail_to(name, since).is_empty() }
      kill()
      start([])
    }
  })
}

test "a job that someone else withdrew stays on her Today screen until its planned end"
    with test_tabs {
  play(() => {
    crew = Crew()
    job = crew.approved(crew.tess, school_lane, 14, 16)
    wait(1h)
    crew.cora.send(Server.requests.withdraw(seen_by(crew.cora, job), "Burst on Beacon Hill"))
    theos = ask(crew.theo, [:v19], 14, 17)
    crew.cora.send(Server.requests.withdraw(seen_by(crew.cora, theos), ""))
    wait(5h + 59m)
    tess = crew.tess.open_tab("/")
    expect waiting(tess) == [
      "Job 1: School Lane",
      "Withdrawn",
      "Mon 1 Mar, 14:00 to 16:00",
      "Cora withdrew it: “Burst on Beacon Hill”",
    ]
    expect tess.title() == "(1) Today"
    expect crew.theo.send(Server.jobs.withdrawals()).map(it => it.number) == [theos]
    expect becomes_true(65s, () => waiting(tess) == ["Nothing needs you just now."])
  })
}

test "when she withdraws her own request, only whoever had signed it is told" with test_tabs {
  play(() => {
    crew = Crew()
    job = ask(crew.tess, school_lane, 14, 16)
    crew.sam.send(signing(crew.sam, job))
    wait(1h)
    since = checkpoint()
    crew.tess.send(Server.requests.withdraw(seen_by(crew.tess, job), ""))
    expect mail_to("sam", since) == [withdrawn]
    for name in ["tess", "theo", "lia", "finn", "cora"] { expect mail_to(name, since).is_empty() }
    expect waiting(crew.tess.open_tab("/")) == ["Nothing needs you just now."]
  })
}

const everyone: List<Text> = ["tess", "theo", "sam", "lia", "finn", "cora"]

type Past = part_signed | approved | sent_back | changed | lapsed

test "whatever a job has been through, its withdrawal reaches just those who counted on it"
    with test_tabs {
  set_time_limit(2m)
  play(() => {
    (crew, past, is_by_tess) = (Crew(), Past.all[each(0..5)], each(true, false))
    job = ask(crew.tess, school_lane, 10, 11)
    crew.lia.send(signing(crew.lia, job))
    if past is :approved | :changed | :lapsed { crew.approve(job) }
    match past {
      :sent_back => crew.sam.send(Server.reviews.send_back(seen_by(crew.sam, job), "No."))
      :changed => crew.tess.send(
        Server.requests.change(seen_by(crew.tess, job), plan_for([:v19], 10, 11), "")
      )
      else => {}
    }

    wait(if past is :lapsed { 2h } else { 1m })
    since = checkpoint()
    (withdrawer, their_name) = if is_by_tess { (crew.tess, "tess") } else { (crew.cora, "cora") }
    withdrawer.send(Server.requests.withdraw(seen_by(withdrawer, job), ""))
    concerned: List<Text> = match past {
      :part_signed => ["tess", "lia"]
      :approved | :lapsed => ["tess", "sam", "lia", "finn", "cora"]
      :sent_back | :changed => ["tess"]
    }

    for name in everyone {
      is_due = concerned.has(name) and name != their_name
      expect mail_to(name, since) == if is_due { [withdrawn] } else { [] }
    }

    is_shown = not is_by_tess and past is not :lapsed
    expect waiting(crew.tess.open_tab("/")).last()
      == if is_shown { "Cora withdrew it" } else { "Nothing needs you just now." }
  })
}

test "a withdrawal is mailed to those who have a role when it's made, and to nobody later" {
  set_time_limit(2m)
  play(() => {
    crew = Crew()
    job = crew.approved(crew.tess, school_lane, 14, 16)
    (moved, role) = (["tess", "lia"][each(0..2)], each(Role.supervisor, Role.newcomer))
    give_role(moved, role)
    _ = invited("Fay", :fire)
    wait(1m)
    since = checkpoint()
    crew.cora.send(Server.requests.withdraw(seen_by(crew.cora, job), ""))
    wait(1m)
    give_role(moved, :liaison)
    for name in ["tess", "sam", "lia", "finn"] {
      had_left = name == moved and role is :newcomer
      expect mail_to(name, since) == if had_left { [] } else { [withdrawn] }
    }

    expect mail_to("fay", since).is_empty()
  })
}
