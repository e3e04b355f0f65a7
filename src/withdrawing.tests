import test_tabs { BrowserTab, css }
import server/scenarios { becomes_true, checkpoint, kill, start, wait }
import ./crew { Crew, ask, school_lane, seen_by, signing }
import ./main { play }
import ./notice_mail { mail_to }
import ./requests

with scenarios

const withdrawn = "Job 1 has been withdrawn."

fn waiting(tab: BrowserTab) -> List<Text> {
  tab.texts(css("[aria-label='Waiting for you'] :is(h3, .badge, p)"))
}

test "when the control room withdraws a job, its technician and its signers are mailed once" {
  play(() => {
    crew = Crew()
    job = crew.approved(crew.tess, school_lane, 14, 16)
    wait(1h)
    since = checkpoint()
    crew.cora.send(Server.requests.withdraw(seen_by(crew.cora, job), "Burst on Beacon Hill"))
    for _ in 0..2 {
      for name in ["tess", "sam", "lia", "finn"] { expect mail_to(name, since) == [withdrawn] }
      for name in ["cora", "theo"] { expect mail_to(name, since).is_empty() }
      kill()
      start([])
    }
  })
}

test "a job that someone else withdrew stays on her Today screen until its planned end"
    with test_tabs {
  play(() => {
    crew = Crew()
    job = crew.approved(crew.tess, school_lane, 14, 16)
    wait(1h)
    crew.cora.send(Server.requests.withdraw(seen_by(crew.cora, job), "Burst on Beacon Hill"))
    wait(5h + 59m)
    tess = crew.tess.open_tab("/")
    expect waiting(tess) == [
      "Job 1: School Lane",
      "Withdrawn",
      "Mon 1 Mar, 14:00 to 16:00",
      "Cora withdrew it: “Burst on Beacon Hill”",
    ]
    expect waiting(crew.theo.open_tab("/", browser: "phone")) == ["Nothing needs you just now."]
    expect becomes_true(65s, () => waiting(tess) == ["Nothing needs you just now."])
  })
}

test "when she withdraws her own request, only whoever had signed it is told" with test_tabs {
  play(() => {
    crew = Crew()
    job = ask(crew.tess, school_lane, 14, 16)
    crew.sam.send(signing(crew.sam, job))
    wait(1h)
    since = checkpoint()
    crew.tess.send(Server.requests.withdraw(seen_by(crew.tess, job), ""))
    expect mail_to("sam", since) == [withdrawn]
    for name in ["tess", "theo", "lia", "finn", "cora"] { expect mail_to(name, since).is_empty() }
    expect waiting(crew.tess.open_tab("/")) == ["Nothing needs you just now."]
  })
}
