import server/scenarios { checkpoint, Checkpoint, kill, start, wait }
import ../share/role { Role }
import ./account { signed_in }
import ./crew {
  ask, close, Crew, give_role, handing, hour, mail_bodies, mail_to, mill_lane, plan_for, reopen,
  report_faulty, school_lane, seen_by, signing,
}
import ./main { play }
import ./overruns
import ./people { id_of, invited }
import ./requests
import ./reviews

with scenarios

const your_turn = "Job 1 is waiting for your signature."
const overrun = "Job 1 is overrunning, with valves still shut."

test "each reviewer is mailed once when it's their turn, and the technician when it's approved" {
  play(() => {
    (crew, since) = (Crew(), checkpoint())
    job = ask(crew.tess, [:v18])
    expect mail_to("sam", since) == [your_turn]
    crew.sam.send(signing(crew.sam, job))
    expect mail_to("lia", since) == [your_turn] and mail_to("cora", since).is_empty()
    crew.lia.send(signing(crew.lia, job))
    expect mail_to("cora", since) == [your_turn]
    crew.cora.send(signing(crew.cora, job))
    expect mail_to("tess", since) == ["Job 1 is approved."]
    expect mail_to("finn", since).is_empty() and mail_to("theo", since).is_empty()
  })
}

test "a request that's changed is mailed again, and one that's sent back is too" {
  play(() => {
    (crew, since) = (Crew(), checkpoint())
    job = ask(crew.tess, mill_lane)
    wait(10s)
    crew.tess.send(Server.requests.change(seen_by(crew.tess, job), plan_for([:v19]), ""))
    expect mail_to("sam", since) == [your_turn, your_turn]
    crew.sam.send(Server.reviews.send_back(seen_by(crew.sam, job), "Not today."))
    expect mail_to("tess", since) == ["Job 1 has been sent back."]
  })
}

test "every desk that signed hears of an overrun, even across a restart" {
  play(() => {
    crew = Crew()
    close(crew.tess, crew.approved(crew.tess, school_lane), school_lane)
    close(crew.theo, crew.approved(crew.theo, [:v19]), [:v19])
    reopen(crew.theo, 2, [:v19])
    if each(false, true) { crew.tess.send(Server.overruns.ask_for_time(1, hour(14))) }
    wait(1m)
    kill()
    start([])
    since = checkpoint()
    wait(2h)
    for name in ["tess", "sam", "lia", "finn", "cora"] { expect mail_to(name, since) == [overrun] }
    expect mail_to("theo", since).is_empty()
  })
}

test "a technician who's given another role still hears of her overrun" {
  play(() => {
    crew = Crew()
    close(crew.tess, crew.approved(crew.tess, mill_lane), mill_lane)
    give_role("tess", :supervisor)
    wait(1m)
    since = checkpoint()
    wait(2h)
    expect mail_to("tess", since) == [overrun] and mail_to("sam", since) == [overrun]
  })
}

test "whoever asked or signed for a job hears of its overrun, for as long as they have a role" {
  set_time_limit(2m)
  play(() => {
    crew = Crew()
    close(crew.tess, crew.approved(crew.tess, school_lane), school_lane)
    concerned = ["tess", "sam", "lia", "finn", "cora"]
    (moved, role) = (concerned[each(0..5)], each(Role.technician, Role.admin, Role.newcomer))
    give_role(moved, role)
    wait(1m)
    since = checkpoint()
    wait(2h)
    for name in concerned {
      has_left = name == moved and role is :newcomer
      expect mail_to(name, since) == if has_left { [] } else { [overrun] }
    }
  })
}

test "a supervisor who's named to cover for another is mailed the request that's waiting" {
  play(() => {
    (crew, (_, sue_id)) = (Crew(), invited("Sue", :supervisor))
    _ = ask(crew.tess, mill_lane)
    wait(1m)
    since = checkpoint()
    give_role("tess", :technician, sue_id)
    expect mail_to("sue", since) == [your_turn]
  })
}

type Arrival = given_the_role | invited | enabled

test "however someone comes to a desk, they're mailed what it has waiting, and nobody else is" {
  play(() => {
    (crew, admin, arrival) = (Crew(), signed_in("admin"), Arrival.all[each(0..3)])
    if arrival is :given_the_role { _ = invited("Fay", :technician) }
    if arrival is :enabled {
      admin.send(Server.people.set_disabled(invited("Fay", :fire).1, true))
    }

    close(crew.theo, crew.approved(crew.theo, [:v5, :v7, :v8, :v10]), [:v5])
    wait(2h)
    _ = ask(crew.tess, [:v1, :v2], 12, 13)
    wait(1m)

    since = checkpoint()
    match arrival {
      :given_the_role => give_role("fay", :fire)
      :invited => admin.send(Server.people.invite("Fay", "fay@example.com", :fire))
      :enabled => admin.send(Server.people.set_disabled(id_of(admin, "fay"), false))
    }

    expect mail_to("fay", since).filter(line => line.starts_with("Job")).sorted()
      == [overrun, "Job 2 is waiting for your signature."]
    for name in ["tess", "theo", "sam", "lia", "finn", "cora"] {
      expect mail_to(name, since).is_empty()
    }
  })
}

test "an overrun is mailed once, whatever is done about it, and again only if it runs over again" {
  play(() => {
    crew = Crew()
    close(crew.tess, crew.approved(crew.tess, mill_lane), mill_lane)
    since = checkpoint()
    wait(2h)
    crew.tess.send(Server.overruns.ask_for_time(1, hour(13)))
    expect mail_to("cora", since).count(line => line == overrun) == 1
    crew.sam.send(Server.reviews.send_back(seen_by(crew.sam, 1), "Noon at the latest."))
    crew.tess.send(Server.overruns.ask_for_time(1, hour(12)))
    reopen(crew.tess, 1, [:v14])
    expect mail_to("cora", since).count(line => line == overrun) == 1

    crew.approve(1)
    wait(1h)
    expect mail_to("cora", since).count(line => line == overrun) == 2
  })
}

// The whole of each mail that they've had, as its sentence and its link.
fn mail_with_links(name: Str, since: Checkpoint) -> List<Text> {
  mail_bodies(name, since).map(body => body.words().list().join(" "))
}

test "a mail about a job links to its page, and one about a valve links to Today" {
  play(() => {
    (crew, since) = (Crew(), checkpoint())
    job = ask(crew.tess, mill_lane)
    crew.sam.send(signing(crew.sam, job))
    wait(10s)
    crew.cora.send(signing(crew.cora, job))
    report_faulty(crew.tess, job, :v9)
    crew.cora.send(handing(crew, job, "theo"))
    expect mail_with_links("tess", since) == [
      "Job 1 is approved. https://app.example/jobs/1",
      "Job 1 has been handed to Theo. https://app.example/jobs/1",
    ]
    expect mail_with_links("cora", since) == [
      "Job 1 is waiting for your signature. https://app.example/jobs/1",
      "V9 has been reported faulty. https://app.example/",
    ]
  })
}
