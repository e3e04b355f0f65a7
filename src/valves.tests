import server/scenarios { kill, start, wait }
import ./crew {
  Crew, ask, close, hour, mill_lane, plan_for, refusal, reopen, seen_by, seen_open, status,
  tannery_row,
}
import ./fieldwork
import ./main { play }
import ./requests
import ./reviews
import ./overruns

with scenarios

test "valves close in order, and the job can't end until all are open, even after a restart" {
  play(() => {
    crew = Crew()
    (tess, job) = (crew.tess, crew.approved(crew.tess, mill_lane))
    expect refusal(tess, Server.valves.finish(job, :no_leak)).contains("hasn't begun")
    expect refusal(tess, Server.valves.begin_closing(job, each(Valve.v12, Valve.v1))) == out_of_step
    close(tess, job, [:v9, :v12])
    expect status(tess, job) is :closing
    close(tess, job, [:v14])
    expect status(tess, job) is :isolated

    reopen(tess, job, [:v14, :v9])
    kill()
    start([])
    still_shut = "Reopen V12 first. No job ends with a valve recorded shut."
    expect refusal(tess, Server.valves.finish(job, :no_leak)) == still_shut
    expect refusal(crew.cora, Server.requests.withdraw(seen_by(tess, job), "")) == still_shut
    expect refusal(tess, Server.valves.confirm_open(job, :v9))
      == "V9 isn't recorded shut for this job."
    expect refusal(tess, Server.requests.change(seen_by(tess, job), plan_for([:v19]), ""))
      .contains("has begun")

    reopen(tess, job, [:v12])
    tess.send(Server.valves.finish(job, :no_leak))
    expect status(tess, job) is :finished
  })
}

test "no valve is closed without approval, or outside the approved time" {
  play(() => {
    crew = Crew()
    job = ask(crew.tess, [:v19], 10, 11)
    closing = Server.valves.begin_closing(job, :v19)
    expect refusal(crew.tess, closing) == "This job hasn't been approved."
    crew.approve(job)
    expect refusal(crew.tess, closing) == "The approved time hasn't begun."
    wait(2h)
    expect refusal(crew.tess, closing).starts_with("The approved time is over")
  })
}

test "a valve counts as shut while it's being turned, and is confirmed before the next" {
  play(() => {
    crew = Crew()
    (tess, job) = (crew.tess, crew.approved(crew.tess, mill_lane))
    tess.send(Server.valves.begin_closing(job, :v9))
    expect refusal(tess, Server.valves.begin_closing(job, :v12)) == out_of_step
    expect refusal(tess, Server.valves.finish(job, :unknown)).starts_with("Reopen V9")
    wait(2h)
    tess.send(Server.valves.confirm_closed(job, :v9))
    reopen(tess, job, [:v9])
  })
}

test "the control room can call a crew off and finish for it, and nobody else can" {
  play(() => {
    crew = Crew()
    job = crew.approved(crew.tess, mill_lane)
    close(crew.tess, job, [:v9])
    closing = [Server.valves.begin_closing(job, :v12), Server.valves.confirm_closed(job, :v12)]
    winding_up = [
      Server.valves.begin_reopening(job),
      seen_open(job, :v9),
      Server.valves.finish(job, :unknown),
    ]
    for call in closing {
      for person in [copy crew.theo, copy crew.cora] {
        expect person.send(call) fails e and e.kind is :forbidden
      }
    }

    for call in winding_up {
      for person in [copy crew.theo, copy crew.sam] {
        expect person.send(call) fails e and e.kind is :forbidden
      }

      crew.cora.send(call)
      expect refusal(crew.tess, closing[0]) != ""
    }
  })
}

test "valves are reopened days late, with more time refused and a clashing job waiting" {
  play(() => {
    crew = Crew()
    job = crew.approved(crew.tess, mill_lane)
    _ = crew.approved(crew.theo, tannery_row, 56, 60)
    close(crew.tess, job, mill_lane)
    crew.tess.send(Server.overruns.ask_for_time(job, hour(12)))
    crew.sam.send(Server.reviews.send_back(seen_by(crew.sam, job), "No."))
    wait(48h)
    is_tess = each(true, false)
    person = if is_tess { crew.tess } else { crew.cora }
    person.send(Server.valves.begin_reopening(job))
    expect person.send(Server.fieldwork.for_job(job)).step is some(:reopen)
    for valve in mill_lane {
      person.send(
        if is_tess { Server.valves.confirm_open(job, valve) } else { seen_open(job, valve) }
      )
    }

    person.send(Server.valves.finish(job, :leak_here))
    expect status(person, job) is :finished
  })
}

test "the control room can't record a valve open with one press" {
  play(() => {
    crew = Crew()
    job = crew.approved(crew.tess, mill_lane)
    crew.tess.send(Server.valves.begin_closing(job, :v9))
    crew.cora.send(Server.valves.begin_reopening(job))
    expect crew.cora.send(Server.valves.confirm_open(job, :v9)) fails e and e.kind is :forbidden
    expect refusal(crew.cora, Server.valves.finish(job, :unknown)).starts_with("Reopen V9")
  })
}
