// Someone's mails about one job leave in the order that things happened, whatever the relay does.
import calls { Seen }
import server/scenarios { Checkpoint, checkpoint, kill, set_peer, start, wait }
import ./crew { ask, Crew, handing, mail_to, mill_lane, plan_for, refusal, seen_by, signing }
import ./jobs
import ./main { play }
import ./requests
import ./reviews

with scenarios

const approved = "Job 1 is approved."
const to_theo = "Job 1 has been handed to Theo."

type Sequel = withdrawn | handed_over | nothing

test "after an outage, her last mail is the latest news" {
  set_time_limit(2m)
  play(() => {
    (crew, sequel, is_restarted) = (Crew(), Sequel.all[each(0..3)], each(false, true))
    crew.sam.send(signing(crew.sam, ask(crew.tess, mill_lane)))
    wait(10s)
    since = checkpoint()
    set_peer("smtp", :down)
    crew.cora.send(signing(crew.cora, 1))
    wait(20s)
    match sequel {
      :withdrawn => crew.cora.send(Server.requests.withdraw(seen_by(crew.cora, 1), ""))
      :handed_over => crew.cora.send(handing(crew, 1, "theo"))
      :nothing => {}
    }

    if is_restarted {
      kill()
      start([])
    }

    wait(20s)
    set_peer("smtp", :ok)
    wait(2m)
    expect mail_to("tess", since) == match sequel {
      :withdrawn => [approved, "Job 1 has been withdrawn."]
      :handed_over => [approved, to_theo]
      :nothing => [approved]
    }
  })
}

test "once the relay is back, new news doesn't wait for the old to come round again" {
  play(() => {
    crew = Crew()
    crew.sam.send(signing(crew.sam, ask(crew.tess, mill_lane)))
    wait(10s)
    since = checkpoint()
    set_peer("smtp", :down)
    crew.cora.send(signing(crew.cora, 1))
    wait(30m)
    set_peer("smtp", :ok)
    crew.cora.send(handing(crew, 1, "theo"))
    expect mail_to("tess", since) == [approved, to_theo]
  })
}

test "a mail that has failed for three days is dropped, and doesn't stop the next" {
  set_time_limit(2m)
  play(() => {
    crew = Crew()
    crew.sam.send(signing(crew.sam, ask(crew.tess, mill_lane, 200, 202)))
    wait(10s)
    set_peer("smtp", each(:down, :stall))
    crew.cora.send(signing(crew.cora, 1))
    wait(1h)
    crew.cora.send(handing(crew, 1, "theo"))
    wait(73h)
    since = checkpoint()
    set_peer("smtp", :ok)
    wait(15m)
    expect mail_to("tess", since) == [to_theo]
  })
}

// ## Any news, and any trouble

type Move = sign | approve | send_back | change | hand_over
type Relay = up | down | slow | dropping | restart_server
type Pause = Int where 1 <= it <= 20
data Turn { move: Move, relay: Relay, seconds: Pause }

// A move that isn't allowed just then is refused, and the same on both jobs.
fn make(crew: Crew, move: Move, job: Int) {
  detail = crew.cora.send(Server.jobs.detail(job))
  (seen, is_hers) = (Seen.of(detail.request), detail.summary.technician == "Tess")
  technician = if is_hers { copy crew.tess } else { copy crew.theo }
  later = plan_for(detail.summary.standing.valves, to: 12 + detail.history.size)
  if move is :sign | :approve { _ = refusal(crew.sam, Server.reviews.sign(seen)) }
  wait(1s)
  _ = match move {
    :sign => ""
    :approve => refusal(crew.cora, Server.reviews.sign(seen))
    :send_back => refusal(crew.cora, Server.reviews.send_back(seen, "No."))
    :change => refusal(technician, Server.requests.change(seen, later, ""))
    :hand_over => refusal(crew.cora, handing(crew, job, if is_hers { "theo" } else { "tess" }))
  }
}

// A mail whose confirmation was lost is sent again, so a run of the same news counts as one.
fn news_of(name: Str, job: Int, since: Checkpoint) -> List<Text> {
  var news = List<Text>()
  for line in mail_to(name, since)
      .filter_map(it => it.strip_prefix("Job {job} ").map(s => Text(s))) {
    if news.last() != line { news.push(line) }
  }

  news
}

test "whatever the relay does, everyone hears of a job just as they would with no trouble" (
  turns: [Turn; 6],
) {
  set_time_limit(5m)
  play(() => {
    (crew, since) = (Crew(), checkpoint())
    for has_trouble in [false, true] {
      job = ask(crew.tess, mill_lane)
      for turn in turns {
        wait(1s * turn.seconds)
        if has_trouble {
          match turn.relay {
            :up => set_peer("smtp", :ok)
            :down => set_peer("smtp", :down)
            :slow => set_peer("smtp", :slow(15s))
            :dropping => set_peer("smtp", :drop)
            :restart_server => {
              kill()
              start([])
            }
          }
        }

        make(crew, turn.move, job)
      }

      wait(1s)
      crew.cora.send(Server.requests.withdraw(seen_by(crew.cora, job), ""))
      set_peer("smtp", :ok)
      wait(if has_trouble { 15m } else { 10s })
    }

    for name in ["tess", "theo", "sam", "cora"] {
      expect news_of(name, 2, since) == news_of(name, 1, since)
    }
  })
}
