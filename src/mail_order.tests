// Someone's mails about one job leave in the order that things happened, whatever the relay does.
import server/scenarios { checkpoint, kill, set_peer, start, wait }
import ./crew { ask, Crew, mill_lane, seen_by, signing }
import ./handovers { handing }
import ./main { play }
import ./notice_mail { mail_to }
import ./requests

with scenarios

const approved = "Job 1 is approved."

type Sequel = withdrawn | handed_over | nothing

test "after an outage, her last mail is the latest news" {
  set_time_limit(2m)
  play(() => {
    (crew, sequel, is_restarted) = (Crew(), Sequel.all[each(0..3)], each(false, true))
    crew.sam.send(signing(crew.sam, ask(crew.tess, mill_lane)))
    wait(10s)
    since = checkpoint()
    set_peer("smtp", :down)
    crew.cora.send(signing(crew.cora, 1))
    wait(20s)
    match sequel {
      :withdrawn => crew.cora.send(Server.requests.withdraw(seen_by(crew.cora, 1), ""))
      :handed_over => crew.cora.send(handing(crew, 1, "theo"))
      :nothing => {}
    }

    if is_restarted {
      kill()
      start([])
    }

    wait(20s)
    set_peer("smtp", :ok)
    wait(2m)
    expect mail_to("tess", since) == match sequel {
      :withdrawn => [approved, "Job 1 has been withdrawn."]
      :handed_over => [approved, "Job 1 has been handed to Theo."]
      :nothing => [approved]
    }
  })
}
