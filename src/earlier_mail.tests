import tasks
import server/scenarios { checkpoint, kill, set_peer, start, wait }
import ./account { signed_in }
import ./crew { ask, Crew, mail_to, mill_lane, seen_by }
import ./main { scene_settings }
import ./people { id_of }
import ./requests
import ./state { store_options }

with scenarios

// Fills the queues as an earlier release would have.
fn leave_mail_for(person_id: Text) {
  sent_back = Notice { person_id, number: 1, topic: :sent_back }
  handed = HandoverNotice { person_id, number: 1, to: "Tess" }
  with saved_state.Store = database.open(store_options) {
    for turn in 0..3 {
      _ = tasks.sleep(1ms)
      database.change(rules.no_caller(), (_, tx) => match turn {
        0 => Notices {}.add(edit tx, person_id, sent_back)
        1 => HandoverNotices {}.add(edit tx, person_id, handed)
        else => Notices {}.add(edit tx, person_id, Notice { ..sent_back, topic: :approved })
      })
    }
  }
}

fn upgraded_main() -> u8 {
  person_id = Env.get("LEFT_FOR") else ""
  if person_id != "" {
    leave_mail_for(copy Str(person_id)) catch error { panic("{error}") }
  }

  main.main()
}

test "mail that an earlier release had queued goes out once, in order, before newer news" {
  scenarios.run(upgraded_main, settings: scene_settings(), () => {
    crew = Crew()
    _ = ask(crew.tess, mill_lane)
    (tess_id, since) = (id_of(signed_in("admin"), "tess"), checkpoint())
    set_peer("smtp", :down)
    for left_for in [tess_id, ""] {
      kill()
      start(["LEFT_FOR={left_for}"])
      wait(20s)
    }

    crew.cora.send(Server.requests.withdraw(seen_by(crew.cora, 1), ""))
    set_peer("smtp", :ok)
    wait(2m)
    expect mail_to("tess", since) == [
      "Job 1 has been sent back.",
      "Job 1 has been handed to Tess.",
      "Job 1 is approved.",
      "Job 1 has been withdrawn.",
    ]
  })
}
