// Keeps a street screen from giving a step out of an old reply (rule 5 in NOTES.md). Back draws the
// screen from its last reply, and a hidden tab keeps its own. By then the phone may have shown
// newer news on another screen.
//
// The server stamps each reply with its time, in `as_of`. So a later reply never has an old one's
// stamp, even if the job hasn't changed, and the stamp is all that has to be remembered.
import router
import tab
import ../../src/fieldwork { Fieldwork }

// `sent` is the reply that's being drawn.
pub helper fresh_reply(number: Int, sent: Fieldwork) {
  // The stamps of the replies that can't be trusted.
  var brought_back: Moment? = if router.arrival is :back_forward { sent.as_of } else { none }
  var kept_while_hidden: Moment? = none

  // Whether the server has answered since this screen opened. Hiding the tab doesn't undo this, so
  // it says whether she has a place in her step to keep.
  pub live was_ever_fresh = @brought_back != sent.as_of

  // Whether it has also answered since the tab was last hidden. Only then may a step be shown.
  pub live is_fresh = @was_ever_fresh and @kept_while_hidden != sent.as_of

  task distrust_while_hidden {
    run while not tab.visible
    restart on sent

    @kept_while_hidden = sent.as_of
  }

  // `sent` may be fresh already, since a screen starts over when the reply to Back arrives. Asking
  // saves waiting for the next reply, which comes every few seconds while there's a signal.
  task ask_again {
    run while tab.visible and not @is_fresh

    answer = await Server.fieldwork.for_job(number) catch _ { return }
    if say_the_same(sent, answer) {
      @brought_back = none
      @kept_while_hidden = none
    }
  }
}

fn say_the_same(one: Fieldwork, other: Fieldwork) -> Bool {
  one == Fieldwork { ..other, as_of: one.as_of }
}
