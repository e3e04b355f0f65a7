// Back draws a street screen from its last reply, and a hidden tab keeps its own. By then the phone
// may have shown newer news on another screen.
import router
import tab
import ../../src/fieldwork { Fieldwork }

// Whether the server has answered since she came back. `sent` is the reply that's being drawn.
pub helper fresh_reply(number: Int, sent: Fieldwork) {
  var brought_back: Fieldwork? = if router.arrival is :back_forward { sent } else { none }
  var kept_while_hidden: Fieldwork? = none
  pub live has_ever_come = @brought_back != sent
  pub live has_come = @has_ever_come and @kept_while_hidden != sent

  task doubt_while_hidden {
    run while not tab.visible
    restart on sent

    @kept_while_hidden = sent
  }

  // `sent` may be fresh already, since a screen starts over when the reply to Back arrives. Asking
  // saves waiting for it to change, as it does every few seconds while there's a signal.
  task ask_again {
    run while tab.visible and not @has_come

    answer = await Server.fieldwork.for_job(number) catch _ { return }
    if sent == Fieldwork { ..answer, as_of: sent.as_of } {
      @brought_back = none
      @kept_while_hidden = none
    }
  }
}
