// The toasts that offer to undo a tick.
import calls { Seen }
import widgets/toasts
import ../../src/cards { Version }
import ../../src/work

data Offer { message: Text, finished: Version }

var offers: List<Offer> = []

pub fn offer(message: Text, finished: Version) { @offers.push(Offer { message, finished }) }

// The layout draws this, so that an offer outlasts its row and its screen.
pub view Offers() {
  for open in @offers key "{open.finished.id} {open.finished.revision}" { <Toast shown={open}/> }
}

view Toast(shown: Offer) {
  // If an action waited here, the page would take it for a save that's still under way, and warn
  // whoever left.
  task await_answer {
    if await toasts.show_with_button(shown.message, "Undo", kind: :success) {
      reopen(shown.finished)
    }

    @offers.retain(it => it != shown)
  }
}

action reopen(finished: Version) {
  overlap if running

  // allow(unchecked-edit): no refresh can change this, since it's the reply to their own tick.
  await Server.work.reopen(Seen.of(finished))
}
