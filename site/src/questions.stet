// Questions whose answer may lead to a change. Each waits in a task, since leaving the page while
// an action or a handler is waiting makes the next one warn that a change may have been lost.
import calls { Seen }
import widgets/dialog
import widgets/toasts
import ../../src/marks { Receipt }

// Asks whenever `is_asking` is set, and clears that once it has an answer.
pub view Confirmation(
  edit is_asking: Bool,
  question: Str,
  detail: Str,
  accept: Str,
  is_destructive: Bool = true,
  on.accept,
) {
  task ask {
    run while @is_asking

    if await dialog.confirm(question, detail, accept: accept, is_destructive: is_destructive) {
      on.accept()
    }

    @is_asking = false
  }
}

data Offer { key id: Int, news: Text, receipt: Receipt }

var offers: List<Offer> = []
var offers_made = 0

pub action offer_undo(news: Text, receipt: Receipt) {
  @offers_made += 1
  @offers.push(Offer { id: @offers_made, news, receipt })
}

// This goes in the layout, since an offer outlasts the row and the screen that led to it.
pub view UndoOffers() {
  for offer in @offers { <UndoOffer offer={offer}/> }
}

view UndoOffer(offer: Offer) {
  task ask {
    if await toasts.show_with_button(offer.news, "Undo", kind: :success) { undo(offer.receipt) }
    @offers.retain(it => it.id != offer.id)
  }
}

action undo(receipt: Receipt) {
  overlap if running

  // allow(unchecked-edit): this is the receipt for their own press, which no refresh changes
  await Server.marks.take_back(Seen.of(receipt))
}
