// Shows each offer of Undo as a toast, for as long as the offer stands.
import widgets/toasts
import ./offers { Offer }
import ./study

pub view UndoOffers() {
  for offer in offers.standing { <UndoOffer offer={offer}/> }
}

// When its offer ends this view goes, which stops the task and so takes the toast away.
view UndoOffer(offer: Offer) {
  task ask {
    if await toasts.show_with_button(notice(offer), "Undo") { study.undo(offer) }
    offers.end(offer)
  }
}

fn notice(offer: Offer) -> Text {
  match offer.undoes {
    :opening if offer.case is none => "This replaced your unsaved claims."
    :opening => "This cleared your shares."
    :removal(who) => "Removed {offer.earlier.dispute.name(who)}."
  }
}
