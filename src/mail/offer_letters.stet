// The letters about an offer and its acceptance. They name no belongings, since families often
// share a mailbox. Offers have limits of their own, so these don't count as invitations.
import json { Json }
import server/backend { Tx }
import server/jobs
import ../access { Viewer }
import ../account
import ../state { Heir, State }
import ./delivery { Message }
import ./mail_settings

pub type News = offered | accepted

// `name` and `address` are the reader's. `other_name` is the heir who was named, or who accepted.
pub data OfferLetter {
  news: News,
  name: Text,
  address: Text,
  estate_id: Text,
  estate_name: Text,
  maker_name: Text,
  other_name: Text,
}

pub OfferLetter is Json { is_saved = true }

data OfferLetters {}

OfferLetters is jobs.Queue {
  name = "offer_letters"
  Value = OfferLetter
}

fn OfferLetter.new(viewer: Viewer, news: News, maker: Heir, other: Heir) -> OfferLetter {
  reader = if news is :offered { other } else { maker }
  OfferLetter {
    news,
    name: reader.name,
    address: reader.address,
    estate_id: viewer.estate_id,
    estate_name: viewer.estate.name,
    maker_name: maker.name,
    other_name: other.name,
  }
}

// Tells the named heir of an offer, or the maker and the executor of an acceptance.
pub fn tell(db: State, edit tx: Tx, viewer: Viewer, news: News, maker: Heir, other: Heir) {
  (letter, executor_id) = (OfferLetter(viewer, news, maker, other), viewer.estate.executor_id)
  OfferLetters {}.add(edit tx, executor_id, letter)

  // An executor who is one of the two heirs has been told already, or has just accepted it.
  address = viewer.executor_address(db)
  if news is :accepted and address != maker.address and address != other.address {
    name = account.name_of(db, executor_id)
    OfferLetters {}.add(edit tx, executor_id, OfferLetter { ..letter, name, address })
  }
}

pub fn send_queued() {
  site_url = mail_settings.site_url() catch _ { return }
  delivery.send_queued(OfferLetters {}, letter => letter.message(site_url), never_changes: true)
}

fn OfferLetter.message(self, site_url: Href) -> Message {
  (subject, news) = match @news {
    :offered => (
      "You've been made an offer",
      "{@maker_name} has made you an offer in {@estate_name}. You can see it here:",
    )
    :accepted => (
      "An offer has been accepted",
      "{@other_name} has accepted an offer from {@maker_name} in {@estate_name}. You can see who gave what here:",
    )
  }

  link: Href = "{site_url}/estates/{@estate_id}/offers"
  Message { name: @name, address: @address, subject, paragraphs: [news, "{link}"] }
}
