// The letters about an offer and its acceptance. They name no belongings, since families often
// share a mailbox. Offers have limits of their own, so these don't count as invitations.
import json { Json }
import server/backend { Tx }
import server/jobs
import ./access { Viewer }
import ./account
import ./letters { Message }
import ./mail_settings
import ./state { State, database }

pub type News = offered | accepted

// `name` and `address` are the reader's. `other_name` is the heir who was named, or who accepted.
pub data OfferLetter {
  news: News,
  name: Text,
  address: Text,
  estate_id: Text,
  estate_name: Text,
  maker_name: Text,
  other_name: Text,
}

pub OfferLetter is Json { is_saved = true }

data OfferLetters {}

OfferLetters is jobs.Queue {
  name = "offer_letters"
  Value = OfferLetter
}

pub fn tell(db: State, edit tx: Tx, viewer: Viewer, news: News, maker_id: Str, other_id: Str) {
  for letter in compose(db, viewer, news, maker_id, other_id) {
    OfferLetters {}.add(edit tx, viewer.estate.executor_id, letter)
  }
}

pub fn compose(
  db: State,
  viewer: Viewer,
  news: News,
  maker_id: Str,
  other_id: Str,
) -> List<OfferLetter> {
  (maker, other) = (viewer.heir(db, maker_id), viewer.heir(db, other_id))
  to_other = OfferLetter {
    news,
    name: other.name,
    address: other.address,
    estate_id: viewer.estate_id,
    estate_name: viewer.estate.name,
    maker_name: maker.name,
    other_name: other.name,
  }

  if news is :offered { return [to_other] }
  to_maker = OfferLetter { ..to_other, name: maker.name, address: maker.address }

  // An executor who is one of the two heirs has been told already, or has just accepted it.
  address = viewer.executor_address(db)
  if address == maker.address or address == other.address { return [to_maker] }
  [
    to_maker,
    OfferLetter { ..to_other, name: account.name_of(db, viewer.estate.executor_id), address },
  ]
}

// Sends them until the server stops. With no mail settings they wait, and account_mail logs why.
pub fn send_queued() {
  (mailer, site_url) = (mail_settings.mailer(), mail_settings.site_url()) catch _ { return }
  OfferLetters {}.run_calls(database, :one_peer, job => {
    letters.deliver(mailer, job.value.message(site_url), key: job.idempotency_key)
  })
}

fn OfferLetter.message(self, site_url: Href) -> Message {
  (subject, news) = match @news {
    :offered => (
      "You've been made an offer",
      "{@maker_name} has made you an offer in {@estate_name}. You can see it here:",
    )
    :accepted => (
      "An offer has been accepted",
      "{@other_name} has accepted an offer from {@maker_name} in {@estate_name}. You can see who gave what here:",
    )
  }

  link: Href = "{site_url}/estates/{@estate_id}/offers"
  Message { name: @name, address: @address, subject, paragraphs: [news, "{link}"] }
}
