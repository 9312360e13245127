// What tells one offer from another, and how that's saved as a key.
import ./state { OfferKey, any_heir }

pub type Recipient = any_heir | heir(id: Text)

// `number` is how many offers the maker made to that recipient before this one. Any wider count
// would give away the offers that are private.
pub data OfferId { estate_id: Text, maker_id: Text, to: Recipient, number: Int }

pub fn OfferId.new(take key: OfferKey) -> OfferId {
  (estate_id, maker_id, to_id, number) = take key
  OfferId {
    estate_id,
    maker_id,
    to: if to_id == any_heir { :any_heir } else { :heir(to_id) },
    number,
  }
}

pub fn OfferId.key(self) -> OfferKey { (@estate_id, @maker_id, @to.in_key(), @number) }

pub fn Recipient.in_key(self) -> Text {
  if self is :heir(id) { id } else { any_heir }
}
