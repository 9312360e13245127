// Who may see and do what. Queries and mutations get their rows from these functions, and don't
// test the user themselves.
import calls
import server/backend { User }
import server/private_rows
import ../share/points { Wishes }
import ../share/stage { Stage }
import ./offer_ids { OfferId, Recipient }
import ./state {
  Agreement, Answer, Correction, Division, Estate, Heir, Item, Listing, Offer, OfferKey, State,
  UserName,
}

// Someone who has a part in an estate, as its executor, as an heir or as both. Only this module can
// make one, so nothing can read an estate without the test in `viewer`.
pub check Viewer {
  user_id: Text,
  pub readonly estate_id: Text,
  pub readonly estate: Estate,
  pub readonly is_executor: Bool,
  pub readonly heir_id: Text?,
}

// A stranger is told just what they'd be told if there were no such estate.
pub fn viewer(db: State, user: User, estate_id: Str) -> Viewer {
  claim if succeeds {
    result.user_id == user.id
      and result.estate_id == estate_id
      and db.estates.row(estate_id) == result.estate
      and result.is_executor == (result.estate.executor_id == user.id)
      and if result.heir_id is some(id) {
        is_heir(db, user, estate_id, id)
      } else {
        result.is_executor
      }
  }

  estate = db.estates.get(estate_id) else fail no_such_estate()
  is_executor = estate.executor_id == user.id
  heir_id = own_heir_id(db, user, estate_id)
  if not is_executor and heir_id is none { fail no_such_estate() }
  Viewer { user_id: user.id, estate_id, estate, is_executor, heir_id }
}

fn no_such_estate() -> calls.CallError {
  calls.not_found(
    "There's no such estate, or it isn't shared with the address that you signed in with."
  )
}

pub spec fn has_part(db: State, user: User, estate_id: Str) -> Bool {
  db.estates.row(estate_id) is some(estate)
    and (estate.executor_id == user.id
      or any heir_id: Text { is_heir(db, user, estate_id, heir_id) })
}

pub spec fn is_heir(db: State, user: User, estate_id: Str, heir_id: Str) -> Bool {
  db.heirs.row((estate_id, heir_id)) is some(heir) and db.addresses.row(user.id) == heir.address
}

fn own_heir_id(db: State, user: User, estate_id: Str) -> Text? {
  claim if result is some(id) { is_heir(db, user, estate_id, id) }

  address = try db.addresses.get(user.id)
  for key in db.heirs.all_with_key(it => it.address, address).keys() {
    if key.0 == estate_id and db.heirs.get(key)?.address == address { return key.1 }
  }

  none
}

// Every estate that the user has a part in, newest first.
pub fn estate_ids(db: State, user: User) -> List<Text> {
  var ids = Set.of(db.estates.all_with_key(it => it.executor, user.id).keys())
  if db.addresses.get(user.id) is some(address) {
    for key in db.heirs.all_with_key(it => it.address, address).keys() { _ = ids.add(key.0) }
  }

  ids.keys().sorted().reversed()
}

// ## What they may do

pub type Action =
  | describe    // Change the estate's name or note.
  | prepare     // Change the lists, open wishes or delete the estate.
  | run_wishes  // Postpone, pause or close them.
  | wish        // Spread points.
  | hand_over   // Tick off the checklist.
  | offer       // Make or answer an offer.

const only_heirs_wish = "Only an heir has points to spread."

// Returns why the viewer may not do this, or none if they may.
fn Viewer.refusal(self, action: Action) -> Str? {
  if action is :wish and @heir_id is none { return only_heirs_wish }
  if action is :offer and @heir_id is none { return "Only an heir can make or answer an offer." }
  if action is not (:wish | :offer) and not @is_executor { return "Only the executor can do that." }
  stage_refusal(action, @estate.stage)
}

// The first row that matches wins.
table stage_refusal(action: Action, stage: Stage) -> Str? {
  :describe            | _           => none
  :hand_over or :offer | :divided(_) => none
  :hand_over           | _           => "Nothing is handed over before the division."
  :offer               | _           => "Offers can be made only after the division."
  _                    | :divided(_) => "The estate has been divided, and that's final."
  :prepare             | :preparing  => none
  :prepare             | :wishing(_) => "Wishes are open, so the lists are locked. Pause them first."
  :run_wishes or :wish | :preparing  => "Wishes aren't open just now."
  :run_wishes or :wish | :wishing(_) => none
}

// The page asks for this, so that it offers just what the server would allow.
pub fn Viewer.allowed(self) -> List<Action> {
  Action.all.filter(action => @refusal(action) is none)
}

pub fn permit(db: State, user: User, estate_id: Str, action: Action) -> Viewer {
  asker = viewer(db, user, estate_id)
  if asker.refusal(action) is some(reason) { fail calls.forbidden(reason) }
  asker
}

// Returns why the viewer may not give this answer to an offer that they know of.
fn Viewer.answer_refusal(self, id: OfferId, answer: Answer) -> Str? {
  is_maker = @heir_id == id.maker_id
  is_invited = @is_named(id.to) or (id.to is :any_heir and @heir_id is not none)
  match answer {
    :withdrawn if not is_maker => "Only its maker can withdraw an offer."
    :declined if id.to is :any_heir => "An offer to any heir can't be declined."
    :accepted | :declined if is_maker or not is_invited => "That offer isn't yours to answer."
    else => none
  }
}

fn Viewer.is_named(self, to: Recipient) -> Bool { to is :heir(id) and @heir_id == id }

pub fn Viewer.answers_to(self, id: OfferId) -> List<Answer> {
  Answer.all.filter(answer => @answer_refusal(id, answer) is none)
}

// An offer between two other heirs is refused just as if there were no such offer.
pub fn Viewer.offer_to_answer(self, db: State, key: OfferKey, answer: Answer) -> Offer {
  id = OfferId(key)
  known = if id.estate_id == @estate_id and @knows_of(id) { db.offers.get(key) } else { none }
  offer = known else fail calls.not_found("There's no such offer.")
  if @answer_refusal(id, answer) is some(reason) { fail calls.forbidden(reason) }
  offer
}

// ## What they may see

// By id, in the order that they were added.
pub fn Viewer.items(self, db: State) -> List<(Text, Item)> { db.items_of(@estate_id) }

pub fn Viewer.items_to_divide(self, db: State) -> List<Text> { db.items_to_divide(@estate_id) }

pub fn Viewer.item(self, db: State, item_id: Str) -> Item {
  db.items.get((@estate_id, item_id)) else fail calls.not_found("That's no longer on the list.")
}

// By id, in the order that they were added. See `address_of` before showing an address.
pub fn Viewer.heirs(self, db: State) -> List<(Text, Heir)> { db.heirs_of(@estate_id) }

pub fn Viewer.heir(self, db: State, heir_id: Str) -> Heir {
  db.heirs.get((@estate_id, heir_id)) else fail calls.not_found("There's no such heir.")
}

pub fn Viewer.address_of(self, heir: Heir) -> Text? {
  if @is_executor { heir.address } else { none }
}

// The heir, if they were listed when wishes last opened. A listed heir has a correction only if
// this pause has added them.
pub fn Viewer.invited_heir(self, db: State, heir_id: Str) -> Heir? {
  if @estate.round == 0 or db.heir_corrections.has((@estate_id, @estate.round, heir_id)) {
    return none
  }

  db.heirs.get((@estate_id, heir_id))
}

// Anyone can give themselves any name, so heirs are also shown who the executor has confirmed that
// they are.
pub fn Viewer.executor_address(self, db: State) -> Text {
  db.addresses.get(@estate.executor_id) else ""
}

pub fn Viewer.has_finished(self, db: State, heir_id: Str) -> Bool {
  db.has_finished(@estate_id, heir_id)
}

// Only the executor is told, and only while wishes are open or paused.
pub fn Viewer.is_unopened_by(self, db: State, heir_id: Str) -> Bool {
  is_under_way = @estate.round > 0 and @estate.stage is not :divided(_)
  @is_executor and is_under_way and not db.has_opened((@estate_id, heir_id))
}

pub fn Viewer.is_first_visit(self, db: State) -> Bool {
  @heir_id is some(id) and not db.has_opened((@estate_id, id))
}

// When each pause ended, by the round that was paused, oldest first.
pub fn Viewer.reopenings(self, db: State) -> List<(Int, Moment)> {
  claim every round: Int {
    if db.reopenings.row((@estate_id, round)) is some(at) { result.has((round, at)) }
  }

  db.reopenings.all().under(@estate_id).to_list().map(((key, at)) => (key.1, at))
}

// These two are by id, for the pause of one round.
pub fn Viewer.heir_corrections(self, db: State, round: Int) -> List<(Text, Correction<UserName>)> {
  claim every id: Text {
    db.heir_corrections.row((@estate_id, round, id)) is none or any row in result { row.0 == id }
  }

  db.heir_corrections.all().under((@estate_id, round)).to_list().map(((key, it)) => (key.2, it))
}

pub fn Viewer.item_corrections(self, db: State, round: Int) -> List<(Text, Correction<Listing>)> {
  claim every id: Text {
    db.item_corrections.row((@estate_id, round, id)) is none or any row in result { row.0 == id }
  }

  db.item_corrections.all().under((@estate_id, round)).to_list().map(((key, it)) => (key.2, it))
}

pub fn Viewer.division(self, db: State) -> Division {
  db.divisions.get(@estate_id) else fail calls.not_found("This estate hasn't been divided yet.")
}

pub fn Viewer.handed_over_at(self, db: State, item_id: Str) -> Moment? {
  db.handovers.get((@estate_id, item_id))
}

// Being the executor makes no difference here.
fn Viewer.knows_of(self, id: OfferId) -> Bool {
  id.to is :any_heir or @heir_id == id.maker_id or @is_named(id.to)
}

// These three never pass over an offer between two other heirs, which would take time that shows.
pub fn Viewer.own_offers(self, db: State) -> List<(OfferId, Offer)> {
  own_id = @heir_id else return []
  recipients = @heirs(db).map(((id, _)) => Recipient.heir(id)) + [Recipient.any_heir]
  @offers_between(db, recipients.map(to => (own_id, to.in_key())))
}

pub fn Viewer.offers_received(self, db: State) -> List<(OfferId, Offer)> {
  own_id = @heir_id else return []
  @offers_between(db, @heirs(db).map(((maker_id, _)) => (maker_id, own_id)))
}

pub fn Viewer.others_offers_to_any(self, db: State) -> List<(OfferId, Offer)> {
  others = @heirs(db).filter(((id, _)) => @heir_id != id)
  @offers_between(db, others.map(((maker_id, _)) => (maker_id, Recipient.any_heir.in_key())))
}

// There can be thousands, so this moves them and doesn't copy them.
fn Viewer.offers_between(self, db: State, pairs: [(Text, Text)]) -> List<(OfferId, Offer)> {
  var found = List<(OfferId, Offer)>()
  for (key, offer) in take db.offers_between(@estate_id, pairs) {
    found.push((OfferId(key), offer))
  }

  found
}

// By number, oldest first.
pub fn Viewer.agreements(self, db: State) -> List<(Int, Agreement)> {
  db.agreements.all().under(@estate_id).to_list().map(((key, it)) => (key.1, it))
}

pub fn Viewer.has_agreements(self, db: State) -> Bool { db.agreements.count_under(@estate_id) > 0 }

pub fn Viewer.holder_of(self, db: State, item_id: Text) -> Text? {
  db.holder_of(@estate_id, item_id)
}

pub fn Viewer.as_heir(self) -> Text { @heir_id else fail calls.forbidden(only_heirs_wish) }

// This is the only way that a query can see any points, and it reads only the viewer's own.
pub fn own_wishes(db: State, asker: Viewer) -> Wishes {
  claim before private_rows.read_as(owner) { owner == asker.user_id }

  heir_id = asker.heir_id else return Map()
  stored = db.wish_lists.get((asker.estate_id, heir_id)) else return Map()
  stored.read(private_rows.read_as(asker.user_id))?.points else Map()
}
