// The family that the scenes share. Erin is the executor of Rose's estate. Unless a scene asks for
// others, its heirs are Ann and Bo. They have a piano, a clock and a quilt to divide, and the will
// leaves a ring to a cousin.
import calls { Edit, ExportCall, Seen }
import email { Email }
import test_tabs { BrowserTab }
import server/scenarios { Checkpoint, TestClient, anonymous, last_as_reply, wait }
import ./account { joined }
import ./agreements
import ./belongings { Belonging, Bequest, Description }
import ./closing
import ./estates
import ./handover
import ./heirs
import ./offers { Proposal, Terms }
import ./shares
import ./stages
import ./wishes { Wish }

// `ids` has the ids of the heirs and belongings that `preparing` listed, by name. Cy has an account
// only if he's among them, and otherwise his client is signed out.
pub data Family {
  estate_id: Text,
  erin: TestClient,
  ann: TestClient,
  bo: TestClient,
  cy: TestClient,
  ids: Map<Text, Text> = Map(),
}

// Erin starts an estate, which has no heirs or belongings yet.
pub fn Family.new(
  estate_name: Str,
  erin: TestClient,
  ann: TestClient,
  bo: TestClient,
  cy: TestClient,
) -> Family {
  Family { estate_id: erin.send(Server.estates.start(estate_name)), erin, ann, bo, cy }
}

pub fn Family.another_estate(self, name: Str) -> Family { Family(name, @erin, @ann, @bo, @cy) }

// ## The family at each stage

// `heirs` and `items` are names with spaces between. If there's a ring, the will leaves it to
// `ring_to`. `executor` is whoever plays Erin's part, and may be Ann.
pub fn preparing(
  heirs: Str = "Ann Bo",
  items: Str = "Piano Clock Quilt Ring",
  ring_to: Str = "Cousin Di",
  executor: Str = "erin",
) -> Family {
  erin = joined(executor)
  ann = if executor == "ann" { copy erin } else { joined("ann") }
  cy = if heirs.contains("Cy") { joined("cy") } else { anonymous() }
  var family = Family("Rose's estate", erin, ann, joined("bo"), cy)
  for name in heirs.words() { family.add_heir(name) }
  for name in items.words() { family.add_item(name) }
  if items.contains("Ring") { family.leave_in_will("Ring", ring_to) }
  for heir in erin.send(Server.heirs.list(family.estate_id)) { family.ids[heir.name] = heir.id }
  for item in erin.send(Server.belongings.list(family.estate_id)) {
    family.ids[item.description.name] = item.id
  }

  family
}

pub fn wishing() -> Family {
  family = preparing()
  family.open_wishes()
  family
}

// Bo gets the piano, and Ann gets the clock and the quilt.
pub fn divided() -> Family {
  family = wishing()
  family.spend(family.ann, [60, 25, 15])
  family.spend(family.bo, [70, 20, 10])
  family.close()
  family
}

// The scenes about offers have three heirs, and the will leaves the ring to Ann. Everyone has saved
// a list.
pub fn undivided_trio(
  is_ann_executor: Bool = false,
  cys_points: List<Int> = [15, 15, 15, 15, 20, 20],
) -> Family {
  family = preparing(
    heirs: "Ann Bo Cy",
    items: "Piano Clock Quilt Vase Lamp Desk Ring",
    ring_to: "Ann",
    executor: if is_ann_executor { "ann" } else { "erin" },
  )

  family.open_wishes()
  family.spend(family.ann, [35, 30, 15, 20, 0, 0])
  family.spend(family.bo, [15, 20, 35, 30, 0, 0])
  family.spend(family.cy, cys_points)
  family
}

// Ann gets the piano and the clock, Bo the quilt and the vase, and Cy the lamp and the desk. The
// letters about the division have been sent by now.
pub fn divided_trio(is_ann_executor: Bool = false) -> Family {
  family = undivided_trio(is_ann_executor: is_ann_executor)
  family.close()
  wait(1m)
  family
}

// ## The lists

pub fn Family.add_heir(self, name: Str) {
  @erin.send(Server.heirs.add(@estate_id, name, address_of(name)))
}

pub fn Family.heir_id(self, name: Str) -> Text {
  listed = @erin.send(Server.heirs.list(@estate_id))
  listed.first_where(heir => heir.name == name)?.id else panic("no such heir")
}

pub fn Family.remove_heir(self, name: Str) {
  @erin.send(Server.heirs.remove(@estate_id, @heir_id(name)))
}

// Lists an heir again under the same name, at the address of someone else.
pub fn Family.replace_heir(self, name: Str, stand_in: Str) {
  @remove_heir(name)
  @erin.send(Server.heirs.add(@estate_id, name, address_of(stand_in)))
}

pub fn Family.add_item(self, name: Str) { @add_described(Description { name }) }

pub fn Family.add_described(self, description: Description) {
  @erin.send(Server.belongings.add(@estate_id, description))
}

pub fn Family.item(self, name: Str) -> Belonging {
  listed = @erin.send(Server.belongings.list(@estate_id))
  listed.first_where(item => item.description.name == name) else panic("no such item")
}

pub fn Family.remove_item(self, name: Str) {
  @erin.send(Server.belongings.remove(@estate_id, Seen.of(@item(name))))
}

pub fn Family.edit_item(self, name: Str, change: fn(edit Description)) {
  item = @item(name)
  var edited = copy item.description
  change(edit edited)
  _ = @erin.send(Server.belongings.update(@estate_id, item.id, Edit.of(item.description, edited)))
}

pub fn Family.rename_item(self, name: Str, new_name: Str) {
  @edit_item(name, item => { item.name = new_name })
}

pub fn Family.leave_in_will(self, name: Str, recipient: Str) {
  @edit_item(name, item => { item.bequest = Bequest { recipient } })
}

pub fn Family.take_off_bequest(self, name: Str) {
  @edit_item(name, item => { item.bequest = none })
}

// ## From the opening to the handover

// They're due in four days.
pub fn Family.open_wishes(self) {
  @erin.send(Server.stages.open(@estate_id, Clock.now() + 96h))
}

pub fn Family.pause(self) {
  round = @erin.send(Server.estates.overview(@estate_id)).round
  @erin.send(Server.stages.pause(@estate_id, Seen.of(round)))
}

// The call that an heir's screen would send now. The points are in the order of the belongings.
pub fn Family.saving(self, heir: TestClient, points: [Int]) -> ExportCall<List<Wish>> {
  list = heir.send(Server.wishes.mine(@estate_id))
  var wishes = copy list.wishes
  for at, given in points { wishes[at].points = given }
  Server.wishes.save(@estate_id, Seen.of(list.round), Edit.of(list.wishes, wishes))
}

pub fn Family.spend(self, heir: TestClient, points: [Int]) { _ = heir.send(@saving(heir, points)) }

pub fn Family.points_of(self, heir: TestClient) -> List<Int> {
  heir.send(Server.wishes.mine(@estate_id)).wishes.map(wish => Int(wish.points else 0))
}

pub fn Family.finished_names(self) -> List<Text> {
  @erin.send(Server.heirs.list(@estate_id))
    .filter(heir => heir.has_finished)
    .map(heir => copy heir.name)
}

// The call that the executor's screen would send now.
pub fn Family.closing(self) -> ExportCall<()> {
  Server.closing.close(@estate_id, Seen.of(@erin.send(Server.closing.readiness(@estate_id))))
}

pub fn Family.close(self) { @erin.send(@closing()) }

// The call that the executor's screen would send now.
pub fn Family.ticking(self, name: Str, is_done: Bool = true) -> ExportCall<()> {
  listed = @erin.send(Server.handover.checklist(@estate_id))
  entry = listed.first_where(it => it.item.description.name == name) else panic("no such item")
  Server.handover.set_done(entry.item.id, @estate_id, entry.holder_id, is_done)
}

pub fn Family.shares(self) -> List<Text> {
  @erin.send(Server.shares.outcome(@estate_id)).shares.map(share => {
    "{share.name}: {share.items.map(item => Text(item.description.name)).join(" ")}"
  })
}

// Opens one of the estate's screens, or else its overview.
pub fn Family.open(self, person: TestClient, screen: Str = "") -> BrowserTab {
  person.open_tab(
    if screen.is_empty() { "/estates/{@estate_id}" } else { "/estates/{@estate_id}/{screen}" }
  )
}

// ## Offers

pub fn Family.name_of(self, id: Str) -> Text {
  @ids.keys().first_where(name => @ids[name] == id) else panic("no such id")
}

pub fn Family.names_of(self, ids: [Text]) -> Text { ids.map(id => @name_of(id)).join(" ") }

// `to` is an heir's name or "anyone", and each side has belongings' names with spaces between.
pub fn Family.terms(self, to: Str, gives: Str, asks: Str = "") -> Terms {
  Terms {
    to: if to == "anyone" { :any_heir } else { :heir(@ids[to]) },
    gives: gives.words().list().map(name => copy @ids[name]),
    asks: asks.words().list().map(name => copy @ids[name]),
  }
}

pub fn Family.offering(self, to: Str, gives: Str, asks: Str = "") -> ExportCall<()> {
  Server.offers.make(@estate_id, @terms(to, gives, asks))
}

// Returns the offer as a screen would have it.
pub fn Family.offer(
  self,
  maker: TestClient,
  to: Str,
  gives: Str,
  asks: Str = "",
) -> Seen<Proposal> {
  maker.send(@offering(to, gives, asks))
  (terms, listed) = (@terms(to, gives, asks), maker.send(Server.offers.list(@estate_id)))
  Seen.of(listed.first_where(it => it.proposal.terms == terms)?.proposal else panic("it was made"))
}

pub fn Family.accept(self, heir: TestClient, offer: Seen<Proposal>) {
  heir.send(Server.agreements.accept(@estate_id, offer))
}

pub fn Family.decline(self, heir: TestClient, offer: Seen<Proposal>) {
  heir.send(Server.offers.decline(@estate_id, offer))
}

pub fn Family.withdraw(self, heir: TestClient, offer: Seen<Proposal>) {
  heir.send(Server.offers.withdraw(@estate_id, offer))
}

// Each is like "Ann to Bo: Clock for Quilt Vase (open)".
pub fn Family.offers_shown(self, person: TestClient) -> List<Text> {
  person.send(Server.offers.list(@estate_id)).map(listed => {
    Proposal { maker_id, number: _, terms } = listed.proposal
    to: Text = if terms.to is :heir(id) { @name_of(id) } else { "anyone" }
    asks: Text = if terms.asks.is_empty() { "" } else { " for {@names_of(terms.asks)}" }
    status = match listed.status {
      :open => "open"
      :lapsed => "lapsed"
      :answered(answer) => answer.name
    }

    "{@name_of(maker_id)} to {to}: {@names_of(terms.gives)}{asks} ({status})"
  })
}

// Each is like "Ann gave Bo Clock, and Bo gave Ann Quilt Vase".
pub fn Family.record_shown(self, person: TestClient) -> List<Text> {
  person.send(Server.agreements.record(@estate_id)).map(entry => {
    [entry.given, entry.returned]
      .filter(it => not it.item_ids.is_empty())
      .map(it => "{@name_of(it.from_id)} gave {@name_of(it.to_id)} {@names_of(it.item_ids)}")
      .join(", and ")
  })
}

// ## Mail, and odd names

pub fn address_of(name: Str) -> Email { Email.read("{name}@example.com") else panic("it's valid") }

pub fn letters_to(name: Str, since: Checkpoint) -> Int {
  since.outgoing_calls("MAIL {name}@example.com").size
}

pub fn last_letter_to(name: Str, since: Checkpoint) -> Text {
  Text(last_as_reply(since.outgoing_calls("MAIL {name}@example.com")).body)
}

// What can get into a name without showing as a letter.
pub table Oddity | text: Str {
  space          | " "
  no_break_space | "\u{a0}"
  tab            | "\t"
  line_feed      | "\n"
  carriage       | "\r"
  next_line      | "\u{85}"
  paragraph      | "\u{2029}"
  null           | "\u{0}"
  zero_width     | "\u{200b}"
  override       | "\u{202e}"
  isolate        | "\u{2067}"
}

pub type Oddities = List<Oddity> where it.size <= 4

// "Cy Lee", with these before, inside and after it.
pub fn odd_name(oddities: [Oddities; 3]) -> Text {
  texts = oddities.map(some_of => some_of.map(oddity => Text(oddity.text)).join(""))
  "{texts[0]}Cy {texts[1]}Lee{texts[2]}"
}
