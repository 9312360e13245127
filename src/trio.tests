// The family that the scenes about offers share. Erin is the executor, and the will leaves a ring
// to Ann. The division gives Ann the piano and the clock, Bo the quilt and the vase, and Cy the
// lamp and the desk.
import calls { ExportCall, Seen }
import server/scenarios { TestClient, wait }
import ./family { Family, preparing }
import ./offers { Proposal, Recipient, Terms }
import ./heirs
import ./belongings
import ./agreements

// `ids` has the heirs' and the belongings', by name.
pub data Trio {
  family: Family,
  estate_id: Text,
  erin: TestClient,
  ann: TestClient,
  bo: TestClient,
  cy: TestClient,
  ids: Map<Text, Text>,
}

// Everyone has finished their list.
pub fn undivided(
  is_ann_executor: Bool = false,
  cys_points: List<Int> = [15, 15, 15, 15, 20, 20],
) -> Trio {
  family = preparing(
    heirs: "Ann Bo Cy",
    items: "Piano Clock Quilt Vase Lamp Desk Ring",
    ring_to: "Ann",
    executor: if is_ann_executor { "ann" } else { "erin" },
  )

  family.open_wishes()
  family.spend(family.ann, [35, 30, 15, 20, 0, 0])
  family.spend(family.bo, [15, 20, 35, 30, 0, 0])
  family.spend(family.cy, cys_points)
  Trio(family)
}

pub fn Trio.new(family: Family) -> Trio {
  Family { estate_id, erin, ann, bo, cy } = family
  var ids = Map.of(erin.send(Server.heirs.list(estate_id)), heir => (copy heir.name, copy heir.id))
  for item in erin.send(Server.belongings.list(estate_id)) { ids[item.description.name] = item.id }
  Trio { family, estate_id, erin, ann, bo, cy, ids }
}

// The letters about the division have been sent by now.
pub fn divided_trio(is_ann_executor: Bool = false) -> Trio {
  trio = undivided(is_ann_executor: is_ann_executor)
  trio.family.close()
  wait(1m)
  trio
}

pub fn Trio.name_of(self, id: Str) -> Text {
  @ids.keys().first_where(name => @ids[name] == id) else panic("no such id")
}

pub fn Trio.names_of(self, ids: [Text]) -> Text { ids.map(id => @name_of(id)).join(" ") }

// `to` is an heir's name or "anyone", and each side has belongings' names with spaces between.
pub fn Trio.terms(self, to: Str, gives: Str, asks: Str = "") -> Terms {
  Terms {
    to: if to == "anyone" { :any_heir } else { :heir(@ids[to]) },
    gives: gives.words().list().map(name => copy @ids[name]),
    asks: asks.words().list().map(name => copy @ids[name]),
  }
}

pub fn Trio.offering(self, to: Str, gives: Str, asks: Str = "") -> ExportCall<()> {
  Server.offers.make(@estate_id, @terms(to, gives, asks))
}

// Returns the offer as a screen would have it.
pub fn Trio.offer(self, maker: TestClient, to: Str, gives: Str, asks: Str = "") -> Seen<Proposal> {
  maker.send(@offering(to, gives, asks))
  (terms, listed) = (@terms(to, gives, asks), maker.send(Server.offers.list(@estate_id)))
  Seen.of(listed.first_where(it => it.proposal.terms == terms)?.proposal else panic("it was made"))
}

pub fn Trio.accept(self, heir: TestClient, offer: Seen<Proposal>) {
  heir.send(Server.agreements.accept(@estate_id, offer))
}

pub fn Trio.decline(self, heir: TestClient, offer: Seen<Proposal>) {
  heir.send(Server.offers.decline(@estate_id, offer))
}

pub fn Trio.withdraw(self, heir: TestClient, offer: Seen<Proposal>) {
  heir.send(Server.offers.withdraw(@estate_id, offer))
}

// Each is like "Ann to Bo: Clock for Quilt Vase (open)".
pub fn Trio.offers_shown(self, person: TestClient) -> List<Text> {
  person.send(Server.offers.list(@estate_id)).map(listed => {
    Proposal { maker_id, number: _, terms } = listed.proposal
    to: Text = if terms.to is :heir(id) { @name_of(id) } else { "anyone" }
    asks: Text = if terms.asks.is_empty() { "" } else { " for {@names_of(terms.asks)}" }
    status = match listed.status {
      :open => "open"
      :lapsed => "lapsed"
      :answered(answer) => answer.name
    }

    "{@name_of(maker_id)} to {to}: {@names_of(terms.gives)}{asks} ({status})"
  })
}

// Each is like "Ann gave Bo Clock, and Bo gave Ann Quilt Vase".
pub fn Trio.record_shown(self, person: TestClient) -> List<Text> {
  person.send(Server.agreements.record(@estate_id)).map(entry => {
    [entry.given, entry.returned]
      .filter(it => not it.item_ids.is_empty())
      .map(it => "{@name_of(it.from_id)} gave {@name_of(it.to_id)} {@names_of(it.item_ids)}")
      .join(", and ")
  })
}
