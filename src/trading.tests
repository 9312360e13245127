// Takes a divided estate through generated offers, answers and ticks, beside a plain model of
// NOTES.md. The model marks each offer as it lapses, and replays its record to find a holder.
import calls { Seen }
import server/scenarios { TestClient, checkpoint, kill, start, wait }
import ./family { Family, divided_trio, letters_to }
import ./main { play }
import ./offers { Proposal }
import ./state { Answer }
import ./agreements
import ./handover
import ./shares

with scenarios

type Person = ann | bo | cy | erin

table Thing | label: Str | dealt_to: Person? {
  piano     | "Piano"    | :ann
  clock     | "Clock"    | :ann
  quilt     | "Quilt"    | :bo
  vase      | "Vase"     | :bo
  lamp      | "Lamp"     | :cy
  desk      | "Desk"     | :cy
  ring      | "Ring"     | none
}

type Heir = Person where it != :erin
type Things = List<Thing> where it.size <= 2
type Place = Int where 0 <= it <= 5

// `to` is none for any heir. Few wild steps succeed, so the others pick from what would.
type Step =
  | wild_offer(maker: Person, to: Heir?, gives: Things, asks: Things)
  | offer(maker: Heir, to: Heir?, gives: [Bool; 3], asks: [Bool; 3])
  | wild_answer(who: Person, offer: Place, answer: Answer)
  | answer(offer: Place, answer: Answer)
  | accept_open(offer: Place, who: Heir)
  | tick(thing: Thing, is_done: Bool, is_stale: Bool)
  | restart

// Fewer than the daily limit on offers, which offers.tests covers.
type Steps = List<Step> where it.size <= 20

data ModelOffer {
  maker: Person,
  to: Person?,
  gives: List<Thing>,
  asks: List<Thing>,
  status: Text,
  seen: Seen<Proposal>,
}

data Deal { maker: Person, taker: Person, gives: List<Thing>, asks: List<Thing> }

data Model {
  executor: Person,
  offers: List<ModelOffer> = [],
  record: List<Deal> = [],
  ticked: Set<Thing> = Set(),
  mailed: List<Person> = [],
}

table name_of(person: Person?) -> Str {
  some(:ann)  => "Ann"
  some(:bo)   => "Bo"
  some(:cy)   => "Cy"
  some(:erin) => "Erin"
  none        => "anyone"
}

fn labels(things: [Thing]) -> Text { things.map(thing => Text(thing.label)).join(" ") }

fn Family.client(self, person: Person) -> TestClient { copy [@ann, @bo, @cy, @erin][Int(person)] }

fn Model.holder(self, thing: Thing) -> Person? {
  var holder = thing.dealt_to
  for deal in @record {
    if deal.gives.has(thing) { holder = deal.taker }
    if deal.asks.has(thing) { holder = deal.maker }
  }

  holder
}

fn Model.free(self, person: Person?) -> List<Thing> {
  Thing.all.filter(
    thing => person is not none and @holder(thing) == person and not @ticked.has(thing)
  )
}

fn Model.lapse(edit self, thing: Thing) {
  for edit offer in @offers {
    if offer.status == "open" and (offer.gives.has(thing) or offer.asks.has(thing)) {
      offer.status = "lapsed"
    }
  }
}

fn make(
  trio: Family,
  edit model: Model,
  maker: Person,
  to: Person?,
  gives: List<Thing>,
  asks: List<Thing>,
) {
  is_on_offer = model.offers.any(it => it.to is none and it.status == "open" and it.gives == gives)
  is_allowed = maker != :erin
    and to != maker
    and (if to is none { gives.size == 1 and not is_on_offer } else { gives.size + asks.size > 0 })
    and gives.all(thing => model.free(maker).has(thing) and gives.count(it => it == thing) == 1)
    and asks.all(thing => model.free(to).has(thing) and asks.count(it => it == thing) == 1)
  seen = trio.offer(trio.client(maker), name_of(to), labels(gives), labels(asks)) catch e {
    expect not is_allowed and e.kind is :invalid | :forbidden
    return
  }

  expect is_allowed
  model.offers.push(ModelOffer { maker, to, gives, asks, status: "open", seen })
  if to is some(heir) { model.mailed.push(heir) }
}

fn give_answer(trio: Family, edit model: Model, who: Person, at: Int, answer: Answer) {
  offer = copy model.offers[at]
  (call, is_theirs) = match answer {
    :accepted => (
      Server.agreements.accept(trio.estate_id, offer.seen),
      offer.to == who or (offer.to is none and who != offer.maker and who != :erin),
    )
    :declined => (Server.offers.decline(trio.estate_id, offer.seen), offer.to == who)
    :withdrawn => (Server.offers.withdraw(trio.estate_id, offer.seen), offer.maker == who)
  }

  status = trio.client(who).post_call(call).status()
  expect status < 500 and (status == 200) == (is_theirs and offer.status == "open")
  if status != 200 { return }
  model.offers[at].status = answer.name
  if answer is not :accepted { return }
  model.record.push(Deal { maker: offer.maker, taker: who, gives: offer.gives, asks: offer.asks })
  for thing in offer.gives + offer.asks { model.lapse(thing) }
  model.mailed.extend(
    Person.all.filter(it => it != who and (it == offer.maker or it == model.executor))
  )
}

fn tick(trio: Family, edit model: Model, thing: Thing, is_done: Bool, shown: Person?) {
  holder_id = shown.map(heir => copy trio.ids[name_of(heir)])
  ticking = Server.handover.set_done(trio.ids[thing.label], trio.estate_id, holder_id, is_done)
  if shown != model.holder(thing) {
    expect trio.erin.send(ticking) fails e
      and e.message.starts_with("{name_of(model.holder(thing))} holds")
    return
  }

  trio.erin.send(ticking)
  if not is_done {
    _ = model.ticked.swap_remove(thing)
    return
  }

  _ = model.ticked.add(thing)
  model.lapse(thing)
}

fn picked(things: [Thing], are_picked: [Bool; 3]) -> List<Thing> {
  things.filter(thing => are_picked[Int(thing) % 3])
}

fn take_step(trio: Family, edit model: Model, step: Step) {
  count = model.offers.size
  match step {
    :wild_offer(maker, to, gives, asks) => make(trio, edit model, maker, to, gives, asks)
    :offer(maker, heir, gives, asks) => {
      to: Person? = if heir == maker { Person.all[(Int(maker) + 1) % 3] } else { heir }
      var given = picked(model.free(maker), gives)
      if to is none { given.truncate(1) }
      make(trio, edit model, maker, to, given, picked(model.free(to), asks))
    }
    :wild_answer(who, at, answer) => if count > 0 {
      give_answer(trio, edit model, who, at % count, answer)
    }
    :answer(at, answer) => if count > 0 {
      ModelOffer { maker, to, .. } = copy model.offers[at % count]
      give_answer(
        trio,
        edit model,
        if answer is :withdrawn { maker } else { to else :bo },
        at % count,
        answer,
      )
    }
    :accept_open(place, who) => {
      open = List.filled_by(count, at => at).filter(at => model.offers[at].status == "open")
      if open.is_empty() { return }
      at = open[place % open.size]
      give_answer(trio, edit model, copy model.offers[at].to else who, at, :accepted)
    }
    :tick(thing, is_done, is_stale) => tick(
      trio,
      edit model,
      thing,
      is_done,
      if is_stale { thing.dealt_to } else { model.holder(thing) },
    )
    :restart => {
      kill()
      start([])
    }
  }
}

fn expect_shown(trio: Family, model: Model, person: Person) {
  client = trio.client(person)
  known = model.offers.reversed().filter(it => {
    it.status != "accepted"
      and (it.maker == person or it.to == person or (it.to is none and it.status == "open"))
  })

  expect trio.offers_shown(client) == known.map(it => {
    asks: Text = if it.asks.is_empty() { "" } else { " for {labels(it.asks)}" }
    "{name_of(it.maker)} to {name_of(it.to)}: {labels(it.gives)}{asks} ({it.status})"
  })

  expect client.send(Server.offers.awaiting(trio.estate_id))
    == known.count(it => it.to == person and it.status == "open")
  expect trio.record_shown(client) == model.record.reversed().map(deal => {
    (maker, taker) = (name_of(deal.maker), name_of(deal.taker))
    var parts = List<Text>()
    if not deal.gives.is_empty() { parts.push("{maker} gave {taker} {labels(deal.gives)}") }
    if not deal.asks.is_empty() { parts.push("{taker} gave {maker} {labels(deal.asks)}") }
    parts.join(", and ")
  })

  for at, entry in client.send(Server.handover.checklist(trio.estate_id)) {
    (thing, holder) = (Thing.all[at], model.holder(Thing.all[at]))
    expect entry.recipient == name_of(holder else :ann)
      and (entry.basis is :agreement) == (holder != thing.dealt_to)
    expect (entry.handed_over_at is not none) == model.ticked.has(thing)
  }

  outcome = client.send(Server.shares.outcome(trio.estate_id))
  expect (outcome.holdings is none) == model.record.is_empty()
  for at, held in outcome.holdings else [] {
    expect trio.names_of(held.items.map(item => copy item.id))
      == labels(Thing.all.filter(thing => model.holder(thing) == Person.all[at]))
  }
}

test "offers, holders and letters agree with a plain model" (steps: Steps, is_ann_executor: Bool) {
  set_time_limit(5m)
  play(() => {
    (trio, since) = (divided_trio(is_ann_executor: is_ann_executor), checkpoint())
    var model = Model { executor: if is_ann_executor { :ann } else { :erin } }
    people = Person.all.filter(person => person != :erin or not is_ann_executor)
    for at, step in steps {
      // Without Erin, her client is Ann's.
      if is_ann_executor and step is :wild_offer(:erin, _, _, _) | :wild_answer(:erin, _, _) {
        continue
      }

      take_step(trio, edit model, step)
      wait(5s)
      expect_shown(trio, model, people[at % people.size])
    }

    for person in people {
      expect_shown(trio, model, person)
      expect letters_to(person.name, since) == model.mailed.count(it => it == person)
    }

    expect trio.shares() == ["Ann: Piano Clock", "Bo: Quilt Vase", "Cy: Lamp Desk"]
  })
}
