// Takes generated estates through their pauses to a closing, and compares the server with a plain
// model of NOTES.md. access.tests generates requests too, but never gets as far as a closing.
import calls { Edit }
import server/scenarios { TestClient, kill, start, wait }
import ../share/points { Valuation, Wishes }
import ./division/divide { divide }
import ./family { Family, preparing }
import ./handover
import ./main { play }
import ./shares

with scenarios

// Erin is the executor too.
type Person = ann | bo | erin
type Place = Int where 0 <= it <= 5

type Correction =
  | add_item
  | remove_item(Place)
  | rename_item(Place)
  | toggle_bequest(Place)
  | toggle_heir(Person)

// Each part is put on an item in turn, and a finished list has the rest on its last.
data Saving { heir: Person, parts: [Place; 6], step: Place, is_finished: Bool }

type Corrections = List<Correction> where it.size <= 5
type Savings = List<Saving> where it.size <= 5

data Round { corrections: Corrections, savings: Savings, crashes: Bool }

type Pauses = List<Round> where it.size <= 2

data ModelItem { name: Text, is_willed: Bool = false }
data ModelHeir { who: Person, points: Map<Text, Int> = Map(), has_finished: Bool = false }
data Model { items: List<ModelItem>, heirs: List<ModelHeir>, added: Int = 0 }

fn Model.to_divide(self) -> List<Text> {
  @items.filter(item => not item.is_willed).map(item => copy item.name)
}

fn Model.is_leftover(self, name: Text) -> Bool {
  @heirs.all(heir => (heir.points.get(name) else 0) == 0)
}

fn ModelHeir.gave_some(self, names: [Text]) -> Bool {
  names.any(name => (@points.get(name) else 0) > 0)
}

// By name, if just these items were to be divided.
fn ModelHeir.counted(self, names: [Text]) -> Wishes {
  var points: Wishes = Map()
  for name in names {
    points[name] = if @gave_some(names) { @points.get(name) else 0 } else { 1 }
  }

  points
}

table name_of(person: Person) -> Str {
  :ann  => "Ann"
  :bo   => "Bo"
  :erin => "Erin"
}

fn client_of(family: Family, person: Person) -> TestClient {
  match person {
    :ann => copy family.ann
    :bo => copy family.bo
    :erin => copy family.erin
  }
}

fn correct(family: Family, edit model: Model, correction: Correction) {
  match correction {
    :add_item => {
      model.added += 1
      family.add_item("Thing{model.added}")
      model.items.push(ModelItem { name: "Thing{model.added}" })
    }
    :remove_item(at) => if at < model.items.size { family.remove_item(model.items.remove(at).name) }
    :rename_item(at) => if edit model.items.get(at) is some(item) {
      new_name = "Old{item.name}"
      family.rename_item(item.name, new_name)
      for edit heir in model.heirs {
        if heir.points.swap_remove(item.name) is some(given) { heir.points[new_name] = given }
      }

      item.name = new_name
    }
    :toggle_bequest(at) => if edit model.items.get(at) is some(item) {
      if item.is_willed {
        family.take_off_bequest(item.name)
      } else {
        family.leave_in_will(item.name, "Cousin Di")
      }

      item.is_willed = not item.is_willed
    }
    :toggle_heir(who) => if model.heirs.find_where(heir => heir.who == who) is some(at) {
      family.remove_heir(name_of(who))
      _ = model.heirs.remove(at)
    } else {
      family.add_heir(name_of(who))
      model.heirs.push(ModelHeir { who })
    }
  }
}

// The executor makes up whatever wishes can't open without.
fn open_wishes(family: Family, edit model: Model) {
  if model.heirs.size < 2 or model.to_divide().is_empty() {
    expect family.open_wishes() fails e and e.kind is :invalid
  }

  for who in Person.all {
    if model.heirs.size < 2 and not model.heirs.any(heir => heir.who == who) {
      correct(family, edit model, :toggle_heir(who))
    }
  }

  if model.to_divide().is_empty() { correct(family, edit model, :add_item) }
  family.open_wishes()
  for edit heir in model.heirs { heir.has_finished = false }
}

fn save(family: Family, edit model: Model, saving: Saving) {
  names = model.to_divide()
  at = model.heirs.find_where(heir => heir.who == saving.heir) else return
  var points = List.filled(names.size, 0)
  for turn, part in saving.parts { points[(turn + saving.step) % names.size] += part * 3 }
  if saving.is_finished { points[saving.step % names.size] += 100 - points.sum() }
  family.spend(client_of(family, saving.heir), points)
  model.heirs[at].points = Map()
  for place, name in names { model.heirs[at].points[name] = points[place] }
  model.heirs[at].has_finished = saving.is_finished
}

fn play_round(family: Family, edit model: Model, round: Round) {
  for correction in round.corrections { correct(family, edit model, correction) }
  open_wishes(family, edit model)
  for saving in round.savings { save(family, edit model, saving) }
  if round.crashes {
    kill()
    start([])
  }

  finished = model.heirs.filter(heir => heir.has_finished)
  expect family.finished_names() == finished.map(heir => Text(name_of(heir.who)))
  for heir in model.heirs {
    expect family.points_of(client_of(family, heir.who))
      == model.to_divide().map(name => heir.points.get(name) else 0)
  }
}

// `given` has the names of each heir's items.
fn Model.is_fair(self, given: [List<Text>]) -> Bool {
  for at, heir in @heirs {
    points = heir.counted(@to_divide())
    for other in given {
      values = other.map(name => Int(points[name]))
      if values.sum() - (values.max() else 0) > given[at].sum(name => Int(points[name])) {
        return false
      }
    }
  }

  true
}

// The shares once the leftovers have been dealt on top of `first`.
fn Model.dealt(self, first: [List<Text>]) -> List<List<Text>> {
  leftovers = @to_divide().filter(name => @is_leftover(name))
  var plain = first.map(share => copy share), turns = List.filled_by(first.size, at => Int(at))
  for at, name in leftovers { plain[at % first.size].push(name) }
  if @is_fair(plain) { return plain }

  var shares = first.map(share => copy share)
  for at, name in leftovers {
    if at == leftovers.size - leftovers.size % first.size {
      turns.sort_by(heir => first.all(other => other.size <= first[heir].size))
    }

    shares[turns[at % first.size]].push(name)
  }

  shares
}

fn expect_fair(model: Model, given: [List<Text>]) {
  expect given.flat_map(share => copy share).sorted() == model.to_divide().sorted()
  expect model.is_fair(given)

  wanted = model.to_divide().filter(name => not model.is_leftover(name))
  first = given.map(share => share.filter(name => wanted.has(name)))
  expect given.map(share => share.sorted()) == model.dealt(first).map(share => share.sorted())

  // The turns were taken by these points, in some order that the lots could have drawn.
  orders: List<List<Int>> = if given.size == 2 {
    [[0, 1], [1, 0]]
  } else {
    [[0, 1, 2], [0, 2, 1], [1, 0, 2], [1, 2, 0], [2, 0, 1], [2, 1, 0]]
  }

  expect orders.any(order => {
    heirs = order.map(at => Valuation {
      points: model.heirs[at].counted(wanted),
      gave_none: not model.heirs[at].gave_some(wanted),
    })

    made = divide(heirs, wanted)
    made.map(share => share.sorted()) == order.map(at => first[at].sorted())
  })
}

// Every heir is shown the same shares with their own points, and the checklist agrees.
fn expect_shown(family: Family, model: Model, given: [List<Text>]) {
  for heir in model.heirs {
    outcome = client_of(family, heir.who).send(Server.shares.outcome(family.estate_id))
    expect names_in(outcome) == given
    expect outcome.shares.map(share => share.is_yours) == model.heirs.map(it => it.who == heir.who)
    points = outcome.valuation?.points else panic("an heir has a valuation")
    expect points.values() == heir.counted(model.to_divide()).values()
    expect points.keys() == model.to_divide().map(name => family.item(name).id)
  }

  checklist = family.erin.send(Server.handover.checklist(family.estate_id))
  expect checklist.map(entry => copy entry.recipient) == model.items.map(item => {
    at = given.find_where(share => share.has(item.name)) else return "Cousin Di"
    Text(name_of(model.heirs[at].who))
  })
}

fn names_in(outcome: shares.Outcome) -> List<List<Text>> {
  outcome.shares.map(share => share.items.map(item => Text(item.description.name)))
}

test "any estate can be closed, and is divided fairly" (
  paused: Pauses,
  last: Round,
  finishing: Saving?,
) {
  set_time_limit(5m)
  play(() => {
    family = preparing()
    var model = Model {
      items: ["Piano", "Clock", "Quilt", "Ring"].map(name => ModelItem {
        name,
        is_willed: name == "Ring",
      }),
      heirs: [ModelHeir { who: :ann }, ModelHeir { who: :bo }],
    }

    for round in paused {
      play_round(family, edit model, round)
      family.pause()
    }

    play_round(family, edit model, last)
    if finishing is some(list) {
      for heir in copy model.heirs {
        if not heir.has_finished {
          save(family, edit model, Saving { ..list, heir: heir.who, is_finished: true })
        }
      }
    }

    if not model.heirs.all(heir => heir.has_finished) {
      wait(95h)
      expect family.close() fails e and e.message.starts_with("Not every heir")
      wait(1h)
    }

    family.close()
    divided = names_in(family.erin.send(Server.shares.outcome(family.estate_id)))
    expect_fair(model, divided)
    expect_shown(family, model, divided)
  })
}
