// Takes generated edits through pauses, and compares the server with a plain model, which copies
// the lists at each opening and compares them at the next.
import calls { Seen }
import tasks
import server/scenarios
import ../share/kinds { Kind }
import ./belongings { Bequest, Description }
import ./family { Family, preparing, wishing }
import ./main { play }
import ./photos { sample_photo }
import ./estates
import ./stages

with scenarios

// There are few places and values, so that one edit often undoes another.
type Place = Int where 0 <= it <= 2
type Person = ann | bo | cy

type Step =
  | add_item
  | remove_item(Place)
  | toggle_name(Place)
  | toggle_kind(Place)
  | toggle_note(Place)
  | set_bequest(Place, Person?)
  | set_photo(Place, Place?)
  | toggle_heir(Person)

type Steps = List<Step> where it.size <= 8
type Pauses = List<Steps> where it.size <= 3

data ModelItem {
  id: Text,
  name: Text,
  willed_to: Text? = none,
  kind: Kind = :keepsake,
  note: Text = "",
  photo: Int? = none,
}

data ModelHeir { id: Text, name: Text }
data Lists { heirs: List<ModelHeir> = [], items: List<ModelItem> = [] }

fn add_item(family: Family, edit lists: Lists) {
  name = "Thing{Clock.now().ms()}"
  family.add_item(name)
  lists.items.push(ModelItem { id: family.item(name).id, name })
}

fn toggle_heir(family: Family, edit lists: Lists, name: Str) {
  if lists.heirs.find_where(heir => heir.name == name) is some(at) {
    family.remove_heir(name)
    _ = lists.heirs.remove(at)
  } else {
    family.add_heir(name)
    lists.heirs.push(ModelHeir { id: family.heir_id(name), name })
  }
}

// Each number stands for a different picture.
fn set_photo(family: Family, edit item: ModelItem, picture: Int?) {
  item.photo = picture
  if picture is some(padding) {
    var photo = sample_photo()
    photo.bytes.grow_by(padding, 0)
    family.erin.send(Server.photos.set(family.estate_id, item.id, photo))
  } else {
    seen = Seen.of(family.item(item.name).photo_id)
    family.erin.send(Server.photos.remove(family.estate_id, item.id, seen))
  }
}

fn edit_item(family: Family, edit lists: Lists, at: Int, change: fn(edit ModelItem)) {
  if edit lists.items.get(at) is some(item) {
    old_name = copy item.name
    change(edit item)
    family.edit_item(old_name, it => {
      (it.name, it.kind, it.note) = (item.name, item.kind, item.note)
      it.bequest = item.willed_to.map(recipient => Bequest { recipient })
    })
  }
}

fn take_step(family: Family, edit lists: Lists, step: Step) {
  match step {
    :add_item => add_item(family, edit lists)
    :remove_item(at) => if at < lists.items.size { family.remove_item(lists.items.remove(at).name) }
    :toggle_name(at) => edit_item(family, edit lists, at, item => {
      item.name = if item.name.strip_prefix("Old ") is some(rest) {
        Text(rest)
      } else {
        "Old {item.name}"
      }
    })
    :toggle_kind(at) => edit_item(family, edit lists, at, item => {
      item.kind = if item.kind is :art { :keepsake } else { :art }
    })
    :toggle_note(at) => edit_item(family, edit lists, at, item => {
      item.note = if item.note.is_empty() { "Chipped" } else { "" }
    })
    :set_bequest(at, who) =>
      edit_item(family, edit lists, at, item => { item.willed_to = who.map(it => Text(it.name)) })
    :set_photo(at, picture) => if edit lists.items.get(at) is some(item) {
      set_photo(family, edit item, picture.map(it => Int(it)))
    }
    :toggle_heir(who) => toggle_heir(family, edit lists, who.name)
  }
}

// The executor then makes up whatever wishes can't open without.
fn take_steps(family: Family, edit lists: Lists, steps: [Step]) {
  for step in steps { take_step(family, edit lists, step) }
  for who in Person.all {
    if lists.heirs.size < 2 and not lists.heirs.any(heir => heir.name == who.name) {
      toggle_heir(family, edit lists, who.name)
    }
  }

  if lists.items.all(item => item.willed_to is not none) { add_item(family, edit lists) }
}

fn opened_after(edit lists: Lists, steps: [Step]) -> Family {
  family = preparing(heirs: "", items: "")
  for _ in 0..3 { add_item(family, edit lists) }
  take_steps(family, edit lists, steps)
  family.open_wishes()
  family
}

fn heirs_changed(opened: Lists, lists: Lists) -> List<CorrectedHeir> {
  removed = opened.heirs.filter(heir => not lists.heirs.has(heir))
  added = lists.heirs.filter(heir => not opened.heirs.has(heir))
  (removed + added).map(heir => CorrectedHeir {
    id: heir.id,
    name: heir.name,
    is_added: added.has(heir),
  })
}

fn edited(was: ModelItem, now: ModelItem) -> ItemChange {
  var details = List<Detail>()
  if was.kind != now.kind { details.push(:kind) }
  if was.note != now.note { details.push(:note) }
  if was.photo != now.photo { details.push(:photo) }
  :edited(
    Version { name: was.name, willed_to: was.willed_to },
    Version { name: now.name, willed_to: now.willed_to },
    details,
  )
}

fn items_changed(opened: Lists, lists: Lists) -> List<CorrectedItem> {
  var changed = List<CorrectedItem>()
  for was in opened.items {
    if lists.items.has(was) { continue }
    found = lists.items.first_where(item => item.id == was.id)
    change: ItemChange = if found is some(now) { edited(was, now) } else { :removed(was.name) }
    changed.push(CorrectedItem { id: was.id, change })
  }

  for now in lists.items {
    if opened.items.any(item => item.id == now.id) { continue }
    changed.push(CorrectedItem { id: now.id, change: :added(now.name) })
  }

  changed
}

type Entry = (Int, List<CorrectedHeir>, List<CorrectedItem>)

// The executor and each heir with an account are sent just this record.
fn expect_record(family: Family, lists: Lists, expected: [Entry]) {
  for (name, person) in [
    ("erin", copy family.erin),
    ("ann", copy family.ann),
    ("bo", copy family.bo),
  ] {
    if name != "erin" and not lists.heirs.any(heir => heir.name == name) { continue }
    sent = person.send(Server.corrections.record(family.estate_id))
    expect sent.map(it => (it.round, copy it.heirs, copy it.items)) == expected
  }
}

test "the record is just how the lists differed from each opening to the next" (
  first: Steps,
  pauses: Pauses,
) {
  set_time_limit(5m)
  play(() => {
    var lists = Lists {}, expected = List<Entry>()
    family = opened_after(edit lists, first)
    for earlier, steps in pauses {
      opened = copy lists
      family.pause()
      take_steps(family, edit lists, steps)
      expect_record(family, lists, expected)
      family.open_wishes()
      (heirs, items) = (heirs_changed(opened, lists), items_changed(opened, lists))
      if heirs.size + items.size > 0 { expected.insert(0, (earlier + 1, heirs, items)) }
      expect_record(family, lists, expected)
    }
  })
}

test "the same picture again is no correction" {
  play(() => {
    family = preparing()
    var piano = ModelItem { id: family.item("Piano").id, name: "Piano" }
    set_photo(family, edit piano, 0)
    family.open_wishes()
    family.pause()
    for picture in [some(1), none, some(0)] { set_photo(family, edit piano, picture) }
    family.open_wishes()
    expect family.ann.send(Server.corrections.record(family.estate_id)).is_empty()
  })
}

test "an edit that arrives with the reopening is either refused or recorded" {
  play(() => {
    family = wishing()
    family.pause()
    id = family.estate_id
    calls_made = [
      Server.belongings.add(id, Description { name: "Vase" }),
      Server.stages.open(id, Clock.now() + 96h),
    ]

    simulate(only: [], () => {
      statuses = tasks.map_index(2, at => family.erin.post_call(calls_made[at]).status())
      recorded = family.ann.send(Server.corrections.record(id)).flat_map(it => copy it.items)
      expect (statuses, recorded.size) == ([200, 200], 1)
        or (statuses, recorded.size) == ([403, 200], 0)
    })
  })
}
