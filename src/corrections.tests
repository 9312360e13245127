// The record of what each pause corrected.
import calls { Seen }
import tasks
import test_tabs { css }
import server/scenarios { TestClient, becomes_true, kill, start, wait }
import ../share/kinds { Kind }
import ./belongings { Bequest, Description }
import ./family { Family, preparing, wishing }
import ./main { play }
import ./photos { sample_photo }
import ./stages

with scenarios

// ## Generated edits
// These go through pauses beside a plain model, which copies the lists at each opening and compares
// them at the next.

// There are few places and values, so that one edit often undoes another.
type Place = Int where 0 <= it <= 2
type Person = ann | bo | cy

type Step =
  | add_item
  | remove_item(Place)
  | toggle_name(Place)
  | toggle_kind(Place)
  | toggle_note(Place)
  | set_bequest(Place, Person?)
  | set_photo(Place, Place?)
  | toggle_heir(Person)

type Steps = List<Step> where it.size <= 8
type Pauses = List<Steps> where it.size <= 3

data ModelItem {
  id: Text,
  name: Text,
  willed_to: Text? = none,
  kind: Kind = :keepsake,
  note: Text = "",
  photo: Int? = none,
}

data ModelHeir { id: Text, name: Text }
data Lists { heirs: List<ModelHeir> = [], items: List<ModelItem> = [] }

fn add_item(family: Family, edit lists: Lists) {
  name = "Thing{Clock.now().ms()}"
  family.add_item(name)
  lists.items.push(ModelItem { id: family.item(name).id, name })
}

fn toggle_heir(family: Family, edit lists: Lists, name: Str) {
  if lists.heirs.find_where(heir => heir.name == name) is some(at) {
    family.remove_heir(name)
    _ = lists.heirs.remove(at)
  } else {
    family.add_heir(name)
    lists.heirs.push(ModelHeir { id: family.heir_id(name), name })
  }
}

// Each number stands for a different picture.
fn set_photo(family: Family, edit item: ModelItem, picture: Int?) {
  item.photo = picture
  if picture is some(padding) {
    var photo = sample_photo()
    photo.bytes.grow_by(padding, 0)
    family.erin.send(Server.photos.set(family.estate_id, item.id, photo))
  } else {
    seen = Seen.of(family.item(item.name).photo_id)
    family.erin.send(Server.photos.remove(family.estate_id, item.id, seen))
  }
}

fn edit_item(family: Family, edit lists: Lists, at: Int, change: fn(edit ModelItem)) {
  if edit lists.items.get(at) is some(item) {
    old_name = copy item.name
    change(edit item)
    family.edit_item(old_name, it => {
      (it.name, it.kind, it.note) = (item.name, item.kind, item.note)
      it.bequest = item.willed_to.map(recipient => Bequest { recipient })
    })
  }
}

fn take_step(family: Family, edit lists: Lists, step: Step) {
  match step {
    :add_item => add_item(family, edit lists)
    :remove_item(at) => if at < lists.items.size { family.remove_item(lists.items.remove(at).name) }
    :toggle_name(at) => edit_item(family, edit lists, at, item => {
      item.name = if item.name.strip_prefix("Old ") is some(rest) {
        Text(rest)
      } else {
        "Old {item.name}"
      }
    })
    :toggle_kind(at) => edit_item(family, edit lists, at, item => {
      item.kind = if item.kind is :art { :keepsake } else { :art }
    })
    :toggle_note(at) => edit_item(family, edit lists, at, item => {
      item.note = if item.note.is_empty() { "Chipped" } else { "" }
    })
    :set_bequest(at, who) =>
      edit_item(family, edit lists, at, item => { item.willed_to = who.map(it => Text(it.name)) })
    :set_photo(at, picture) => if edit lists.items.get(at) is some(item) {
      set_photo(family, edit item, picture.map(it => Int(it)))
    }
    :toggle_heir(who) => toggle_heir(family, edit lists, who.name)
  }
}

// The executor then makes up whatever wishes can't open without.
fn take_steps(family: Family, edit lists: Lists, steps: [Step]) {
  for step in steps { take_step(family, edit lists, step) }
  for who in Person.all {
    if lists.heirs.size < 2 and not lists.heirs.any(heir => heir.name == who.name) {
      toggle_heir(family, edit lists, who.name)
    }
  }

  if lists.items.all(item => item.willed_to is not none) { add_item(family, edit lists) }
}

fn opened_after(edit lists: Lists, steps: [Step]) -> Family {
  family = preparing(heirs: "", items: "")
  for _ in 0..3 { add_item(family, edit lists) }
  take_steps(family, edit lists, steps)
  family.open_wishes()
  family
}

fn heirs_changed(opened: Lists, lists: Lists) -> List<CorrectedHeir> {
  removed = opened.heirs.filter(heir => not lists.heirs.has(heir))
  added = lists.heirs.filter(heir => not opened.heirs.has(heir))
  (removed + added).map(heir => CorrectedHeir {
    id: heir.id,
    name: heir.name,
    is_added: added.has(heir),
  })
}

fn edited(was: ModelItem, now: ModelItem) -> ItemChange {
  var details = List<Detail>()
  if was.kind != now.kind { details.push(:kind) }
  if was.note != now.note { details.push(:note) }
  if was.photo != now.photo { details.push(:photo) }
  :edited(
    Version { name: was.name, willed_to: was.willed_to },
    Version { name: now.name, willed_to: now.willed_to },
    details,
  )
}

fn items_changed(opened: Lists, lists: Lists) -> List<CorrectedItem> {
  var changed = List<CorrectedItem>()
  for was in opened.items {
    if lists.items.has(was) { continue }
    found = lists.items.first_where(item => item.id == was.id)
    change: ItemChange = if found is some(now) { edited(was, now) } else { :removed(was.name) }
    changed.push(CorrectedItem { id: was.id, change })
  }

  for now in lists.items {
    if opened.items.any(item => item.id == now.id) { continue }
    changed.push(CorrectedItem { id: now.id, change: :added(now.name) })
  }

  changed
}

type Entry = (Int, List<CorrectedHeir>, List<CorrectedItem>)

// The executor and each heir with an account are sent just this record.
fn expect_record(family: Family, lists: Lists, expected: [Entry]) {
  for (name, person) in [
    ("erin", copy family.erin),
    ("ann", copy family.ann),
    ("bo", copy family.bo),
  ] {
    if name != "erin" and not lists.heirs.any(heir => heir.name == name) { continue }
    sent = person.send(Server.corrections.record(family.estate_id))
    expect sent.map(it => (it.round, copy it.heirs, copy it.items)) == expected
  }
}

test "the record is just how the lists differed from each opening to the next" (
  first: Steps,
  pauses: Pauses,
) {
  set_time_limit(5m)
  play(() => {
    var lists = Lists {}, expected = List<Entry>()
    family = opened_after(edit lists, first)
    for earlier, steps in pauses {
      opened = copy lists
      family.pause()
      take_steps(family, edit lists, steps)
      expect_record(family, lists, expected)
      family.open_wishes()
      (heirs, items) = (heirs_changed(opened, lists), items_changed(opened, lists))
      if heirs.size + items.size > 0 { expected.insert(0, (earlier + 1, heirs, items)) }
      expect_record(family, lists, expected)
    }
  })
}

// ## Particular edits

test "the same picture again is no correction" {
  play(() => {
    family = preparing()
    var piano = ModelItem { id: family.item("Piano").id, name: "Piano" }
    set_photo(family, edit piano, 0)
    family.open_wishes()
    family.pause()
    for picture in [some(1), none, some(0)] { set_photo(family, edit piano, picture) }
    family.open_wishes()
    expect family.ann.send(Server.corrections.record(family.estate_id)).is_empty()
  })
}

test "an edit that arrives with the reopening is either refused or recorded" {
  play(() => {
    family = wishing()
    family.pause()
    id = family.estate_id
    calls_made = [
      Server.belongings.add(id, Description { name: "Vase" }),
      Server.stages.open(id, Clock.now() + 96h),
    ]

    simulate(only: [], () => {
      statuses = tasks.map_index(2, at => family.erin.post_call(calls_made[at]).status())
      recorded = family.ann.send(Server.corrections.record(id)).flat_map(it => copy it.items)
      expect (statuses, recorded.size) == ([200, 200], 1)
        or (statuses, recorded.size) == ([403, 200], 0)
    })
  })
}

// ## What the page shows

// The dates and the entries on someone's overview, from the top down.
fn record_shown(family: Family, person: TestClient) -> List<Text> {
  tab = family.open(person)
  lines = tab.texts(css(".corrections :is(h3, li)"))
  tab.close()
  lines
}

test "an heir who is replaced shows as removed and as added, with neither address" with test_tabs {
  play(() => {
    family = wishing()
    for heir in [copy family.ann, copy family.bo] { family.spend(heir, [100, 0, 0]) }
    family.pause()
    family.replace_heir("Bo", each("mal", "bo"))
    family.open_wishes()
    expect record_shown(family, family.ann) == [
      "Wishes reopened on Mar 1, 2027",
      "Bo was removed as an heir.",
      "Bo was added as an heir.",
    ]

    screen = family.open(family.ann).screen()
    expect not screen.contains("bo@") and not screen.contains("mal@")
  })
}

test "each renaming is shown to everyone, newest first, at every later stage" with test_tabs {
  play(() => {
    family = wishing()
    family.spend(family.ann, [99, 1, 0])
    family.pause()
    family.rename_item("Piano", "Lamp")
    family.open_wishes()
    family.pause()
    wait(24h)
    family.rename_item("Lamp", "Desk lamp")
    earlier: List<Text> = ["Wishes reopened on Mar 1, 2027", "Piano was renamed Lamp."]
    expect record_shown(family, family.ann) == earlier

    family.open_wishes()
    record = ["Wishes reopened on Mar 2, 2027", "Lamp was renamed Desk lamp."] + earlier
    for person in [copy family.ann, copy family.bo, copy family.erin] {
      expect record_shown(family, person) == record
    }

    wait(96h)
    family.close()
    kill()
    start([])
    expect record_shown(family, family.ann) == record
  })
}

test "the record has each belonging that a pause corrected, and says how" with test_tabs {
  play(() => {
    family = wishing()
    family.pause()
    family.leave_in_will("Clock", "Cousin Di")
    family.take_off_bequest("Ring")
    family.remove_item("Quilt")
    family.add_item("Vase")
    family.edit_item("Piano", piano => { piano.note = "Out of tune" })
    family.erin.send(Server.photos.set(family.estate_id, family.item("Piano").id, sample_photo()))
    family.open_wishes()
    expect record_shown(family, family.bo) == [
      "Wishes reopened on Mar 1, 2027",
      "Piano's note and photo changed.",
      "Clock is now willed to Cousin Di.",
      "Quilt was removed.",
      "Ring is no longer willed to Cousin Di.",
      "Vase was added.",
    ]
  })
}

test "a belonging that changed in several ways has one entry, with the old and the new"
    with test_tabs {
  play(() => {
    family = wishing()
    family.pause()
    family.edit_item("Ring", ring => { ring.kind = :jewelry })
    family.leave_in_will("Ring", "Ann")
    family.rename_item("Ring", "Brooch")
    family.open_wishes()
    expect record_shown(family, family.bo)[1..] == [
      "Ring was renamed Brooch. Brooch is now willed to Ann, and no longer to Cousin Di. Brooch's kind changed.",
    ]
  })
}

test "what's undone within the pause, or done before the first opening, isn't shown"
    with test_tabs {
  play(() => {
    family = wishing()
    family.pause()
    family.rename_item("Clock", "Watch")
    family.rename_item("Watch", "Clock")
    family.add_item("Vase")
    family.remove_item("Vase")
    family.add_heir("Cy")
    family.remove_heir("Cy")
    family.open_wishes()
    expect family.open(family.ann).count(css(".corrections")) == 0
  })
}

test "points stay on a renamed belonging, which the wish list marks with its earlier names"
    with test_tabs {
  play(() => {
    family = wishing()
    family.spend(family.ann, [99, 1, 0])
    for (name, new_name) in [("Piano", "Lamp"), ("Lamp", "Desk lamp")] {
      family.pause()
      family.rename_item(name, new_name)
      family.open_wishes()
    }

    tab = family.open(family.ann, "wishes")
    marks: List<Text> = ["Corrected Earlier called Lamp, and before that Piano"]
    expect tab.value("Points for Desk lamp") == "99" and tab.value("Points for Clock") == "1"
    expect tab.texts(css(".mark")) == marks and tab.texts(css("li:has(.mark) h3")) == ["Desk lamp"]
    tab.close()

    wait(96h)
    family.close()
    later = family.open(family.ann, "wishes")
    expect later.texts(css(".mark")) == marks
    expect later.texts(css("li:has(.mark) .number")) == ["99 points"]
  })
}

test "an open wish list gains a mark for each kind of correction" with test_tabs {
  play(() => {
    family = wishing()
    tab = family.open(family.ann, "wishes")
    tab.type("Points for Piano", "60")
    family.pause()
    family.edit_item("Piano", piano => { piano.note = "A toy" })
    family.take_off_bequest("Ring")
    family.add_item("Vase")
    family.open_wishes()
    expect becomes_true(5s, () => tab.texts(css(".mark")) == ["Corrected", "Corrected", "Added"])
    expect tab.texts(css("li:has(.mark) h3")) == ["Piano", "Ring", "Vase"]
    expect tab.value("Points for Piano") == "60"
  })
}
